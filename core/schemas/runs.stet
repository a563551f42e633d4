// What counting alone says about a long run of one kind.
//
// The estimates forget high limits, and how full the wrappers around an open one are. Unaided, a
// search would try every way to cut up a run before it accepted that it takes another container.

part of schemas

// A search copes with shorter runs unaided.
const long_run = 64

// The work to count or weigh what one part of a rule holds.
const counting_steps = 20

// The work for each node that's enough to fit a run whose floor can be met.
const attempt_steps = 30_000

// Returns the kinds of which the paste has a long run.
internal fn long_runs<K: Key + Copy + Owned>(pasted: [K]) -> Set<K> {
  var kinds = Set<K>(), size = 0
  for at, kind in pasted {
    size = if at > 0 and pasted[at - 1] == kind { size + 1 } else { 1 }
    if size == long_run { kinds.add(kind) }
  }

  kinds
}

// Adds what counting says about each long run to a request that may wrap.
fn Schema.count_runs(self, edit request: Request, gap: Gap<K>, pasted: [K], edit budget: Budget)
    fails OverBudget {
  spec paste = gap.with_paste(pasted)

  proved require @is_request_for(request, paste) and request.floor == no_cost
  claim succeeds or budget.is_limited()
  claim @is_request_for(request, paste) and request.may_wrap == (old request).may_wrap
  claim every parts: List<Part<K>> {
    if @fits(paste, parts) { request.floor.wrapper_ends <= wrapper_end_count(parts) }
  }

  for kind in long_runs(pasted) {
    request.floor = max(request.floor, @floor_for(gap, pasted, kind, edit budget))
    @cap_wrappers(edit request, pasted, kind, edit budget)
  }
}

// Has the estimates keep count of a run in each wrapper whose limit it could overflow unseen.
internal fn Schema.cap_wrappers(
  self,
  edit request: Request,
  pasted: [K],
  kind: K,
  edit budget: Budget,
) fails OverBudget {
  claim succeeds or budget.is_limited()
  claim identical(request, Request { ..old request, caps: request.caps })
  claim if (old request).suits(self) { request.suits(self) }

  budget.spend(counting_steps * (@definitions.size * @most_parts + pasted.size))
  rank = @rank(kind) else return
  size = pasted.count(other => other == kind)
  for wrapper, outline in @outlines {
    most = @most_children(wrapper, rank)
    if outline.may_forget(most) and most < size { request.caps[(wrapper, rank)] = most }
  }
}

fn Schema.most_children(self, parent: Rank, kind: Rank) -> Size {
  claim @has_cap(parent, kind, result)

  counted = Set.of([@ranked_kinds[kind]])
  most = @ranked(parent).children.most_of(counted)
  prove every parts: List<Part<K>> {
    @count_of(kind, parts) == count_among(kinds_in(parts), counted)
  }

  most
}

// Returns a level around a caret that should take all of a paste, if that's one run and counting
// shows that no route is better. A route's search has no floor, so it's slow for a run whose
// containers overflow their own.
fn Schema.level_for_run(self, levels: [Gap<K>], pasted: [K], edit budget: Budget) -> Size?
    fails OverBudget {
  claim succeeds or budget.is_limited()

  kind = try pasted.first()
  if pasted.any(other => other != kind) { return none }

  // Every route needs the layers of wrappers up to the first that some level can hold.
  var tried = Set<K>(), lowest: (Size, Size)? = none
  for level, gap in levels {
    if not tried.add(gap.parent) { continue }
    if @definitions[gap.parent].children.most_of(Set.of([kind])) > 0 { return none }
    floor = (@floor_for(gap, pasted, kind, edit budget).wrappers(), level)
    if floor.0 > 0 { lowest = min(floor, lowest else floor) }
  }

  (wrappers, level) = try lowest
  if not levels[..level].all(gap => @are_pieces_valid(gap)) { return none }

  // The containers may overflow this level, which is slow, when another has room for them.
  gap = levels[level]
  var attempt = budget.attempt(attempt_steps * (gap.before.size + pasted.size + gap.after.size))
  plan = @plan(gap, pasted, edit attempt) catch _ { none }
  budget.pay_for(attempt)
  steps = (try plan).steps
  is_best =
    steps.count(step => step is :open(_)) == wrappers and not steps.any(step => step is :fill(_))
  if is_best { level } else { none }
}

// Whether a node's pieces would need no fillers.
fn Schema.are_pieces_valid(self, gap: Gap<K>) -> Bool {
  rule = @definitions[gap.parent].children
  (not gap.has_first() or rule.allows(gap.before))
    and (not gap.has_second() or rule.allows(gap.after))
}

// Every plan has at least this many wrappers of these kinds, and the paste has this many nodes.
data Layer<K: Key + Copy + Owned> { kinds: Set<K>, wrappers: Size, pasted: Size }

fn Layer.of(take kinds: Set<K>, wrappers: Size, pasted: [K]) -> Layer<K> {
  Layer { pasted: pasted.count(kind => kinds.has(kind)), wrappers, kinds }
}

// Returns a cost that no plan is below. So many nodes of this kind need so many containers, and
// those need containers in turn, up to a layer that the parent can hold.
fn Schema.floor_for(self, gap: Gap<K>, pasted: [K], kind: K, edit budget: Budget) -> Cost
    fails OverBudget {
  spec paste = gap.with_paste(pasted)

  claim if succeeds {
    every parts: List<Part<K>> {
      if @fits(paste, parts) { result.wrapper_ends <= wrapper_end_count(parts) }
    }
  } else {
    budget.is_limited()
  }

  rule = (@definition(gap.parent) else return no_cost).children
  var layers: List<Layer<K>> = [Layer<K>.of(Set.of([kind]), 0, pasted)], used = Set.of([kind])
  while rule.most_of(layers[layers.size - 1].kinds) == 0 {
    invariant layers.size > 0
      and @needs(paste, layers[layers.size - 1].kinds, layers[layers.size - 1].wrappers)
    invariant layers[layers.size - 1].pasted
      <= count_among(paste.given, layers[layers.size - 1].kinds)
    invariant @needs(paste, used, layers.sum(layer => layer.wrappers))

    budget.spend(counting_steps * (@definitions.size * @most_parts + pasted.size))
    outer = @layer_around(layers[layers.size - 1], pasted, proof_only(paste)) else return no_cost
    if used.has_any(outer.kinds) { return no_cost }
    spec earlier = used
    used.add_all(outer.kinds)
    proof @needs_both(
      paste,
      earlier,
      layers.sum(layer => layer.wrappers),
      outer.kinds,
      outer.wrappers,
      used,
    )
    layers.push(outer)
  }

  proof @needs_in_all(paste, used, layers.sum(layer => layer.wrappers))
  @price_of(layers, pasted + used.keys()) else no_cost
}

// Returns the wrappers that a layer's nodes have to go in, or none if no kind could hold them.
fn Schema.layer_around(
  self,
  inner: Layer<K>,
  pasted: [K],
  paste: ProofOnly<Paste<K>>,
) -> Layer<K>? {
  proved require @needs(paste, inner.kinds, inner.wrappers)
    and inner.pasted <= count_among(paste.given, inner.kinds)
  proved require @definitions.get(paste.parent) is some(parent)
    and parent.children.holds_at_most(inner.kinds, 0)
  claim if result is some(outer) {
    @needs(paste, outer.kinds, outer.wrappers) and outer.pasted == count_among(pasted, outer.kinds)
  }

  var kinds = Set<K>(), roomiest: Size = 0
  for at in 0..@definitions.size {
    invariant every done in 0..at {
      @holds_within(@definitions.value_at(done), inner.kinds, kinds, roomiest)
    }

    definition = @definitions.value_at(at)
    most = definition.children.most_of(inner.kinds)
    if definition.needs_content or most == 0 { continue }
    kinds.add(definition.kind)
    roomiest = max(roomiest, most)
  }

  if roomiest == 0 { return none }
  wrappers = (inner.wrappers + inner.pasted).ceil_div(roomiest)
  proof @needs_holders(paste, inner.kinds, inner.wrappers, kinds, roomiest, wrappers)
  Layer<K>.of(kinds, wrappers, pasted)
}

// Returns the least that a plan could cost if it had just these layers' wrappers. Any child of
// theirs would be a filler, unless it's of a kind that's `supplied`.
fn Schema.price_of(self, layers: [Layer<K>], supplied: [K]) -> Cost? {
  require layers.size > 0
  claim if result is some(price) {
    price.wrapper_ends <= ends_per_wrapper * layers.sum(layer => layer.wrappers)
  }

  var weights = copy @filler_weights, price = no_cost
  for kind in supplied { weights[kind] = weightless }
  for at in 1..layers.size {
    invariant price.wrapper_ends <= ends_per_wrapper * layers[..at].sum(layer => layer.wrappers)

    inner = layers[at - 1]
    in_parent = at == layers.size - 1
    plenty = try @layer_price(layers[at], in_parent, weights)

    // If the wrappers require more of the inner layer's nodes than there are, the rest are fillers.
    spare = inner.kinds.filter_map(kind => copy @filler_weights.get(kind)).min() else weightless
    for kind in inner.kinds { weights[kind] = spare }
    scarce = (try @layer_price(layers[at], in_parent, weights)).minus(
      spare.cost().times(inner.wrappers + inner.pasted)
    )
    for kind in inner.kinds { weights[kind] = weightless }
    price = price.plus(max(plenty, scarce))
  }

  price
}

// Returns the least that a layer's wrappers could cost, with the children that they require.
fn Schema.layer_price(self, layer: Layer<K>, in_parent: Bool, weights: Map<K, Weight>) -> Cost? {
  claim if result is some(price) { price.wrapper_ends == ends_per_wrapper * layer.wrappers }

  var cheapest: Cost? = none
  for kind in layer.kinds {
    children = lightest(@definitions[kind].children, weights) else continue
    end = Cost.of_wrapper_end(try @rank(kind), in_parent)
    cost = end.plus(children.cost()).plus(end)
    cheapest = min(cost, cheapest else cost)
  }

  (try cheapest).times(layer.wrappers)
}
