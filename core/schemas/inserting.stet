// Inserts pasted nodes into a tree, with whatever has to be added to make them fit.

part of schemas

// The work to look up a kind, to make a filler node, to weigh one part of its rule, and to write
// one index of a path.
const rank_steps = 20
const node_steps = 100
const weighing_steps = 5
const index_steps = 16

// The paths are in the new tree, in document order.
pub data Insertion<K: Key + Copy + Owned, C: Owned> {
  tree: Node<K, C>,
  // Where each pasted node went.
  pasted: List<List<Int>>,
  // The containers that were put around pasted nodes.
  wrappers: List<List<Int>>,
  // The siblings that were added. What's inside them isn't listed.
  fillers: List<List<Int>>,
}

// Returns a valid tree with the pasted nodes at this position. It adds the fewest wrappers that
// will work, and then the fewest filler nodes. The parent may be short of required children, but
// the rest of the tree has to be valid. It gives up after `work_limit` steps, unless that's none.
pub fn Schema.insert<K: Key + Copy + Owned, C: Copy + Owned>(
  self,
  take tree: Node<K, C>,
  position: [Int],
  pasted: [Node<K, C>],
  work_limit: WorkLimit? = budgets.default_work_limit,
) -> Insertion<K, C> fails Refusal<K> {
  spec paste = paste_at(old tree, position, kinds_of(pasted))

  claim if succeeds { @is_valid(result.tree) }

  // The given nodes are kept whole and in order, and only wrappers and fillers are added.
  claim if succeeds {
    paste is some(asked) and any parts: List<Part<K>> {
      @fits(asked, parts)
        and @is_rebuilt(result.tree, old tree, position, pasted, parts)
        and wrapper_count(parts) == result.wrappers.size
    }
  }

  // No other way to fit the paste has fewer wrappers.
  claim if succeeds and paste is some(asked) {
    every other: List<Part<K>> {
      if @fits(asked, other) { result.wrappers.size <= wrapper_count(other) }
    }
  }

  // Unless it's too costly, a valid paste is only refused if nothing would make it fit, or the rest
  // of the tree is invalid.
  claim fails :too_costly(_)
    or succeeds
      == (@can_fit(old tree, position, kinds_of(pasted))
        and @is_valid_except(old tree, position[..position.size - 1])
        and every node in pasted { @is_valid(node) })

  // Only a limit makes a paste too costly. That never hides a fault in the paste or in the rest of
  // the tree, and never happens to a paste that fits as it is.
  claim if fails :too_costly(at) {
    work_limit is not none
      and at == position
      and @is_valid_except(old tree, position[..position.size - 1])
      and (every node in pasted { @is_valid(node) })
      and paste is some(asked)
      and not @permits(asked.parent, asked.given)
  }

  // A refusal blames the right thing.
  claim (fails :bad_position(_)) == not (old tree).has_position(position)
  claim if fails :invalid_tree(_) { not @is_valid(old tree) }
  claim if fails :invalid_tree(_) and @is_valid_except(old tree, position[..position.size - 1]) {
    every other: List<K> { not @can_fit(old tree, position, other) }
  }

  claim if fails :invalid_paste(_) {
    any node in pasted { not @is_valid(node) }
  }

  claim if fails :no_fit(obstacle) {
    not @can_fit(old tree, position, kinds_of(pasted))
      and @explains(obstacle, old tree, position, kinds_of(pasted))
  }

  // Changing what comes after the node that's blamed would never help.
  claim if fails :no_fit(obstacle) and obstacle.index < pasted.size {
    every rest: List<K> {
      not @can_fit(old tree, position, kinds_of(pasted)[..obstacle.index + 1] + rest)
    }
  }

  // Nothing of the user's is lost, repeated, moved or made up.
  claim if succeeds {
    identical(@users_nodes_in(result.tree), @users_nodes_with(old tree, position, pasted))
  }

  gap = gap_at(tree, position) catch problem { fail :bad_position(problem) }
  parent_path = position[..position.size - 1]
  @check_inputs(tree, parent_path, pasted)

  kinds = pasted.map(node => node.kind)
  spec asked = gap.with_paste(kinds)
  var budget = Budget.new(work_limit)
  plan = {
    found =
      @plan(gap, kinds, edit budget) else fail @refusal(tree, position, gap, kinds, edit budget)
    @spend_on_building(found.steps, position.size, edit budget)
    found
  } catch OverBudget(_) {
    fail :too_costly(position)
  }

  adjusted = @splice(take tree, position, pasted, plan, proof_only(asked))
  proof @rebuilt_is_right(adjusted, old tree, position, pasted, asked, plan.parts)
  proof plans.each_wrapper_opens(plan.parts)
  var insertion = Insertion { tree: adjusted, pasted: [], wrappers: [], fillers: [] }
  insertion.describe(parent_path, plan.steps, gap.before.size, pasted.size)
  insertion
}

// Checks the pasted nodes, and all of the tree but the parent's own list of children.
fn Schema.check_inputs<K: Key + Copy + Owned, C: Owned>(
  self,
  tree: Node<K, C>,
  parent_path: [Int],
  pasted: [Node<K, C>],
) fails Refusal<K> {
  claim if not @is_valid_except(tree, parent_path) {
    fails :invalid_tree(_) and not @is_valid(tree)
  } else if every node in pasted { @is_valid(node) } {
    succeeds
  } else {
    fails :invalid_paste(_)
  }

  proof @valid_is_excusable(tree, parent_path)
  @check_except(tree, parent_path) catch mismatch { fail :invalid_tree(mismatch) }
  for index, node in pasted {
    @check(node) catch mismatch {
      fail :invalid_paste(Mismatch { ..mismatch, path: [index] + mismatch.path })
    }
  }
}

// Returns the cheapest way to fit these kinds into a gap, if there is one.
fn Schema.plan(self, gap: Gap<K>, pasted: [K], edit budget: Budget) -> Plan<K>? fails OverBudget {
  spec paste = gap.with_paste(pasted)

  claim succeeds or budget.is_limited()
  claim if succeeds and result is some(plan) { plan.is_spelled_out() and @fits(paste, plan.parts) }
  claim if @permits(paste.parent, paste.given) {
    succeeds and result is some(plan) and plans.adds_nothing(plan.steps)
  }

  claim every other: List<Part<K>> {
    if succeeds and @fits(paste, other) {
      result is some(plan) and wrapper_count(plan.parts) <= wrapper_count(other)
    }
  }

  if @plan_as_is(gap, pasted) is some(plan) { return plan }

  // Most pastes need no wrapper, and it's much quicker to search without them.
  var request = try @request(gap, pasted, edit budget)
  if search.find_plan(self, request, edit budget) is some(plan) {
    proof @allowed_fits(request, paste, plan.parts)
    return plan
  }

  // The estimates can't see that a parent has reached a high limit, and the search would try every
  // way to wrap a long paste before it found that there's no room for any of it.
  if pasted.size > 1 and not @could_start(gap, pasted[..1], may_wrap: true, edit budget) {
    proof @fit_has_start(gap, pasted[..1], pasted[1..])
    return none
  }

  request.may_wrap = true
  @count_runs(edit request, gap, pasted, edit budget)
  prove every other: List<Part<K>> {
    if @fits(paste, other) { request.is_met_by(self, other) }
  } by {
    @fit_is_allowed(request, paste, other)
  }

  plan = try search.find_plan(self, request, edit budget)

  // What the request allows is what the claims call a fit.
  proof @allowed_fits(request, paste, plan.parts)
  plan
}

// Returns the plan that adds nothing, if that fits. Where children can be read in many ways, a
// search takes far longer to find it.
fn Schema.plan_as_is(self, gap: Gap<K>, pasted: [K]) -> Plan<K>? {
  spec paste = gap.with_paste(pasted)

  claim (result is not none) == @permits(paste.parent, paste.given)
  claim if result is some(plan) {
    plan.is_spelled_out()
      and @fits(paste, plan.parts)
      and wrapper_count(plan.parts) == 0
      and plans.adds_nothing(plan.steps)
  }

  given = gap.before + pasted + gap.after
  parent = try @definition(gap.parent)
  if not parent.children.allows(given) { return none }
  proof @fits_as_given(paste)
  proof only_takes(given, given.size)
  Plan {
    steps: List.filled(given.size, :take_given),
    parts: proof_only(given_parts(given, given.size)),
  }
}

// Returns none if the parent's kind isn't defined.
fn Schema.request(self, gap: Gap<K>, pasted: [K], edit budget: Budget) -> Request? {
  claim (result is not none) == @definitions.has(gap.parent)
  claim if result is some(request) {
    @is_request_for(request, gap.with_paste(pasted))
      and not request.may_wrap
      and request.floor == Cost {}
  }

  budget.count(rank_steps * (gap.before.size + pasted.size + gap.after.size + @definitions.size))
  Request {
    parent: try @rank(gap.parent),
    kinds: (gap.before + pasted + gap.after).map(kind => @rank(kind)),
    paste_start: gap.before.size,
    paste_end: gap.before.size + pasted.size,
    filler_costs: List.filled_by(@definitions.size, kind => @filler_cost(kind)),
  }
}

// The same for a parent with no children of its own.
internal fn Schema.bare_request(self, parent: Rank, pasted: [K], edit budget: Budget) -> Request {
  claim result.suits(self)

  gap = Gap { parent: @ranked_kinds[parent], before: [], after: [] }
  @request(gap, pasted, edit budget) else unreachable()
}

// Pays in advance for a plan's fillers, and for the paths of all that it adds or wraps. One step of
// a plan can stand for billions of nodes.
fn Schema.spend_on_building(self, steps: [Step<K>], position_size: Size, edit budget: Budget)
    fails OverBudget {
  claim if fails { budget.is_limited() and not plans.adds_nothing(steps) }

  // Any of the rules might have to be weighed for each node.
  filler_steps = node_steps + weighing_steps * @most_parts
  var depth = 0
  for step in steps {
    invariant depth == 0 or not plans.adds_nothing(steps)

    path_steps = index_steps * (position_size + depth)
    match step {
      :take_given => if depth > 0 { budget.spend(path_steps) }
      :fill(kind) => budget.spend(path_steps + @filler_weights[kind].nodes * filler_steps)
      :open(_) => {
        budget.spend(path_steps)
        depth += 1
      }
      :close => depth -= 1
    }
  }
}

// Puts the pasted nodes at a position that exists, and rebuilds that parent's children by a plan.
fn Schema.splice<K: Key + Copy + Owned, C: Copy + Owned>(
  self,
  take tree: Node<K, C>,
  position: [Int],
  pasted: [Node<K, C>],
  plan: Plan<K>,
  paste: ProofOnly<Paste<K>>,
) -> Node<K, C> {
  proved require identical(paste_at(tree, position, kinds_of(pasted)), paste)
  proved require plan.is_spelled_out() and @fits(paste, plan.parts) and not paste.is_unfinished
  claim @is_rebuilt(result, old tree, position, pasted, plan.parts)

  last = position.size - 1
  var ancestors = List<Node<K, C>>()
  var node = take_apart(take tree, position[..last], edit ancestors)
  var given = replace(edit node.children, [])
  after = given.split_off(position[last])
  given.extend(pasted)
  given.append(after)
  node.children = @follow(plan, given, paste)
  spec parent = node
  adjusted = put_together(node, position[..last], ancestors, proof_only(old tree))
  proof @replaced_is_rebuilt(adjusted, old tree, position, pasted, plan.parts, parent)
  adjusted
}

fn Schema.follow<K: Key + Copy + Owned, C: Owned>(
  self,
  plan: Plan<K>,
  take given: List<Node<K, C>>,
  paste: ProofOnly<Paste<K>>,
) -> List<Node<K, C>> {
  proved require plan.is_spelled_out()
    and @fits(paste, plan.parts)
    and given.size == paste.given.size
  proved require not paste.is_unfinished
  claim @are_made(result, plan.parts, old given)

  var waiting = take given, children = List<Node<K, C>>()
  waiting.reverse()

  // Each wrapper that's open, with the siblings that come before it.
  var enclosing = List<(K, List<Node<K, C>>)>()
  spec var cursor = Cursor { parts: plan.parts, from: 0, to: waiting.size, done: 0 }
  spec var trail: [Cursor<K>] = []
  for at, step in plan.steps {
    spec taken = (old given).size - waiting.size

    invariant 0 <= taken and identical(waiting, (old given)[taken..].reversed())
    invariant taken == reach(cursor.parts, cursor.done, cursor.from)
    invariant @is_at(cursor, children, paste, old given)
    invariant @is_trail(trail, cursor, enclosing, plan.parts, paste, old given)
    invariant identical(plan.steps[at..], steps_left(trail, cursor))

    proof next_step(trail, cursor)
    prove identical(plan.steps[at..], [step] + plan.steps[at + 1..])
    match step {
      :take_given => children.push(waiting.pop() else unreachable())
      :fill(kind) => children.push(@filler<C>(kind) else unreachable())
      :open(kind) => {
        enclosing.push((kind, replace(edit children, [])))
        spec trail = trail + [cursor]
        spec cursor = cursor.inner()
        continue
      }
      :close => {
        (kind, siblings) = enclosing.pop() else unreachable()
        inside = replace(edit children, siblings)
        children.push(Node { kind, children: inside })
        spec cursor = trail[trail.size - 1]
        spec trail = trail[..trail.size - 1]
      }
    }

    spec cursor = cursor.next()
  }

  proof next_step(trail, cursor)
  children
}

// Adds the path at which a plan put each node that's new to the tree.
fn Insertion.describe(
  edit self,
  parent_path: [Int],
  steps: [Step<K>],
  paste_start: Size,
  paste_size: Size,
) {
  claim identical(@tree, old @tree)
  claim @wrappers.size == (old @wrappers).size + plans.opening_count(steps)

  var path = parent_path + [0], taken = 0
  for step in steps {
    match step {
      :take_given => {
        if 0 <= taken - paste_start < paste_size { @pasted.push(path) }
        taken += 1
      }
      :fill(_) => @fillers.push(path)
      :open(_) => {
        @wrappers.push(path)
        path.push(0)
        continue
      }
      :close => path.truncate(path.size - 1)
    }

    path[path.size - 1] += 1
  }
}
