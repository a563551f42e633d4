// Why an estimate never counts too many wrappers, and is only none where no plan can be finished.
// The layout has every move that a plan could make, and each row is settled for all of those.

part of estimates

spec fn Arcs.of_kind(self, kind: Rank) -> [Arc] {
  if @by_kind.get(kind) is some(arcs) { arcs } else { [] }
}

spec fn Layout.arcs(self, in_parent: Bool) -> Arcs {
  if in_parent { @parent_arcs } else { @wrapper_arcs }
}

spec fn has_arc(arcs: [Arc], from: Int, kind: Int, to: Int, cap: Cap?) -> Bool {
  any arc in arcs {
    arc.from == from and arc.kind == kind and arc.to == to and arc.cap == cap
  }
}

spec fn has_hop(hops: [Hop], from: Int, wrapper_ends: Int, to: Int, passes: Rank?) -> Bool {
  any hop in hops {
    hop.from == from
      and hop.cost.wrapper_ends == wrapper_ends
      and hop.to == to
      and hop.passes == passes
  }
}

spec fn Layout.has_filler_arc(self, in_parent: Bool, from: Int, first: Int, move: Move) -> Bool {
  has_arc(@arcs(in_parent).for_fillers, from, move.kind, first + move.target, none)
}

spec fn Layout.has_move<K: Key + Copy + Owned>(
  self,
  schema: Schema<K>,
  request: Request,
  wrapper: Rank?,
  from: Int,
  first: Int,
  move: Move,
) -> Bool {
  opaque

  to = first + move.target
  has_arc(
    @arcs(wrapper is none).of_kind(move.kind),
    from,
    move.kind,
    to,
    request.cap(wrapper, move.kind),
  )
    and if request.may_wrap and move.kind < schema.kind_count() and schema.can_wrap(move.kind) {
      @wrappers.get(move.kind) is some(start)
        and has_hop(@openings, from, request.ends_at_opening(move.kind), start, move.kind)
        and has_hop(
          @closings,
          start + schema.outline(move.kind).size(),
          ends_per_wrapper - request.ends_at_opening(move.kind),
          to,
          none,
        )
    }
}

spec fn Layout.has_state<K: Key + Copy + Owned>(
  self,
  schema: Schema<K>,
  request: Request,
  owner: Rank,
  first: Int,
  in_parent: Bool,
  state: Int,
) -> Bool {
  opaque

  if owner >= schema.kind_count() { return false }
  outline = schema.outline(owner)
  from = first + state
  0 <= state < outline.size()
    and (in_parent
      or not outline.rule(state).matches([])
      or has_hop(@closings, from, 0, first + outline.size(), owner))
    and (every move in outline.filler_moves(state) {
      @has_filler_arc(in_parent, from, first, move)
    })
    and every move in outline.moves(state) {
      @has_move(schema, request, if in_parent { none } else { some(owner) }, from, first, move)
    }
}

spec fn Layout.has_outline<K: Key + Copy + Owned>(
  self,
  schema: Schema<K>,
  request: Request,
  owner: Rank,
  first: Int,
  in_parent: Bool,
) -> Bool {
  owner < schema.kind_count() and every state in 0..schema.outline(owner).size() {
    @has_state(schema, request, owner, first, in_parent, state)
  }
}

spec fn Layout.is_complete<K: Key + Copy + Owned>(
  self,
  schema: Schema<K>,
  request: Request,
) -> Bool {
  @has_outline(schema, request, request.parent, 0, true)
    and every kind, first in @wrappers { @has_outline(schema, request, kind, first, false) }
}

spec fn Arcs.includes(self, earlier: Arcs) -> Bool {
  earlier.for_fillers.is_prefix_of(@for_fillers)
    and every kind: Rank { earlier.of_kind(kind).is_prefix_of(@of_kind(kind)) }
}

spec fn Layout.includes(self, earlier: Layout) -> Bool {
  @parent_arcs.includes(earlier.parent_arcs)
    and @wrapper_arcs.includes(earlier.wrapper_arcs)
    and earlier.openings.is_prefix_of(@openings)
    and earlier.closings.is_prefix_of(@closings)
    and earlier.wrappers.size <= @wrappers.size
    and (every kind, first in earlier.wrappers { @wrappers.get(kind) == first })
    and every at in 0..earlier.wrappers.size { @wrappers.key_at(at) == earlier.wrappers.key_at(at) }
}

proof fn Layout.keeps_moves<K: Key + Copy + Owned>(
  self,
  earlier: Layout,
  schema: Schema<K>,
  request: Request,
  wrapper: Rank?,
  from: Int,
  first: Int,
) {
  require @includes(earlier)
  claim every move: Move {
    if earlier.has_move(schema, request, wrapper, from, first, move) {
      @has_move(schema, request, wrapper, from, first, move)
    }
  }
}

proof fn Layout.keeps_states<K: Key + Copy + Owned>(
  self,
  earlier: Layout,
  schema: Schema<K>,
  request: Request,
  owner: Rank,
  first: Int,
  in_parent: Bool,
) {
  require @includes(earlier)
  claim every state: Size {
    if earlier.has_state(schema, request, owner, first, in_parent, state) {
      @has_state(schema, request, owner, first, in_parent, state)
    }
  } by {
    @keeps_moves(
      earlier,
      schema,
      request,
      if in_parent { none } else { some(owner) },
      first + state,
      first,
    )
  }
}

proof fn Layout.keeps_outlines<K: Key + Copy + Owned>(
  self,
  earlier: Layout,
  schema: Schema<K>,
  request: Request,
) {
  require @includes(earlier)
  claim if earlier.has_outline(schema, request, request.parent, 0, true) {
    @has_outline(schema, request, request.parent, 0, true)
  }

  claim every kind, first in earlier.wrappers {
    if earlier.has_outline(schema, request, kind, first, false) {
      @has_outline(schema, request, kind, first, false)
    }
  } by {
    @keeps_states(earlier, schema, request, kind, first, false)
  }

  @keeps_states(earlier, schema, request, request.parent, 0, true)
}

spec fn Row.wrapper_ends_at(self, spot: Int) -> Int? {
  if 0 <= spot < @slots.size and @costs[@slots[spot]] is some(cost) {
    cost.wrapper_ends
  } else {
    none
  }
}

spec fn ways_at(row: [Ways], spot: Int) -> Ways {
  if 0 <= spot < row.size { row[spot] } else { Ways {} }
}

spec fn is_no_higher(row: [Ways], earlier: [Ways]) -> Bool {
  row.size == earlier.size and every spot in 0..row.size { row[spot].includes(earlier[spot]) }
}

spec fn Arc.has_way(self, here: Ways, cost: Cost, tally: Tally?) -> Bool {
  cap = @cap else return here.has(cost.wrapper_ends, tally)
  count = if tally is some(known) and known.cap == cap { known.count } else { 0 }
  count >= cap.most or here.has(cost.wrapper_ends, Tally { cap, count: count + 1 })
}

// Every way on from the arc's far end has a counterpart at its near end.
spec fn Arc.leads(self, here: Ways, rest: Ways) -> Bool {
  (if rest.plain is some(cost) { @has_way(here, cost, none) })
    and every way in rest.tallied { @has_way(here, way.cost, way.tally) }
}

spec fn Arc.is_taken(self, row: [Ways], later: [Ways]) -> Bool {
  @leads(ways_at(row, @from), ways_at(later, @to))
}

// The same for a hop, at this price.
spec fn is_settled(row: [Ways], from: Int, price: Int, to: Int, passes: Rank?) -> Bool {
  here = ways_at(row, from)
  rest = ways_at(row, to)
  (if rest.plain is some(cost) { here.has(price + cost.wrapper_ends, none) })
    and every way in rest.tallied {
      here.has(price + way.cost.wrapper_ends, way.tally.past(passes))
    }
}

spec fn Hop.is_settled(self, row: [Ways]) -> Bool {
  is_settled(row, @from, @cost.wrapper_ends, @to, @passes)
}

spec fn are_settled(hops: [Hop], row: [Ways]) -> Bool {
  every hop in hops { hop.is_settled(row) }
}

spec fn Hop.has_way(self, here: Ways, way: Way) -> Bool {
  here.has(@cost.wrapper_ends + way.cost.wrapper_ends, way.tally.past(@passes))
}

spec fn Arcs.are_solved(
  self,
  request: Request,
  column: Size,
  in_parent: Bool,
  row: [Ways],
  later: [Ways],
) -> Bool {
  (if request.next_kind(column, in_parent) is some(kind) {
    every arc in @of_kind(kind) { arc.is_taken(row, later) }
  })
    and every arc in @for_fillers {
      if request.may_fill(column, arc.kind) { is_settled(row, arc.from, 0, arc.to, none) }
    }
}

spec fn Layout.is_solved(self, request: Request, column: Size, row: [Ways], later: [Ways]) -> Bool {
  opaque

  @parent_arcs.are_solved(request, column, true, row, later)
    and (if request.may_open(column) or request.may_close(column) {
      @wrapper_arcs.are_solved(request, column, false, row, later)
    })
    and (if request.may_open(column) {
      every hop in @openings { hop.is_settled(row) }
    })
    and if request.may_close(column) {
      every hop in @closings { hop.is_settled(row) }
    }
}

spec fn Estimates.row(self, column: Int) -> [Ways] {
  if 0 <= column < @rows.size { @rows[column].ways } else { [] }
}

pub spec fn Estimates.are_for<K: Key + Copy + Owned>(
  self,
  schema: Schema<K>,
  request: Request,
) -> Bool {
  opaque

  last = request.kinds.size
  request.suits(schema)
    and @layout.is_complete(schema, request)
    and (every column in 0..last + 1 {
      @layout.is_solved(request, column, @row(column), @row(column + 1))
    })
    and every state in 0..schema.outline(request.parent).size() {
      if schema.outline(request.parent).rule(state).matches([]) and not request.is_shared() {
        ways_at(@row(last), state).has(0, none)
      }
    }
}

spec fn Estimates.first_spot(self, wrapper: Rank?) -> Int {
  kind = wrapper else return 0
  @layout.wrappers.get(kind) else 0
}

// The wrapper ends that `at` counts. Each wrapper has two.
pub spec fn Estimates.wrapper_ends_at(self, column: Int, wrapper: Rank?, state: Int) -> Int? {
  claim if result is some(ends) { ends >= 0 }

  if 0 <= column < @rows.size {
    @rows[column].wrapper_ends_at(@first_spot(wrapper) + state)
  } else {
    none
  }
}

// The children that the parent, or a wrapper that's open, has still to come.
pub spec data Level<K: Key + Copy + Owned> { wrapper: Rank?, parts: [Part<K>] }

// Counts a cap's children that are still to come, in the innermost wrapper of its kind.
spec fn to_come<K: Key + Copy + Owned>(schema: Schema<K>, levels: [Level<K>], cap: Cap) -> Int {
  claim result >= 0

  if levels.size == 0 { return 0 }
  level = levels[levels.size - 1]
  if level.wrapper == cap.wrapper {
    schema.count_of(cap.kind, level.parts)
  } else {
    to_come(schema, levels[..levels.size - 1], cap)
  }
}

// One of the ways is within this price, and has tallied no more children than are to come.
spec fn is_within<K: Key + Copy + Owned>(
  ways: Ways,
  price: Int,
  schema: Schema<K>,
  levels: [Level<K>],
) -> Bool {
  ways.has(price, none) or any way in ways.tallied {
    way.cost.wrapper_ends <= price and way.tally.count <= to_come(schema, levels, way.tally.cap)
  }
}

// A hop leads to such a way, so it starts one.
proof fn hop_is_within<K: Key + Copy + Owned>(
  row: [Ways],
  from: Int,
  price: Int,
  to: Int,
  passes: Rank?,
  rest: Int,
  schema: Schema<K>,
  before: [Level<K>],
  after: [Level<K>],
) {
  require is_settled(row, from, price, to, passes)
    and is_within(ways_at(row, to), rest, schema, after)
  require every cap: Cap {
    (passes is not none and cap.wrapper == passes)
      or to_come(schema, after, cap) <= to_come(schema, before, cap)
  }

  claim is_within(ways_at(row, from), price + rest, schema, before)
}

// So does an arc, if the child that it takes is one of those to come.
proof fn arc_is_within<K: Key + Copy + Owned>(
  arc: Arc,
  here: Ways,
  later: Ways,
  rest: Int,
  schema: Schema<K>,
  before: [Level<K>],
  after: [Level<K>],
) {
  require arc.leads(here, later) and is_within(later, rest, schema, after)
  require every cap: Cap { to_come(schema, after, cap) <= to_come(schema, before, cap) }
  require if arc.cap is some(cap) {
    to_come(schema, after, cap) < to_come(schema, before, cap) <= cap.most
  }

  claim is_within(here, rest, schema, before)
}

// One way to finish a node's children: from a column in the parent or in a wrapper, by these parts.
// `beyond` is the wrapper ends that the plan has after them, and `outer` the levels around them.
pub spec data Finish<K: Key + Copy + Owned> {
  wrapper: Rank?,
  from: Int,
  to: Int,
  parts: [Part<K>],
  beyond: Int,
  outer: [Level<K>] = [],
}

pub spec fn Finish.levels(self) -> [Level<K>] {
  @outer + [Level { wrapper: @wrapper, parts: @parts }]
}

pub spec fn Finish.price(self) -> Int { wrapper_end_count(@parts) + @beyond }

pub spec fn Finish.owner(self, request: Request) -> Rank { @wrapper else request.parent }

// The same, once the first part is done.
pub spec fn Finish.rest(self) -> Finish<K> {
  if @parts.size == 0 { return self }
  Finish { ..self, from: @parts[0].to, parts: @parts[1..] }
}

// The way to finish the first part, which is a wrapper of this kind.
pub spec fn Finish.inside(self, request: Request, kind: Rank) -> Finish<K> {
  if @parts.size == 0 { return self }
  first = @parts[0]
  Finish {
    wrapper: kind,
    from: first.from,
    to: first.to,
    parts: first.inside,
    beyond: ends_per_wrapper - request.ends_at_opening(kind) + @rest().price(),
    outer: @rest().levels(),
  }
}

// The request allows these parts, and the estimate for what comes after them is low enough.
pub spec fn Estimates.can_finish<K: Key + Copy + Owned>(
  self,
  schema: Schema<K>,
  request: Request,
  finish: Finish<K>,
) -> Bool {
  opaque

  is_placed = if finish.wrapper is some(kind) {
    request.may_wrap
      and request.paste_start <= finish.from <= request.paste_end
      and request.paste_start < finish.to <= request.paste_end
      and kind < schema.kind_count()
      and @layout.wrappers.has(kind)
      and is_within(
        ways_at(@row(finish.to), @first_spot(kind) + schema.outline(kind).size()),
        finish.beyond,
        schema,
        finish.outer,
      )
      and every key, most in request.caps {
        key.0 != kind or schema.count_of(key.1, finish.parts) <= most
      }
  } else {
    0 <= finish.from <= request.kinds.size
      and finish.to == request.kinds.size
      and finish.beyond == 0
  }

  is_placed
    and not request.is_shared()
    and finish.parts.size <= Size.max_items()
    and spans(finish.parts, finish.from, finish.to)
    and every part in finish.parts { request.allows(schema, part, finish.wrapper is none) }
}

pub proof fn Estimates.can_finish_rest<K: Key + Copy + Owned>(
  self,
  schema: Schema<K>,
  request: Request,
  finish: Finish<K>,
) {
  require request.suits(schema) and @can_finish(schema, request, finish) and finish.parts.size > 0

  spec first = finish.parts[0]

  claim @can_finish(schema, request, finish.rest())
  claim first.from == finish.from and request.allows(schema, first, finish.wrapper is none)
  claim identical(kinds_in(finish.parts), [first.kind] + kinds_in(finish.rest().parts))
  claim wrapper_count(finish.parts)
    == wrapper_count(finish.rest().parts)
      + if first.origin is :wrapper { 1 + wrapper_count(first.inside) } else { 0 }
}

// The estimate is at most the price of any way to finish.
pub proof fn Estimates.is_low_enough<K: Key + Copy + Owned>(
  self,
  schema: Schema<K>,
  request: Request,
  finish: Finish<K>,
  state: Size,
) {
  require @is_finish_from(schema, request, finish, state)
  claim @wrapper_ends_at(finish.from, finish.wrapper, state) is some(ends)
    and ends <= finish.price()
  claim @can_go_inside(schema, request, finish)

  @has_way_for(schema, request, finish, state)
}

pub spec fn Estimates.is_finish_from<K: Key + Copy + Owned>(
  self,
  schema: Schema<K>,
  request: Request,
  finish: Finish<K>,
  state: Size,
) -> Bool {
  request.suits(schema)
    and @are_for(schema, request)
    and @can_finish(schema, request, finish)
    and finish.owner(request) < schema.kind_count()
    and state < schema.outline(finish.owner(request)).size()
    and schema.outline(finish.owner(request)).rule(state).matches(kinds_in(finish.parts))
}

pub spec fn Estimates.can_go_inside<K: Key + Copy + Owned>(
  self,
  schema: Schema<K>,
  request: Request,
  finish: Finish<K>,
) -> Bool {
  if finish.parts.size > 0 and finish.parts[0].origin is :wrapper {
    schema.rank(finish.parts[0].kind) is some(kind)
      and @can_finish(schema, request, finish.inside(request, kind))
  }
}

spec fn Estimates.has_way<K: Key + Copy + Owned>(
  self,
  schema: Schema<K>,
  finish: Finish<K>,
  state: Int,
) -> Bool {
  is_within(
    ways_at(@row(finish.from), @first_spot(finish.wrapper) + state),
    finish.price(),
    schema,
    finish.levels(),
  )
}

proof fn Estimates.has_way_for<K: Key + Copy + Owned>(
  self,
  schema: Schema<K>,
  request: Request,
  finish: Finish<K>,
  state: Size,
) {
  require @is_finish_from(schema, request, finish, state)
  claim @has_way(schema, finish, state) and @can_go_inside(schema, request, finish)
  decreases (wrapper_count(finish.parts), finish.parts.size, 1)

  owner = finish.owner(request)
  outline = schema.outline(owner)
  spot = @first_spot(finish.wrapper)
  prove @layout.has_state(schema, request, owner, spot, finish.wrapper is none, state)
  prove @layout.is_solved(request, finish.from, @row(finish.from), @row(finish.from + 1))
  if finish.parts.size == 0 {
    if finish.wrapper is not none {
      hop_is_within(
        @row(finish.from),
        spot + state,
        0,
        spot + outline.size(),
        owner,
        finish.beyond,
        schema,
        finish.levels(),
        finish.outer,
      )
    }
  } else {
    rest = finish.rest()
    if schema.rank(finish.parts[0].kind) is some(kind) {
      outline.has_move_for(schema.ranked_kinds(), state, kind, kinds_in(rest.parts))
      prove every move in outline.moves(state) {
        if move.kind == kind
            and move.target < outline.size()
            and outline.rule(move.target).matches(kinds_in(rest.parts))
            and (outline.filler_moves(state).has(move)
              or outline.rule(state).matches(kinds_in(rest.parts))) {
          @has_way(schema, finish, state) and @can_go_inside(schema, request, finish)
        }
      } by {
        @has_way_by(schema, request, finish, state, move)
      }
    }
  }
}

// The same, given the move that takes the first part.
proof fn Estimates.has_way_by<K: Key + Copy + Owned>(
  self,
  schema: Schema<K>,
  request: Request,
  finish: Finish<K>,
  state: Size,
  move: Move,
) {
  require @is_finish_from(schema, request, finish, state) and finish.parts.size > 0

  spec outline = schema.outline(finish.owner(request))
  spec first = finish.parts[0]
  spec rest = finish.rest()

  require outline.moves(state).has(move) and schema.rank(first.kind) == move.kind
  require move.target < outline.size() and outline.rule(move.target).matches(kinds_in(rest.parts))
  require outline.filler_moves(state).has(move) or outline.rule(state).matches(kinds_in(rest.parts))

  claim @has_way(schema, finish, state) and @can_go_inside(schema, request, finish)

  decreases (wrapper_count(finish.parts), finish.parts.size, 0)

  kind = move.kind
  spot = @first_spot(finish.wrapper)
  from = spot + state
  to = spot + move.target
  row = @row(finish.from)
  @can_finish_rest(schema, request, finish)
  @has_way_for(schema, request, rest, move.target)
  less_to_come(schema, finish)
  prove @layout.has_state(
    schema,
    request,
    finish.owner(request),
    spot,
    finish.wrapper is none,
    state,
  )
  prove @layout.has_move(schema, request, finish.wrapper, from, spot, move)
  prove @layout.is_solved(request, finish.from, row, @row(finish.from + 1))
  match first.origin {
    :given => {
      prove every arc in @layout.arcs(finish.wrapper is none).of_kind(kind) {
        if arc.from == from and arc.to == to and arc.cap == request.cap(finish.wrapper, kind) {
          @has_way(schema, finish, state)
        }
      } by {
        arc_is_within(
          arc,
          ways_at(row, from),
          ways_at(@row(rest.from), to),
          rest.price(),
          schema,
          finish.levels(),
          rest.levels(),
        )
      }
    }
    :filler => if outline.filler_moves(state).has(move) {
      hop_is_within(row, from, 0, to, none, rest.price(), schema, finish.levels(), rest.levels())
    } else {
      @has_way_for(schema, request, rest, state)
    }
    :wrapper => {
      inside = finish.inside(request, kind)
      start = @first_spot(kind)
      prove @layout.is_solved(request, first.to, @row(first.to), @row(first.to + 1))
      hop_is_within(
        @row(first.to),
        start + schema.outline(kind).size(),
        ends_per_wrapper - request.ends_at_opening(kind),
        to,
        none,
        rest.price(),
        schema,
        rest.levels(),
        rest.levels(),
      )
      prove @can_finish(schema, request, inside)
      prove schema.outline(kind).stands_for(0, schema.rule_at(kind))
      @has_way_for(schema, request, inside, 0)
      same_to_come(schema, inside)
      hop_is_within(
        row,
        from,
        request.ends_at_opening(kind),
        start,
        kind,
        inside.price(),
        schema,
        finish.levels(),
        inside.levels(),
      )
    }
  }
}

proof fn same_to_come<K: Key + Copy + Owned>(schema: Schema<K>, finish: Finish<K>) {
  claim every cap: Cap {
    to_come(schema, finish.levels(), cap)
      == if finish.wrapper == cap.wrapper {
        schema.count_of(cap.kind, finish.parts)
      } else {
        to_come(schema, finish.outer, cap)
      }
  }
}

proof fn less_to_come<K: Key + Copy + Owned>(schema: Schema<K>, finish: Finish<K>) {
  require finish.parts.size > 0
  claim every cap: Cap {
    is_counted = finish.wrapper == cap.wrapper and schema.rank(finish.parts[0].kind) == cap.kind
    to_come(schema, finish.levels(), cap)
        == to_come(schema, finish.rest().levels(), cap) + Int(is_counted)
      and (not is_counted
        or to_come(schema, finish.levels(), cap) == schema.count_of(cap.kind, finish.parts))
  }
}
