// Why an estimate never counts too many wrappers, and is only none where no plan can be finished.
// The layout has every move that a plan could make, and each row is settled for all of those.

part of estimates

spec fn Arcs.of_kind(self, kind: Rank) -> [Arc] {
  if @by_kind.get(kind) is some(arcs) { arcs } else { [] }
}

spec fn Layout.arcs(self, in_parent: Bool) -> Arcs {
  if in_parent { @parent_arcs } else { @wrapper_arcs }
}

spec fn has_arc(arcs: [Arc], from: Int, kind: Int, to: Int) -> Bool {
  any arc in arcs { arc.from == from and arc.kind == kind and arc.to == to }
}

spec fn has_hop(hops: [Hop], from: Int, wrappers: Int, to: Int) -> Bool {
  any hop in hops {
    hop.from == from and hop.cost.wrappers == wrappers and hop.to == to
  }
}

spec fn Layout.has_filler_arc(self, in_parent: Bool, from: Int, first: Int, move: Move) -> Bool {
  has_arc(@arcs(in_parent).for_fillers, from, move.kind, first + move.target)
}

spec fn Layout.has_move<K: Key + Copy + Owned>(
  self,
  schema: Schema<K>,
  request: Request,
  in_parent: Bool,
  from: Int,
  first: Int,
  move: Move,
) -> Bool {
  opaque

  to = first + move.target
  has_arc(@arcs(in_parent).of_kind(move.kind), from, move.kind, to)
    and if request.may_wrap and move.kind < schema.kind_count() and schema.can_wrap(move.kind) {
      @wrappers.get(move.kind) is some(start)
        and has_hop(@openings, from, 1, start)
        and has_hop(@closings, start + schema.outline(move.kind).size(), 1, to)
    }
}

spec fn Layout.has_state<K: Key + Copy + Owned>(
  self,
  schema: Schema<K>,
  request: Request,
  owner: Rank,
  first: Int,
  in_parent: Bool,
  state: Int,
) -> Bool {
  opaque

  if owner >= schema.kind_count() { return false }
  outline = schema.outline(owner)
  from = first + state
  0 <= state < outline.size()
    and (in_parent
      or not outline.rule(state).matches([])
      or has_hop(@closings, from, 0, first + outline.size()))
    and (every move in outline.filler_moves(state) {
      @has_filler_arc(in_parent, from, first, move)
    })
    and every move in outline.moves(state) {
      @has_move(schema, request, in_parent, from, first, move)
    }
}

spec fn Layout.has_outline<K: Key + Copy + Owned>(
  self,
  schema: Schema<K>,
  request: Request,
  owner: Rank,
  first: Int,
  in_parent: Bool,
) -> Bool {
  owner < schema.kind_count() and every state in 0..schema.outline(owner).size() {
    @has_state(schema, request, owner, first, in_parent, state)
  }
}

spec fn Layout.is_complete<K: Key + Copy + Owned>(
  self,
  schema: Schema<K>,
  request: Request,
) -> Bool {
  @has_outline(schema, request, request.parent, 0, true)
    and every kind, first in @wrappers { @has_outline(schema, request, kind, first, false) }
}

spec fn Arcs.includes(self, earlier: Arcs) -> Bool {
  earlier.for_fillers.is_prefix_of(@for_fillers)
    and every kind: Rank { earlier.of_kind(kind).is_prefix_of(@of_kind(kind)) }
}

spec fn Layout.includes(self, earlier: Layout) -> Bool {
  @parent_arcs.includes(earlier.parent_arcs)
    and @wrapper_arcs.includes(earlier.wrapper_arcs)
    and earlier.openings.is_prefix_of(@openings)
    and earlier.closings.is_prefix_of(@closings)
    and earlier.wrappers.size <= @wrappers.size
    and (every kind, first in earlier.wrappers { @wrappers.get(kind) == first })
    and every at in 0..earlier.wrappers.size { @wrappers.key_at(at) == earlier.wrappers.key_at(at) }
}

proof fn Layout.keeps_moves<K: Key + Copy + Owned>(
  self,
  earlier: Layout,
  schema: Schema<K>,
  request: Request,
  in_parent: Bool,
  from: Int,
  first: Int,
) {
  require @includes(earlier)
  claim every move: Move {
    if earlier.has_move(schema, request, in_parent, from, first, move) {
      @has_move(schema, request, in_parent, from, first, move)
    }
  }
}

proof fn Layout.keeps_states<K: Key + Copy + Owned>(
  self,
  earlier: Layout,
  schema: Schema<K>,
  request: Request,
  owner: Rank,
  first: Int,
  in_parent: Bool,
) {
  require @includes(earlier)
  claim every state: Size {
    if earlier.has_state(schema, request, owner, first, in_parent, state) {
      @has_state(schema, request, owner, first, in_parent, state)
    }
  } by {
    @keeps_moves(earlier, schema, request, in_parent, first + state, first)
  }
}

proof fn Layout.keeps_outlines<K: Key + Copy + Owned>(
  self,
  earlier: Layout,
  schema: Schema<K>,
  request: Request,
) {
  require @includes(earlier)
  claim if earlier.has_outline(schema, request, request.parent, 0, true) {
    @has_outline(schema, request, request.parent, 0, true)
  }

  claim every kind, first in earlier.wrappers {
    if earlier.has_outline(schema, request, kind, first, false) {
      @has_outline(schema, request, kind, first, false)
    }
  } by {
    @keeps_states(earlier, schema, request, kind, first, false)
  }

  @keeps_states(earlier, schema, request, request.parent, 0, true)
}

spec fn wrappers_of(row: [Cost?], spot: Int) -> Int? {
  if 0 <= spot < row.size and row[spot] is some(cost) { cost.wrappers } else { none }
}

spec fn is_within(row: [Cost?], spot: Int, bound: Int) -> Bool {
  wrappers_of(row, spot) is some(wrappers) and wrappers <= bound
}

// Going from one spot to the other, at this price, is no cheaper than the first one's estimate.
spec fn is_settled(row: [Cost?], from: Int, price: Int, later: [Cost?], to: Int) -> Bool {
  if wrappers_of(later, to) is some(rest) { is_within(row, from, price + rest) }
}

spec fn is_no_higher(row: [Cost?], earlier: [Cost?]) -> Bool {
  row.size == earlier.size and every spot in 0..row.size { is_settled(row, spot, 0, earlier, spot) }
}

spec fn Arcs.are_solved(
  self,
  request: Request,
  column: Size,
  in_parent: Bool,
  row: [Cost?],
  later: [Cost?],
) -> Bool {
  (if request.next_kind(column, in_parent) is some(kind) {
    every arc in @of_kind(kind) { is_settled(row, arc.from, 0, later, arc.to) }
  })
    and every arc in @for_fillers {
      if request.may_fill(column, arc.kind) { is_settled(row, arc.from, 0, row, arc.to) }
    }
}

spec fn Layout.is_solved(
  self,
  request: Request,
  column: Size,
  row: [Cost?],
  later: [Cost?],
) -> Bool {
  opaque

  @parent_arcs.are_solved(request, column, true, row, later)
    and (if request.may_open(column) or request.may_close(column) {
      @wrapper_arcs.are_solved(request, column, false, row, later)
    })
    and (if request.may_open(column) {
      every hop in @openings { is_settled(row, hop.from, hop.cost.wrappers, row, hop.to) }
    })
    and if request.may_close(column) {
      every hop in @closings { is_settled(row, hop.from, hop.cost.wrappers, row, hop.to) }
    }
}

spec fn Estimates.row(self, column: Int) -> [Cost?] {
  if 0 <= column < @rows.size { @rows[column] } else { [] }
}

pub spec fn Estimates.are_for<K: Key + Copy + Owned>(
  self,
  schema: Schema<K>,
  request: Request,
) -> Bool {
  opaque

  last = request.kinds.size
  request.suits(schema)
    and @layout.is_complete(schema, request)
    and (every column in 0..last + 1 {
      @layout.is_solved(request, column, @row(column), @row(column + 1))
    })
    and every state in 0..schema.outline(request.parent).size() {
      if schema.outline(request.parent).rule(state).matches([]) { is_within(@row(last), state, 0) }
    }
}

spec fn Estimates.first_spot(self, wrapper: Rank?) -> Int {
  kind = wrapper else return 0
  @layout.wrappers.get(kind) else 0
}

// The wrapper ends that `at` counts. Each wrapper has two.
pub spec fn Estimates.wrappers_at(self, column: Int, wrapper: Rank?, state: Int) -> Int? {
  claim if result is some(wrappers) { wrappers >= 0 }

  wrappers_of(@row(column), @first_spot(wrapper) + state)
}

// One way to finish a node's children: from a column in the parent or in a wrapper, by these parts.
// `beyond` is the wrapper ends that the plan has after them.
pub spec data Finish<K: Key + Copy + Owned> {
  wrapper: Rank?,
  from: Int,
  to: Int,
  parts: [Part<K>],
  beyond: Int,
}

pub spec fn Finish.price(self) -> Int { 2 * wrapper_count(@parts) + @beyond }

pub spec fn Finish.owner(self, request: Request) -> Rank { @wrapper else request.parent }

// The same, once the first part is done.
pub spec fn Finish.rest(self) -> Finish<K> {
  if @parts.size == 0 { return self }
  Finish { ..self, from: @parts[0].to, parts: @parts[1..] }
}

// The way to finish the first part, which is a wrapper of this kind.
pub spec fn Finish.inside(self, kind: Rank) -> Finish<K> {
  if @parts.size == 0 { return self }
  first = @parts[0]
  Finish {
    wrapper: kind,
    from: first.from,
    to: first.to,
    parts: first.inside,
    beyond: 1 + @rest().price(),
  }
}

// The request allows these parts, and the estimate for what comes after them is low enough.
pub spec fn Estimates.can_finish<K: Key + Copy + Owned>(
  self,
  schema: Schema<K>,
  request: Request,
  finish: Finish<K>,
) -> Bool {
  opaque

  is_placed = if finish.wrapper is some(kind) {
    request.may_wrap
      and request.paste_start <= finish.from <= request.paste_end
      and request.paste_start < finish.to <= request.paste_end
      and kind < schema.kind_count()
      and @layout.wrappers.has(kind)
      and is_within(@row(finish.to), @first_spot(kind) + schema.outline(kind).size(), finish.beyond)
  } else {
    0 <= finish.from <= request.kinds.size
      and finish.to == request.kinds.size
      and finish.beyond == 0
  }

  is_placed
    and finish.parts.size <= Size.max_items()
    and spans(finish.parts, finish.from, finish.to)
    and every part in finish.parts { request.allows(schema, part, finish.wrapper is none) }
}

pub proof fn Estimates.can_finish_rest<K: Key + Copy + Owned>(
  self,
  schema: Schema<K>,
  request: Request,
  finish: Finish<K>,
) {
  require request.suits(schema) and @can_finish(schema, request, finish) and finish.parts.size > 0

  spec first = finish.parts[0]

  claim @can_finish(schema, request, finish.rest())
  claim first.from == finish.from and request.allows(schema, first, finish.wrapper is none)
  claim identical(kinds_in(finish.parts), [first.kind] + kinds_in(finish.rest().parts))
  claim wrapper_count(finish.parts)
    == wrapper_count(finish.rest().parts)
      + if first.origin is :wrapper { 1 + wrapper_count(first.inside) } else { 0 }
}

// The estimate is at most the price of any way to finish.
pub proof fn Estimates.is_low_enough<K: Key + Copy + Owned>(
  self,
  schema: Schema<K>,
  request: Request,
  finish: Finish<K>,
  state: Size,
) {
  require request.suits(schema)
    and @are_for(schema, request)
    and @can_finish(schema, request, finish)
  require finish.owner(request) < schema.kind_count()
    and state < schema.outline(finish.owner(request)).size()
  require schema.outline(finish.owner(request)).rule(state).matches(kinds_in(finish.parts))
  claim @wrappers_at(finish.from, finish.wrapper, state) is some(wrappers)
    and wrappers <= finish.price()
  claim if finish.parts.size > 0 and finish.parts[0].origin is :wrapper {
    schema.rank(finish.parts[0].kind) is some(kind)
      and @can_finish(schema, request, finish.inside(kind))
  }

  decreases (wrapper_count(finish.parts), finish.parts.size)

  owner = finish.owner(request)
  outline = schema.outline(owner)
  prove @layout.has_state(
    schema,
    request,
    owner,
    @first_spot(finish.wrapper),
    finish.wrapper is none,
    state,
  )
  prove @layout.is_solved(request, finish.from, @row(finish.from), @row(finish.from + 1))
  if finish.parts.size == 0 {
    prove identical(kinds_in(finish.parts), []) and finish.from == finish.to
  } else {
    @can_finish_rest(schema, request, finish)
    first = finish.parts[0]
    rest = finish.rest()
    if schema.rank(first.kind) is some(kind) {
      outline.has_move_for(schema.ranked_kinds(), state, kind, kinds_in(rest.parts))
      prove every move in outline.moves(state) {
        if move.kind == kind
            and move.target < outline.size()
            and outline.rule(move.target).matches(kinds_in(rest.parts))
            and (outline.filler_moves(state).has(move)
              or outline.rule(state).matches(kinds_in(rest.parts))) {
          is_within(@row(finish.from), @first_spot(finish.wrapper) + state, finish.price())
            and (first.origin is not :wrapper or @can_finish(schema, request, finish.inside(kind)))
        }
      } by {
        @is_low_enough(schema, request, rest, move.target)
        prove @layout.has_move(
          schema,
          request,
          finish.wrapper is none,
          @first_spot(finish.wrapper) + state,
          @first_spot(finish.wrapper),
          move,
        )
        if first.origin is :filler and not outline.filler_moves(state).has(move) {
          @is_low_enough(schema, request, rest, state)
        }

        if first.origin is :wrapper {
          prove @layout.is_solved(request, first.to, @row(first.to), @row(first.to + 1))
          prove @can_finish(schema, request, finish.inside(kind))
          prove schema.outline(kind).stands_for(0, schema.rule_at(kind))
          @is_low_enough(schema, request, finish.inside(kind), 0)
        }
      }
    }
  }
}
