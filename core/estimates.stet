// Estimates what it will cost to finish a plan, from any column and state.
//
// The estimate is the exact answer to an easier problem, in which nobody remembers which wrappers
// are open, so one that closes may lead back into any state that could have opened it. That can be
// solved in one pass from right to left. It's never too high, and for most pastes it's exactly
// right, so the search walks straight to the best plan.

import ./costs { Cost }
import ./requests { Request }
import ./schemas { Rank, Schema }

// A spot is a state of the parent's outline or of a wrapper's, or stands for the moment after a
// wrapper of some kind has closed. The parent's spots come first.
type Spot = Size

// A move from one spot to another, which adds a child of this kind.
type Arc { from: Spot, kind: Rank, to: Spot }

// A way to get from one spot to another without leaving the column.
type Hop { from: Spot, cost: Cost, to: Spot }

// A long sequence of optional parts has far too many arcs to look through at every column.
type Arcs {
  by_kind: Map<Rank, List<Arc>> = Map(),
  // Those that a filler could be needed for.
  for_fillers: List<Arc> = [],
}

type Layout {
  spot_count: Size = 0,
  parent_spot_count: Size = 0,
  // The first spot of each kind that could be a wrapper here.
  wrappers: Map<Rank, Spot> = Map(),
  parent_arcs: Arcs = Arcs {},
  wrapper_arcs: Arcs = Arcs {},
  openings: List<Hop> = [],
  closings: List<Hop> = [],
}

// Lays out the parent, and each kind of wrapper that can be reached from it.
fn Layout.of<K: Key + Copy + Owned>(schema: Schema<K>, request: Request) -> Layout {
  size = schema.outline(request.parent).size()
  var layout = Layout { spot_count: size, parent_spot_count: size }
  layout.add_moves(schema, request, request.parent, 0)

  var done = 0
  while done < layout.wrappers.size {
    layout.add_moves(schema, request, layout.wrappers.key_at(done), layout.wrappers.value_at(done))
    done += 1
  }

  layout
}

// Adds the moves of an outline whose spots start at `first`.
fn Layout.add_moves<K: Key + Copy + Owned>(
  edit self,
  schema: Schema<K>,
  request: Request,
  owner: Rank,
  first: Spot,
) {
  outline = schema.outline(owner)
  in_parent = first < @parent_spot_count
  for state in 0..outline.size() {
    if not in_parent and outline.may_end(state) {
      @closings.push(Hop { from: first + state, cost: Cost {}, to: first + outline.size() })
    }

    for move in outline.filler_moves(state) {
      edit arcs = if in_parent { @parent_arcs } else { @wrapper_arcs }
      arcs.for_fillers.push(Arc { from: first + state, kind: move.kind, to: first + move.target })
    }

    for move in outline.moves(state) {
      arc = Arc { from: first + state, kind: move.kind, to: first + move.target }
      edit arcs = if in_parent { @parent_arcs } else { @wrapper_arcs }
      arcs.by_kind.get_or_insert(move.kind, []).push(arc)
      if request.may_wrap and schema.can_wrap(move.kind) {
        @add_wrapper(
          arc,
          schema.outline(move.kind).size(),
          Cost.of_wrapper_end(move.kind, in_parent),
        )
      }
    }
  }
}

// Lets a wrapper, whose outline has this many states, stand in for an arc.
fn Layout.add_wrapper(edit self, arc: Arc, state_count: Size, cost: Cost) {
  if not @wrappers.has(arc.kind) {
    @wrappers[arc.kind] = @spot_count
    @spot_count += state_count + 1
  }

  start = @wrappers[arc.kind]
  @openings.push(Hop { from: arc.from, cost, to: start })
  @closings.push(Hop { from: start + state_count, cost, to: arc.to })
}

// Returns each spot's estimate at a column, given those at the next column. At the last one,
// `later` is empty and `endings` has the spots at which the parent may end.
fn Layout.solve(
  self,
  request: Request,
  column: Size,
  later: [Cost?],
  endings: [Int],
) -> List<Cost?> {
  has_wrappers = request.may_open(column) or request.may_close(column)
  var row = List<Cost?>.filled(if has_wrappers { @spot_count } else { @parent_spot_count }, none)
  for spot in endings { row[spot] = Cost {} }

  var hops = List<Hop>()
  for in_parent in [true, false] {
    if not in_parent and not has_wrappers { break }
    arcs: read Arcs = if in_parent { @parent_arcs } else { @wrapper_arcs }
    if request.next_kind(column, in_parent) is some(kind)
        and arcs.by_kind.get(kind) is some(taking) {
      for Arc { from, to, .. } in taking {
        if later[to] is some(cost) { _ = lower(edit row[from], cost) }
      }
    }

    for Arc { from, kind, to } in arcs.for_fillers {
      if request.filler_cost(column, kind) is some(cost) { hops.push(Hop { from, cost, to }) }
    }
  }

  if request.may_open(column) { hops.extend(@openings) }
  if request.may_close(column) { hops.extend(@closings) }

  // Most hops lead to a later spot, so going backward settles them in a few passes.
  loop {
    var has_changed = false
    for hop in reverse hops {
      rest = row[hop.to] else continue
      if lower(edit row[hop.from], hop.cost.plus(rest)) { has_changed = true }
    }

    if not has_changed { return row }
  }
}

// Returns whether the cost was lower than the best so far.
fn lower(edit best: Cost?, cost: Cost) -> Bool {
  if best is some(known) and known <= cost { return false }
  best = cost
  true
}

pub type Estimates { wrappers: Map<Rank, Spot>, rows: List<List<Cost?>> }

pub fn Estimates.of<K: Key + Copy + Owned>(schema: Schema<K>, request: Request) -> Estimates {
  layout = Layout.of(schema, request)
  parent = schema.outline(request.parent)
  endings = List.filled_by(parent.size(), state => state).filter(state => parent.may_end(state))

  last = request.kinds.size
  var rows = List<List<Cost?>>.filled(last + 1, [])
  rows[last] = layout.solve(request, last, [], endings)
  for column in reverse 0..last {
    rows[column] = layout.solve(request, column, rows[column + 1], [])
  }

  Estimates { wrappers: layout.wrappers, rows }
}

// Returns a lower bound on the rest of a plan's cost, or none if it can't be finished. The state is
// one of the wrapper's outline, or of the parent's if there's no wrapper.
pub fn Estimates.at(self, column: Size, wrapper: Rank?, state: Size) -> Cost? {
  first = if wrapper is some(kind) { @wrappers[kind] } else { 0 }
  @rows[column][first + state]
}
