// Estimates what it will cost to finish a plan, from any column and state.
//
// The estimate is the exact answer to an easier problem, in which nobody remembers which wrappers
// are open, so one that closes may lead back into any state that could have opened it. That can be
// solved in one pass from right to left. It's never too high, and for most pastes it's exactly
// right, so the search walks straight to the best plan. All that it remembers of an open wrapper is
// a tally for one of the request's caps, as ways.stet explains.

part lemmas/estimate_lemmas

import ./automata { Move }
import ./budgets { Budget, OverBudget }
import ./costs { Cost, ends_per_wrapper, no_cost }
import ./requests { Handover, Request, wrapper_end_count }
import ./restarts { Guide }
import ./schemas { Rank, Schema }
import ./terms/parts { Part, kinds_in, spans, wrapper_count }
import ./ways { Cap, Tally, Way, Ways, one_more }

// The work to lay out a move, to keep a spot and a cost at one column, and to try an arc or a hop.
const move_steps = 150
const spot_steps = 10
const cost_steps = 60
const hop_steps = 2

// The work to compare two ways that have tallies.
const tally_steps = 5

// A spot is a state of the parent's outline or of a wrapper's, or stands for the moment after a
// wrapper of some kind has closed. The parent's spots come first.
type Spot = Size

// A move from one spot to another, which adds a child of this kind.
type Arc { from: Spot, kind: Rank, to: Spot, cap: Cap? = none }

// A way to get from one spot to another without leaving the column. It may pass the start or
// the end of a wrapper's children.
type Hop { from: Spot, cost: Cost, to: Spot, passes: Rank? = none }

// A long sequence of optional parts has far too many arcs to look through at every column.
type Arcs {
  by_kind: Map<Rank, List<Arc>> = Map(),
  // Those that a filler could be needed for.
  for_fillers: List<Arc> = [],
}

type Layout {
  spot_count: Size = 0,
  parent_spot_count: Size = 0,
  // The first spot of each kind that could be a wrapper here.
  wrappers: Map<Rank, Spot> = Map(),
  parent_arcs: Arcs = Arcs {},
  wrapper_arcs: Arcs = Arcs {},
  openings: List<Hop> = [],
  closings: List<Hop> = [],
}

// Lays out the parent, and each kind of wrapper that can be reached from it.
fn Layout.of<K: Key + Copy + Owned>(schema: Schema<K>, request: Request) -> Layout {
  claim result.is_complete(schema, request)

  size = schema.outline(request.parent).size()
  var layout = Layout { spot_count: size, parent_spot_count: size }
  layout.add_outline(schema, request, request.parent, 0, in_parent: true)

  var done = 0
  while done < layout.wrappers.size {
    invariant 0 <= done <= layout.wrappers.size
    invariant layout.has_outline(schema, request, request.parent, 0, true)
    invariant every at in 0..done {
      layout.has_outline(
        schema,
        request,
        layout.wrappers.key_at(at),
        layout.wrappers.value_at(at),
        false,
      )
    }

    spec earlier = layout
    kind = layout.wrappers.key_at(done)
    layout.add_outline(schema, request, kind, layout.wrappers.value_at(done), in_parent: false)
    proof layout.keeps_outlines(earlier, schema, request)
    done += 1
  }

  layout
}

// Adds the moves of an outline whose spots start at `first`.
fn Layout.add_outline<K: Key + Copy + Owned>(
  edit self,
  schema: Schema<K>,
  request: Request,
  owner: Rank,
  first: Spot,
  in_parent: Bool,
) {
  claim @includes(old self) and @has_outline(schema, request, owner, first, in_parent)

  for state in 0..schema.outline(owner).size() {
    invariant @includes(old self)

    spec earlier = self
    @add_state(schema, request, owner, first, in_parent, state)
    proof @keeps_states(earlier, schema, request, owner, first, in_parent)
  }
}

fn Layout.add_state<K: Key + Copy + Owned>(
  edit self,
  schema: Schema<K>,
  request: Request,
  owner: Rank,
  first: Spot,
  in_parent: Bool,
  state: Size,
) {
  claim @includes(old self) and @has_state(schema, request, owner, first, in_parent, state)

  outline = schema.outline(owner)
  from = first + state
  if not in_parent and outline.may_end(state) {
    @closings.push(Hop { from, cost: no_cost, to: first + outline.size(), passes: owner })
  }

  for at, move in outline.filler_moves(state) {
    invariant every done in outline.filler_moves(state)[..at] {
      @has_filler_arc(in_parent, from, first, done)
    }

    edit arcs = if in_parent { @parent_arcs } else { @wrapper_arcs }
    arcs.for_fillers.push(Arc { from, kind: move.kind, to: first + move.target })
  }

  wrapper = if in_parent { none } else { some(owner) }
  spec filled = self
  for at, move in outline.moves(state) {
    invariant @includes(filled)
    invariant every done in outline.moves(state)[..at] {
      @has_move(schema, request, wrapper, from, first, done)
    }

    spec earlier = self
    @add_move(schema, request, wrapper, from, first, move)
    proof @keeps_moves(earlier, schema, request, wrapper, from, first)
  }
}

fn Layout.add_move<K: Key + Copy + Owned>(
  edit self,
  schema: Schema<K>,
  request: Request,
  wrapper: Rank?,
  from: Spot,
  first: Spot,
  move: Move,
) {
  claim @includes(old self) and @has_move(schema, request, wrapper, from, first, move)

  in_parent = wrapper is none
  kind = move.kind
  to = first + move.target
  edit arcs = if in_parent { @parent_arcs } else { @wrapper_arcs }
  arcs.by_kind.get_or_insert(kind, []).push(Arc { from, kind, to, cap: request.cap(wrapper, kind) })
  if not request.may_wrap or not schema.can_wrap(kind) { return }

  // A wrapper can stand in for the arc.
  state_count = schema.outline(kind).size()
  if not @wrappers.has(kind) {
    @wrappers[kind] = @spot_count
    @spot_count += state_count + 1
  }

  start = @wrappers[kind]
  @openings.push(Hop { from, cost: request.opening_cost(wrapper, kind), to: start, passes: kind })
  @closings.push(Hop { from: start + state_count, cost: request.closing_cost(wrapper, kind), to })
}

fn Layout.move_count(self) -> Int { @parent_arcs.count() + @wrapper_arcs.count() }

fn Arcs.count(self) -> Int {
  var total = 0
  for _, arcs in @by_kind { total += arcs.size }
  total
}

// Returns each spot's ways at a column, given those at the next column. At the last one,
// `later` is empty and `endings` has the spots at which the parent may end.
fn Layout.solve(
  self,
  request: Request,
  column: Size,
  later: [Ways],
  endings: [Int],
  edit budget: Budget,
) -> List<Ways> fails OverBudget {
  proved require request.has_plain_fillers()
  claim succeeds or budget.is_limited()
  claim if succeeds {
    every spot in endings { ways_at(result, spot).has(0, none) }
  }

  claim if succeeds { @is_solved(request, column, result, later) }

  has_wrappers = request.may_open(column) or request.may_close(column)
  var row = List<Ways>.filled(if has_wrappers { @spot_count } else { @parent_spot_count }, Ways {})
  for spot in endings { row[spot].plain = no_cost }
  for handover in request.handovers { end_by(edit row, handover, column, edit budget) }

  var hops = List<Hop>()
  @parent_arcs.take_next(edit row, request.next_kind(column, in_parent: true), later, edit budget)
  @parent_arcs.add_fillers(edit hops, request, column, edit budget)
  if has_wrappers {
    @wrapper_arcs.take_next(
      edit row,
      request.next_kind(column, in_parent: false),
      later,
      edit budget,
    )
    @wrapper_arcs.add_fillers(edit hops, request, column, edit budget)
  }

  openings: [Hop] = if request.may_open(column) { @openings } else { [] }
  closings: [Hop] = if request.may_close(column) { @closings } else { [] }
  settle(edit row, hops, openings, closings, edit budget)
  row
}

// Lowers the estimates of the parent's spots at which it could hand over the rest of the paste.
fn end_by(edit row: List<Ways>, handover: Handover, column: Size, edit budget: Budget) {
  claim is_no_higher(row, old row)

  rest = handover.onward[column] else return
  budget.count(hop_steps * handover.finishes.size)
  for spot, finish in handover.finishes {
    if finish is some(cost) { _ = row[spot].add(cost.plus(rest), handover.tally) }
  }
}

// Lowers the estimates of the spots that can take the next given node.
fn Arcs.take_next(
  self,
  edit row: List<Ways>,
  next_kind: Rank?,
  later: [Ways],
  edit budget: Budget,
) {
  claim is_no_higher(row, old row)
  claim if next_kind is some(kind) {
    every arc in @of_kind(kind) { arc.is_taken(row, later) }
  }

  arcs = @by_kind.get(next_kind else return) else return
  budget.count(hop_steps * arcs.size)
  for at, arc in arcs {
    invariant is_no_higher(row, old row) and every done in arcs[..at] { done.is_taken(row, later) }

    arc.take_from(edit row[arc.from], later[arc.to], edit budget)
  }
}

inline fn Arc.take_from(self, edit here: Ways, rest: Ways, edit budget: Budget) {
  claim here.includes(old here) and @leads(here, rest)

  if rest.plain is some(cost) { @add_way(edit here, cost, none) }
  for way in rest.tallied {
    budget.count(tally_steps * (1 + here.tallied.size))
    @add_way(edit here, way.cost, way.tally)
  }
}

// Adds the way that takes this arc and then goes on at this cost, unless that's over the cap.
inline fn Arc.add_way(self, edit here: Ways, cost: Cost, tally: Tally?) {
  claim here.includes(old here) and @has_way(here, cost, tally)

  cap = @cap else {
    _ = here.add(cost, tally)
    return
  }

  more = one_more(tally, cap)
  if more.count <= cap.most { _ = here.add(cost, more) }
}

fn Arcs.add_fillers(
  self,
  edit hops: List<Hop>,
  request: Request,
  column: Size,
  edit budget: Budget,
) {
  proved require request.has_plain_fillers()
  claim every hop in old hops { hops.has(hop) }
  claim every arc in @for_fillers {
    if request.may_fill(column, arc.kind) { has_hop(hops, arc.from, 0, arc.to, none) }
  }

  budget.count(hop_steps * @for_fillers.size)
  for arc in @for_fillers {
    cost = request.filler_cost(column, arc.kind) else continue
    hops.push(Hop { from: arc.from, cost, to: arc.to })
  }
}

// Lowers the estimates until no hop leads to a cheaper way.
fn settle(
  edit row: List<Ways>,
  fillers: [Hop],
  openings: [Hop],
  closings: [Hop],
  edit budget: Budget,
) fails OverBudget {
  claim succeeds or budget.is_limited()
  claim is_no_higher(row, old row)
  claim if succeeds {
    are_settled(fillers, row) and are_settled(openings, row) and are_settled(closings, row)
  }

  loop {
    budget.spend(hop_steps * (fillers.size + openings.size + closings.size))
    by_closing = lower_by(edit row, closings, edit budget)
    by_opening = lower_by(edit row, openings, edit budget)
    by_filling = lower_by(edit row, fillers, edit budget)
    if not (by_closing or by_opening or by_filling) { return }
  }
}

// Tries each hop once, and returns whether any found a new way.
fn lower_by(edit row: List<Ways>, hops: [Hop], edit budget: Budget) -> Bool {
  claim is_no_higher(row, old row)
  claim result or (identical(row, old row) and are_settled(hops, row))

  // Most hops lead to a later spot, so going backward settles them in a few passes.
  var has_changed = false
  for at, hop in reverse hops {
    // Until something changes, each hop that's been tried is settled.
    invariant has_changed or (identical(row, old row) and are_settled(hops[at..], row))

    if hop.lower(edit row, edit budget) { has_changed = true }
  }

  has_changed
}

// Adds the ways that start with this hop, and returns whether any was new.
inline fn Hop.lower(self, edit row: List<Ways>, edit budget: Budget) -> Bool {
  claim is_no_higher(row, old row)
  claim result or (identical(row, old row) and @is_settled(row))

  var has_changed = row[@to].plain is some(rest) and row[@from].add(@cost.plus(rest), none)
  if row[@to].tallied.is_empty() { return has_changed }
  ways = copy row[@to].tallied
  for at, way in ways {
    invariant has_changed
      or (identical(row, old row) and every done in ways[..at] { @has_way(row[@from], done) })

    budget.count(tally_steps * (1 + row[@from].tallied.size))
    if row[@from].add(@cost.plus(way.cost), way.tally.past(@passes)) { has_changed = true }
  }

  has_changed
}

// A column's estimates, which are the lowest of each spot's ways. The states of a long count mostly
// have the same one, so neighbors share a slot where they can.
type Row {
  costs: List<Cost?> = [],
  slots: List<Size> = [],
  ways: ProofOnly<List<Ways>> = proof_only([]),
}
  claim @slots.size == @ways.size and every spot, slot in @slots {
    slot < @costs.size and @ways[spot].are_at_least(@costs[slot])
  }

fn Row.of(ways: [Ways], edit budget: Budget) -> Row {
  claim identical(result.ways, ways)

  var costs = List<Cost?>(), slots = List<Size>.filled(ways.size, 0)
  costs.reserve(ways.size)
  for spot, all in ways {
    lowest = all.lowest()
    if costs.is_empty() or costs[costs.size - 1] != lowest { costs.push(lowest) }
    slots[spot] = costs.size - 1
  }

  budget.count(spot_steps * slots.size + cost_steps * costs.size)
  Row { costs: copy costs[..], slots, ways: proof_only(ways) }
}

pub type Estimates { layout: Layout, rows: List<Row> }

internal fn Estimates.of<K: Key + Copy + Owned>(
  schema: Schema<K>,
  request: Request,
  edit budget: Budget,
) -> Estimates fails OverBudget {
  proved require request.suits(schema)
  claim if succeeds { result.are_for(schema, request) } else { budget.is_limited() }

  layout = Layout.of(schema, request)
  budget.spend(move_steps * layout.move_count())
  parent = schema.outline(request.parent)
  var endings = List<Int>()
  for state in 0..parent.size() {
    invariant every done in 0..state {
      if parent.rule(done).matches([]) and not request.is_shared() { endings.has(done) }
    }

    if parent.may_end(state) and not request.is_shared() { endings.push(state) }
  }

  last = request.kinds.size
  var rows = List<Row>.filled(last + 1, Row {})
  var later = layout.solve(request, last, [], endings, edit budget)
  rows[last] = Row.of(later, edit budget)
  for column in reverse 0..last {
    // Each row that's done was solved from the one after it.
    invariant identical(later, rows[column].ways) and every done in column..last + 1 {
      layout.is_solved(
        request,
        done,
        rows[done].ways,
        if done < last { rows[done + 1].ways } else { [] },
      )
    }

    later = layout.solve(request, column, later, [], edit budget)
    rows[column] = Row.of(later, edit budget)
  }

  Estimates { layout, rows }
}

// Returns a lower bound on the rest of a plan's cost, or none if it can't be finished. The state is
// one of the wrapper's outline, or of the parent's if there's no wrapper. `is_low_enough` proves
// that it's a bound on the wrappers.
pub fn Estimates.at(self, column: Size, wrapper: Rank?, state: Size) -> Cost? {
  claim result?.wrapper_ends == @wrapper_ends_at(column, wrapper, state)

  first = if wrapper is some(kind) { @layout.wrappers[kind] } else { 0 }
  @rows[column].costs[@rows[column].slots[first + state]]
}

pub Estimates is Guide {
  fn fewest_wrapper_ends(self) -> Size { @at(0, none, 0)?.wrapper_ends else 0 }
}
