// What a search is asked to fit, and what it may do at each point.
//
// The given nodes are the children before the position, the pasted nodes, and the children after
// it. Each gap between them, or at either end, is a column.

part lemmas/request_lemmas

import ./costs { Cost, ends_per_wrapper, no_cost }
import ./nesting { EndCount }
import ./restarts { Pass }
import ./schemas { Rank, Schema }
import ./terms/parts { Part, kinds_in, spans, wrapper_count }
import ./ways { Cap, Tally }

pub data Request {
  parent: Rank,
  // The given nodes' kinds, with none for a kind that isn't defined.
  kinds: List<Rank?>,
  paste_start: Size,
  paste_end: Size,
  // For each kind, what it costs as a filler, or none if it can't be one.
  filler_costs: List<Cost?>,
  may_wrap: Bool = false,
  // A probe only asks whether these nodes could be the start of a paste that fits. So a node of any
  // kind may follow them, and any plan will do.
  is_probe: Bool = false,
  // No plan costs less, so the first that's found at this cost is the best.
  floor: Cost = no_cost,
  // The limits that the estimates should keep count of, by their wrapper and kind.
  caps: Map<(Rank?, Rank), Size> = Map(),
  pass: Pass = :first,
  // The kinds of wrapper that would rather go in another node that shares the paste.
  shunned: Set<Rank> = Set(),
  // If there are any, the parent shares the paste with other nodes, and may take any stretch of it.
  // Its own children aren't among the given nodes.
  handovers: List<Handover> = [],
}

// A way for a parent to stop taking pasted nodes, and leave the rest to other nodes.
pub data Handover {
  // For each state of the parent's outline, the least that it costs to finish its children.
  finishes: List<Cost?>,
  // For each column, the least that the rest of the paste costs if it's handed over there.
  onward: List<Cost?>,
  // The children after the stretch that count against one of the parent's caps.
  tally: Tally? = none,
}

pub fn Request.is_shared(self) -> Bool { not @handovers.is_empty() }

// Whether the node after this column is a pasted one.
pub fn Request.is_pasted(self, column: Int) -> Bool { @paste_start <= column < @paste_end }

pub fn Request.may_open(self, column: Size) -> Bool { @may_wrap and @is_pasted(column) }
pub fn Request.may_close(self, column: Size) -> Bool { @may_wrap and @is_pasted(column - 1) }

// Returns the kind of the node after this column, if it can be taken as a child. A wrapper never
// takes in the parent's own children.
pub fn Request.next_kind(self, column: Size, in_parent: Bool) -> Rank? {
  if column < @kinds.size and (in_parent or @is_pasted(column)) { @kinds[column] } else { none }
}

pub fn Request.filler_cost(self, column: Size, kind: Rank) -> Cost? {
  if @is_probe and column == @paste_end { return Cost.of_fillers(1) }
  distance = max(0, max(@paste_start - column, column - @paste_end))
  (try @filler_costs[kind]).plus(Cost.of_distance(distance))
}

// Without a nesting, a wrapper is paid for half where it opens and half where it closes.
pub fn Request.ends_at_opening(self, kind: Rank) -> EndCount {
  @pass.nesting(kind)?.ends_at_opening else 1
}

// What it costs to open a wrapper of this kind, in another or else in the parent.
pub fn Request.opening_cost(self, around: Rank?, kind: Rank) -> Cost {
  claim result.wrapper_ends == @ends_at_opening(kind)

  cost = Cost.of_wrapper_end(kind, in_parent: around is none).times(@ends_at_opening(kind))
  if around is none and @shunned.has(kind) { return cost.plus(Cost.of_shunning()) }
  is_needless = around == kind and (@pass.nesting(kind)?.is_needless else false)
  if is_needless { cost.plus(Cost.of_last_resort()) } else { cost }
}

pub fn Request.closing_cost(self, around: Rank?, kind: Rank) -> Cost {
  claim result.wrapper_ends == ends_per_wrapper - @ends_at_opening(kind)

  Cost.of_wrapper_end(kind, in_parent: around is none)
    .times(ends_per_wrapper - @ends_at_opening(kind))
}

pub fn Request.cap(self, wrapper: Rank?, kind: Rank) -> Cap? {
  Cap { wrapper, kind, most: try @caps.get((wrapper, kind)) }
}
