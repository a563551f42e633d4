// What a search is asked to fit, and what it may do at each point.
//
// The given nodes are the children before the position, the pasted nodes, and the children after
// it. Each gap between them, or at either end, is a column.

import ./costs { Cost }
import ./schemas { Rank }

pub data Request {
  parent: Rank,
  // The given nodes' kinds, with none for a kind that isn't defined.
  kinds: List<Rank?>,
  paste_start: Size,
  paste_end: Size,
  // For each kind, what it costs as a filler, or none if it can't be one.
  filler_costs: List<Cost?>,
  may_wrap: Bool = false,
  // A probe only asks whether these nodes could be the start of a paste that fits. So a node of any
  // kind may follow them, and any plan will do.
  is_probe: Bool = false,
}

// Whether the node after this column is a pasted one.
pub fn Request.is_pasted(self, column: Int) -> Bool { @paste_start <= column < @paste_end }

pub fn Request.may_open(self, column: Size) -> Bool { @may_wrap and @is_pasted(column) }
pub fn Request.may_close(self, column: Size) -> Bool { @may_wrap and @is_pasted(column - 1) }

// Returns the kind of the node after this column, if it can be taken as a child. A wrapper never
// takes in the parent's own children.
pub fn Request.next_kind(self, column: Size, in_parent: Bool) -> Rank? {
  if column < @kinds.size and (in_parent or @is_pasted(column)) { @kinds[column] } else { none }
}

pub fn Request.filler_cost(self, column: Size, kind: Rank) -> Cost? {
  if @is_probe and column == @paste_end { return Cost { fillers: 1 } }
  distance = max(0, max(@paste_start - column, column - @paste_end))
  Cost { ..(try @filler_costs[kind]), distance }
}
