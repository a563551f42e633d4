// What a way of fitting a paste costs. Costs are compared a field at a time, in this order, so the
// last three only break ties. Only a paste at a caret has splits, or leaves a node.

import ./schemas { Rank }

pub data Cost {
  // A wrapper is paid for once where it opens and again where it closes, here and in `nested` and
  // `ranks`. An estimate forgets which wrappers are open, and could avoid either charge alone.
  wrappers: Size = 0,
  splits: Int = 0,
  // The nodes in the fillers, at every depth.
  fillers: Int = 0,
  nodes_left: Int = 0,
  // The wrappers that are inside other wrappers.
  nested: Int = 0,
  // How many of the parent's own children lie between the paste and each filler, added up. For a
  // route, it's how many hosts each pasted node passes by.
  distance: Int = 0,
  // The ranks of the invented nodes' kinds, added up.
  ranks: Int = 0,
}

Cost is Ordered

// What it costs to open a wrapper, or to close it.
pub fn Cost.of_wrapper_end(kind: Rank, in_parent: Bool) -> Cost {
  Cost { wrappers: 1, nested: if in_parent { 0 } else { 1 }, ranks: kind }
}

pub fn Cost.without_ties(self) -> Cost { Cost { ..self, nested: 0, distance: 0, ranks: 0 } }

pub fn Cost.plus(self, other: Cost) -> Cost {
  Cost {
    wrappers: @wrappers + other.wrappers,
    splits: @splits + other.splits,
    fillers: @fillers + other.fillers,
    nodes_left: @nodes_left + other.nodes_left,
    nested: @nested + other.nested,
    distance: @distance + other.distance,
    ranks: @ranks + other.ranks,
  }
}

pub fn Cost.times(self, count: Size) -> Cost {
  Cost {
    wrappers: @wrappers * count,
    splits: @splits * count,
    fillers: @fillers * count,
    nodes_left: @nodes_left * count,
    nested: @nested * count,
    distance: @distance * count,
    ranks: @ranks * count,
  }
}

pub fn Cost.minus(self, other: Cost) -> Cost {
  Cost {
    wrappers: @wrappers - other.wrappers,
    splits: @splits - other.splits,
    fillers: @fillers - other.fillers,
    nodes_left: @nodes_left - other.nodes_left,
    nested: @nested - other.nested,
    distance: @distance - other.distance,
    ranks: @ranks - other.ranks,
  }
}
