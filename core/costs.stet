// What a way of fitting a paste costs. Costs are compared a field at a time, in this order, so the
// last three only break ties, except as `of_leaving` says.

import ./schemas { Rank }

pub data Cost {
  // A wrapper is paid for once where it opens and again where it closes, here and in `nested` and
  // `ranks`. An estimate forgets which wrappers are open, and could avoid either charge alone.
  // nesting.stet has the exceptions.
  wrappers: Size = 0,
  // The nodes in the fillers, at every depth.
  fillers: Int = 0,
  // The wrappers that are inside other wrappers.
  nested: Int = 0,
  // How many of the parent's own children lie between the paste and each filler, added up. For a
  // route, it's how many hosts each pasted node passes by.
  distance: Int = 0,
  // The ranks of the invented nodes' kinds, added up.
  ranks: Int = 0,
}

Cost is Ordered

// What it costs to open a wrapper, or to close it.
pub fn Cost.of_wrapper_end(kind: Rank, in_parent: Bool) -> Cost {
  Cost { wrappers: 1, nested: if in_parent { 0 } else { 1 }, ranks: kind }
}

// No memory could hold this many fillers or wrappers.
const outweighing = 1 << 40

// What it costs a paste at a caret to leave a node. A split outweighs any fillers, and a node
// that's left outweighs any ties. They'd have fields of their own if that didn't slow every search
// by a tenth.
pub fn Cost.of_leaving(is_split: Bool) -> Cost {
  Cost { fillers: if is_split { outweighing } else { 0 }, nested: outweighing }
}

// What it costs a route to put a wrapper where it would rather not go. That outweighs how late the
// pasted nodes are.
pub fn Cost.of_shunning() -> Cost { Cost { distance: outweighing } }

// What's added to a step that a best plan never needs, so that a search tries all else that has as
// few wrappers first.
pub fn Cost.of_last_resort() -> Cost { Cost { fillers: outweighing } }

pub fn Cost.nodes_left(self) -> Size { @nested / outweighing }
pub fn Cost.filler_nodes(self) -> Int { @fillers % outweighing }
pub fn Cost.shunned_wrappers(self) -> Int { @distance / outweighing }
pub fn Cost.has_split(self) -> Bool { @fillers >= outweighing }

pub fn Cost.without_ties(self) -> Cost {
  Cost { wrappers: @wrappers, fillers: @fillers, nested: @nodes_left() * outweighing }
}

pub fn Cost.plus(self, other: Cost) -> Cost {
  Cost {
    wrappers: @wrappers + other.wrappers,
    fillers: @fillers + other.fillers,
    nested: @nested + other.nested,
    distance: @distance + other.distance,
    ranks: @ranks + other.ranks,
  }
}

pub fn Cost.times(self, count: Size) -> Cost {
  Cost {
    wrappers: @wrappers * count,
    fillers: @fillers * count,
    nested: @nested * count,
    distance: @distance * count,
    ranks: @ranks * count,
  }
}

pub fn Cost.minus(self, other: Cost) -> Cost {
  Cost {
    wrappers: @wrappers - other.wrappers,
    fillers: @fillers - other.fillers,
    nested: @nested - other.nested,
    distance: @distance - other.distance,
    ranks: @ranks - other.ranks,
  }
}
