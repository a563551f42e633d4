// What a way of fitting a paste costs. Costs are compared by these counts, in this order:
//
// 1. `wrapper_ends`. A wrapper is paid for once where it opens and again where it closes, here and
//    in counts 5 and 8. An estimate forgets which wrappers are open, and could avoid either charge
//    alone. nesting.stet says when both are paid at one end.
// 2. Splits, and steps that are a last resort, which weigh the same and can't be told apart.
// 3. `filler_nodes`, at every depth.
// 4. `nodes_left` by a paste at a caret.
// 5. `nested_ends`, which are those of the wrappers that are inside other wrappers.
// 6. `shunned_wrappers`, which a route put where they would rather not go.
// 7. `distance`. That's how many of the parent's own children lie between the paste and each
//    filler, added up. For a route, it's how many hosts each pasted node passes by.
// 8. `ranks` of the invented nodes' kinds, added up.
//
// The last four only break ties. A field for each count slows every search by a tenth, so counts 2
// to 7 are packed in pairs, as `high * high_unit + low`. Adding or comparing two such fields adds
// or compares both of their counts. They're private, so no other file has to know this.

import ./schemas { Rank }

pub type Cost {
  pub readonly wrapper_ends: Size = 0,
  splits_and_fillers: Int = 0,
  left_and_nested: Int = 0,
  shunned_and_distance: Int = 0,
  pub readonly ranks: Int = 0,
}

pub Cost is Ordered

// No memory could hold this many fillers or wrappers, so a low count never reaches it.
const high_unit = 1 << 40

pub const ends_per_wrapper = 2

pub const no_cost = Cost {}

// What it costs to open a wrapper, or to close it.
pub fn Cost.of_wrapper_end(kind: Rank, in_parent: Bool) -> Cost {
  Cost { wrapper_ends: 1, left_and_nested: if in_parent { 0 } else { 1 }, ranks: kind }
}

pub fn Cost.of_fillers(nodes: Int, ranks: Int = 0) -> Cost {
  Cost { splits_and_fillers: nodes, ranks }
}

pub fn Cost.of_distance(distance: Int) -> Cost { Cost { shunned_and_distance: distance } }

// What it costs a paste at a caret to leave a node.
pub fn Cost.of_leaving(is_split: Bool) -> Cost {
  Cost { splits_and_fillers: if is_split { high_unit } else { 0 }, left_and_nested: high_unit }
}

// What it costs a route to put a wrapper where it would rather not go.
pub fn Cost.of_shunning() -> Cost { Cost { shunned_and_distance: high_unit } }

// What's added to a step that a best plan never needs, so that a search tries all else that has as
// few wrappers first.
pub fn Cost.of_last_resort() -> Cost { Cost { splits_and_fillers: high_unit } }

// This only counts whole wrappers, so it's for a cost at which none is still open.
pub fn Cost.wrappers(self) -> Size { @wrapper_ends / ends_per_wrapper }

pub fn Cost.filler_nodes(self) -> Int { @splits_and_fillers % high_unit }
pub fn Cost.nodes_left(self) -> Size { @left_and_nested / high_unit }
pub fn Cost.nested_ends(self) -> Int { @left_and_nested % high_unit }
pub fn Cost.shunned_wrappers(self) -> Int { @shunned_and_distance / high_unit }
pub fn Cost.distance(self) -> Int { @shunned_and_distance % high_unit }

pub fn Cost.without_ties(self) -> Cost {
  Cost {
    wrapper_ends: @wrapper_ends,
    splits_and_fillers: @splits_and_fillers,
    left_and_nested: @nodes_left() * high_unit,
  }
}

pub fn Cost.plus(self, other: Cost) -> Cost {
  Cost {
    wrapper_ends: @wrapper_ends + other.wrapper_ends,
    splits_and_fillers: @splits_and_fillers + other.splits_and_fillers,
    left_and_nested: @left_and_nested + other.left_and_nested,
    shunned_and_distance: @shunned_and_distance + other.shunned_and_distance,
    ranks: @ranks + other.ranks,
  }
}

pub fn Cost.times(self, count: Size) -> Cost {
  Cost {
    wrapper_ends: @wrapper_ends * count,
    splits_and_fillers: @splits_and_fillers * count,
    left_and_nested: @left_and_nested * count,
    shunned_and_distance: @shunned_and_distance * count,
    ranks: @ranks * count,
  }
}

pub fn Cost.minus(self, other: Cost) -> Cost {
  Cost {
    wrapper_ends: @wrapper_ends - other.wrapper_ends,
    splits_and_fillers: @splits_and_fillers - other.splits_and_fillers,
    left_and_nested: @left_and_nested - other.left_and_nested,
    shunned_and_distance: @shunned_and_distance - other.shunned_and_distance,
    ranks: @ranks - other.ranks,
  }
}
