// One of each count that a cost has, from the weightiest down.
fn units() -> List<Cost> {
  end = Cost.of_wrapper_end(0, in_parent: true)
  left = Cost.of_leaving(is_split: false)
  [
    end,
    Cost.of_leaving(is_split: true).minus(left),
    Cost.of_fillers(1),
    left,
    Cost.of_wrapper_end(0, in_parent: false).minus(end),
    Cost.of_shunning(),
    Cost.of_distance(1),
    Cost.of_fillers(0, ranks: 1),
  ]
}

test "each count outweighs a million of the next" {
  at = each(1..units().size)
  expect units()[at - 1] > units()[at].times(1_000_000)
}

test "counts that share a field are read back apart" (counts: [u16; 8]) {
  var cost = no_cost
  for at, unit in units() { cost = cost.plus(unit.times(counts[at])) }
  expect cost.wrapper_ends == counts[0] and cost.filler_nodes() == counts[2]
  expect cost.nodes_left() == counts[3] and cost.nested_ends() == counts[4]
  expect cost.shunned_wrappers() == counts[5] and cost.distance() == counts[6]
  expect cost.ranks == counts[7]
}
