// What's left to check, part of the way through a tree.

part of schemas

spec fn Schema.is_valid_but_for<K: Key + Copy + Owned, C: Owned>(
  self,
  node: Node<K, C>,
  excused: [Int]?,
) -> Bool {
  if excused is some(path) { @is_valid_except(node, path) } else { @is_valid(node) }
}

spec fn Schema.is_valid_child<K: Key + Copy + Owned, C: Owned>(
  self,
  node: Node<K, C>,
  at: Int,
  excused: [Int]?,
) -> Bool {
  if not 0 <= at < node.children.size { return false }
  if excused is some(path) and path.size > 0 and path[0] == at {
    return @is_valid_except(node.children[at], path[1..])
  }

  @is_valid(node.children[at])
}

spec fn Schema.are_valid<K: Key + Copy + Owned, C: Owned>(self, visits: [Visit<K, C>]) -> Bool {
  every visit in visits { @is_valid_but_for(visit.node, visit.excused) }
}
