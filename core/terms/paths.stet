// What a path and a position mean in a tree. The claims are stated in these terms, and none of
// this is built.

part of trees

pub spec fn Node.find(self, path: [Int]) -> Node<K, C>? {
  if path.size == 0 { return self }
  if 0 <= path[0] < @children.size { @children[path[0]].find(path[1..]) } else { none }
}

pub spec fn Node.has_position(self, position: [Int]) -> Bool {
  position.size > 0
    and @find(position[..position.size - 1]) is some(parent)
    and 0 <= position[position.size - 1] <= parent.children.size
}

// The new tree is the earlier one, with this node in place of the one at a path.
pub spec fn is_replaced<K: Key + Copy + Owned, C: Owned>(
  tree: Node<K, C>,
  earlier: Node<K, C>,
  path: [Int],
  node: Node<K, C>,
) -> Bool {
  decreases path.size

  if path.size == 0 { return identical(tree, node) }
  index = path[0]
  0 <= index < earlier.children.size
    and tree.kind == earlier.kind
    and identical(tree.content, earlier.content)
    and tree.children.size == earlier.children.size
    and (every at, child in tree.children { at == index or identical(child, earlier.children[at]) })
    and is_replaced(tree.children[index], earlier.children[index], path[1..], node)
}
