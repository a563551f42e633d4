// The user's trees. A path lists the index of each child on the way down from the root, so [2, 0]
// is the first child of the root's third child.

part terms/paths

// `content` is whatever the user keeps in a node, such as its text or its attributes. This package
// never looks inside it.
pub data Node<K: Key + Copy + Owned, C: Owned> {
  kind: K,
  content: C? = none,
  children: List<Node<K, C>> = [],
}

// Returns the node at this path, if there is one.
pub fn Node.at(self, path: [Int]) -> read Node<K, C>? {
  claim identical(result, @find(path))

  var node: read Node<K, C> = self
  for depth, index in path {
    invariant identical(node.find(path[depth..]), @find(path))

    node = try node.children.get(index)
  }

  node
}
