// The user's trees. A path lists the index of each child on the way down from the root, so [2, 0]
// is the first child of the root's third child.

// `content` is whatever the user keeps in a node, such as its text or its attributes. This package
// never looks inside it.
pub data Node<K: Key + Copy + Owned, C: Owned> {
  kind: K,
  content: C? = none,
  children: List<Node<K, C>> = [],
}

// Returns the node at this path, if there is one.
pub fn Node.at(self, path: [Int]) -> read Node<K, C>? {
  claim identical(result, @find(path))

  var node: read Node<K, C> = self
  for depth, index in path {
    invariant identical(node.find(path[depth..]), @find(path))

    node = try node.children.get(index)
  }

  node
}

// The claims use these.

pub spec fn Node.find(self, path: [Int]) -> Node<K, C>? {
  if path.size == 0 { return self }
  if 0 <= path[0] < @children.size { @children[path[0]].find(path[1..]) } else { none }
}

pub spec fn Node.has_position(self, position: [Int]) -> Bool {
  position.size > 0
    and @find(position[..position.size - 1]) is some(parent)
    and 0 <= position[position.size - 1] <= parent.children.size
}
