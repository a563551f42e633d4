// What it means for a tree to be valid. The claims are stated in these terms, and none of this is
// built.

part of schemas

// Every node is of a kind that's defined, and its children follow that kind's rule.
pub spec fn Schema.is_valid<K: Key + Copy + Owned, C: Owned>(self, tree: Node<K, C>) -> Bool {
  @permits(tree.kind, kinds_of(tree.children)) and every child in tree.children { @is_valid(child) }
}

// Whether a node of the parent's kind may have children of these kinds.
pub spec fn Schema.permits(self, parent: K, kinds: [K]) -> Bool {
  @definitions.get(parent) is some(definition) and definition.children.matches(kinds)
}

pub spec fn kinds_of<K: Key + Copy + Owned, C: Owned>(nodes: [Node<K, C>]) -> [K] {
  nodes.map(node => node.kind)
}
