// What it means for a tree to be valid. The claims are stated in these terms, and none of this is
// built.

part of schemas

// The rule only names these kinds, its counts are in range, and its choices have options.
pub spec fn is_well_formed<K: Key + Copy + Owned>(rule: Rule<K>, kinds: [K]) -> Bool {
  match rule {
    :no_children => true
    :child(kind) => kinds.has(kind)
    :pair(first, second) =>
      is_well_formed(first.value, kinds) and is_well_formed(second.value, kinds)
    :alternatives(options) => options.size > 0
      and every option in options.value { is_well_formed(option, kinds) }
    :counted(body, least, most) =>
      rules.is_count_range(least, most) and is_well_formed(body.value, kinds)
  }
}

// Every node is of a kind that's defined, and its children follow that kind's rule.
pub spec fn Schema.is_valid<K: Key + Copy + Owned, C: Owned>(self, tree: Node<K, C>) -> Bool {
  @permits(tree.kind, kinds_of(tree.children)) and every child in tree.children { @is_valid(child) }
}

// The tree is valid, except that the node at this path only has to be of a kind that's defined.
pub spec fn Schema.is_valid_except<K: Key + Copy + Owned, C: Owned>(
  self,
  tree: Node<K, C>,
  path: [Int],
) -> Bool {
  decreases path.size

  if path.size == 0 {
    return @definitions.has(tree.kind) and every child in tree.children { @is_valid(child) }
  }

  @permits(tree.kind, kinds_of(tree.children)) and every at, child in tree.children {
    if at == path[0] { @is_valid_except(child, path[1..]) } else { @is_valid(child) }
  }
}

// Whether a node of the parent's kind may have children of these kinds.
pub spec fn Schema.permits(self, parent: K, kinds: [K]) -> Bool {
  @definitions.get(parent) is some(definition) and definition.children.matches(kinds)
}

// Whether a node of this kind may be made up.
pub spec fn Schema.may_invent(self, kind: K) -> Bool {
  @definitions.get(kind) is some(definition) and not definition.needs_content
}

// The node is valid, and all of it could have been made up.
pub spec fn Schema.is_filler<K: Key + Copy + Owned, C: Owned>(self, node: Node<K, C>) -> Bool {
  @may_invent(node.kind)
    and node.content is none
    and @permits(node.kind, kinds_of(node.children))
    and every child in node.children { @is_filler(child) }
}

// Whether `filler` makes a node of this kind. `no_filler_is_missed` says when it has to.
pub spec fn Schema.has_filler(self, kind: K) -> Bool { @filler_weights.has(kind) }

pub spec fn node_count<K: Key + Copy + Owned, C: Owned>(node: Node<K, C>) -> Int {
  claim result >= 1

  1 + node.children.sum(child => node_count(child))
}

pub spec fn kinds_of<K: Key + Copy + Owned, C: Owned>(nodes: [Node<K, C>]) -> [K] {
  nodes.map(node => node.kind)
}

// Lists the kind and the content of each node that's the user's own, in document order. Those are
// the nodes that have content, and those whose kind needs it.
pub spec fn Schema.users_nodes<K: Key + Copy + Owned, C: Owned>(
  self,
  nodes: [Node<K, C>],
) -> [(K, C?)] {
  nodes.flat_map(node => @users_nodes_in(node))
}

pub spec fn Schema.users_nodes_in<K: Key + Copy + Owned, C: Owned>(
  self,
  node: Node<K, C>,
) -> [(K, C?)] {
  @if_users(node) + node.children.flat_map(child => @users_nodes_in(child))
}

pub spec fn Schema.if_users<K: Key + Copy + Owned, C: Owned>(self, node: Node<K, C>) -> [(K, C?)] {
  is_users = node.content is not none
    or (@definitions.get(node.kind) is some(definition) and definition.needs_content)
  if is_users { [(node.kind, node.content)] } else { [] }
}

// The user's nodes in a tree, with some more at a position.
pub spec fn Schema.users_nodes_with<K: Key + Copy + Owned, C: Owned>(
  self,
  tree: Node<K, C>,
  position: [Int],
  pasted: [Node<K, C>],
) -> [(K, C?)] {
  decreases position.size

  if position.size == 0 or not 0 <= position[0] <= tree.children.size { return [] }
  index = position[0]
  before = @if_users(tree) + @users_nodes(tree.children[..index])
  if position.size == 1 {
    return before + @users_nodes(pasted) + @users_nodes(tree.children[index..])
  }

  if index == tree.children.size { return [] }
  before
    + @users_nodes_with(tree.children[index], position[1..], pasted)
    + @users_nodes(tree.children[index + 1..])
}
