// The steps that the claims about following a path, and replacing the node there, need.

part of trees

// Each ancestor is the tree's node at that depth of the path, less its child that's the next one.
internal spec fn are_taken_from<K: Key + Copy + Owned, C: Owned>(
  ancestors: [Node<K, C>],
  tree: Node<K, C>,
  path: [Int],
) -> Bool {
  ancestors.size == path.size and every depth, ancestor in ancestors {
    index = path[depth]
    tree.find(path[..depth]) is some(original)
      and 0 <= index < original.children.size
      and ancestor.kind == original.kind
      and identical(ancestor.content, original.content)
      and identical(ancestor.children, original.children[..index] + original.children[index + 1..])
  }
}

internal proof fn find_next<K: Key + Copy + Owned, C: Owned>(
  tree: Node<K, C>,
  path: [Int],
  depth: Int,
) {
  require 0 <= depth < path.size
  claim if tree.find(path[..depth]) is some(node) {
    identical(tree.find(path[..depth + 1]), node.children.get(path[depth]))
  } else {
    tree.find(path[..depth + 1]) is none
  }

  decreases depth

  if depth > 0 and 0 <= path[0] < tree.children.size {
    find_next(tree.children[path[0]], path[1..], depth - 1)
  }
}

internal proof fn replaced_is_found<K: Key + Copy + Owned, C: Owned>(
  tree: Node<K, C>,
  earlier: Node<K, C>,
  path: [Int],
  node: Node<K, C>,
) {
  require is_replaced(tree, earlier, path, node)
  claim identical(tree.find(path), node)
  decreases path.size

  if path.size > 0 {
    replaced_is_found(tree.children[path[0]], earlier.children[path[0]], path[1..], node)
  }
}
