// The user's trees. A path lists the index of each child on the way down from the root, so [2, 0]
// is the first child of the root's third child.

part lemmas/path_lemmas, terms/paths

import ./unreachable { unreachable }

// `content` is whatever the user keeps in a node, such as its text or its attributes. This package
// never looks inside it.
pub data Node<K: Key + Copy + Owned, C: Owned> {
  kind: K,
  content: C? = none,
  children: List<Node<K, C>> = [],
}

// Returns the node at this path, if there is one.
pub fn Node.at(self, path: [Int]) -> read Node<K, C>? {
  claim identical(result, @find(path))

  var node: read Node<K, C> = self
  for depth, index in path {
    invariant identical(node.find(path[depth..]), @find(path))

    node = try node.children.get(index)
  }

  node
}

// Returns the node at a path, and leaves those above it in `ancestors`, each without the next.
// Recursion would overflow the stack in a very deep tree.
internal fn take_apart<K: Key + Copy + Owned, C: Owned>(
  take tree: Node<K, C>,
  path: [Int],
  edit ancestors: List<Node<K, C>>,
) -> Node<K, C> {
  proved require tree.find(path) is not none and ancestors.size == 0
  claim identical((old tree).find(path), result) and are_taken_from(ancestors, old tree, path)

  var node = take tree
  for depth, index in path {
    // Putting each child back would give the original tree.
    invariant are_taken_from(ancestors, old tree, path[..depth])

    proof find_next(old tree, path, depth)
    child = node.children.remove(index)
    ancestors.push(replace(edit node, child))
  }

  node
}

// Undoes `take_apart`, with this node in place of the one that it returned.
internal fn put_together<K: Key + Copy + Owned, C: Owned>(
  take inner: Node<K, C>,
  path: [Int],
  take ancestors: List<Node<K, C>>,
  earlier: ProofOnly<Node<K, C>>,
) -> Node<K, C> {
  proved require are_taken_from(ancestors, earlier, path) and earlier.find(path) is not none
  claim is_replaced(result, earlier, path, old inner)

  var node = take inner, waiting = take ancestors
  for depth, index in reverse path {
    invariant are_taken_from(waiting, earlier, path[..depth])
    invariant earlier.find(path[..depth]) is some(original)
      and is_replaced(node, original, path[depth..], old inner)

    proof find_next(earlier, path, depth)
    child = replace(edit node, waiting.pop() else unreachable())
    node.children.insert(index, child)
  }

  node
}
