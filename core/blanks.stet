// Lets a blank node give way to a paste at a caret that's inside it. That's done to the finished
// paste, so the mark has no part in choosing the way, in a refusal or in the work that's counted.

part of schemas

// A node that gave way to a paste.
pub data Removal<K: Key + Copy + Owned, C: Owned> {
  node: Node<K, C>,
  // Where it was in the old tree.
  old_path: List<Int>,
  // Where to put it in the new tree, to get the one that its kind would give without the mark. That
  // differs from its old path if a filler was added before it, or before one of its ancestors.
  position: List<Int>,
}

// Whether a gap is in a childless node of a kind that gives way.
fn Schema.is_in_blank(self, gap: Gap<K>) -> Bool {
  gap.before.is_empty()
    and gap.after.is_empty()
    and @definition(gap.parent) is some(definition)
    and definition.gives_way
}

// Returns the new path of a blank that the caret was in. A blank that's left stays before the
// caret, so it's in the first piece of each other node that's left.
fn CaretPlan.path_of_blank(self, position: [Int]) -> List<Int> {
  var path = copy position[..position.size - 1 - @left.size]
  var around: read Placement<K> = @top
  for pieces in reverse @left {
    path.push(around.index_before())
    around = pieces.first else panic("a blank and the nodes around it have first pieces")
  }

  path
}

// Whether the node at this path is still childless, and its parent's rule can do without it.
fn Schema.can_spare<K: Key + Copy + Owned, C: Owned>(self, tree: Node<K, C>, path: [Int]) -> Bool {
  index = path.last() else return false
  parent = tree.at(path[..path.size - 1]) else panic("a blank's path leads to it")
  if not parent.children[index].children.is_empty() { return false }
  var kinds = parent.children.map(child => child.kind)
  _ = kinds.remove(index)
  @definition(parent.kind) is some(definition) and definition.children.allows(kinds)
}

// Takes out the blank at this path. No split's path changes, since a half is never beside a blank.
fn CaretInsertion.without_blank(take self, path: [Int], old_path: [Int]) -> CaretInsertion<K, C> {
  CaretInsertion { tree, pasted, wrappers, fillers, splits, .. } = take self
  last = path.size - 1
  spec whole = tree
  var ancestors = List<Node<K, C>>()
  var parent = take_apart(take tree, path[..last], edit ancestors)
  node = parent.children.remove(path[last])
  CaretInsertion {
    tree: put_together(parent, path[..last], ancestors, proof_only(whole)),
    pasted: closed_up(pasted, path),
    wrappers: closed_up(wrappers, path),
    fillers: closed_up(fillers, path),
    splits,
    removed: Removal { node, old_path, position: path },
  }
}

// Returns what these paths become once the node at another is removed.
fn closed_up(take paths: List<List<Int>>, removed: [Int]) -> List<List<Int>> {
  last = removed.size - 1
  var moved = take paths
  for edit path in moved {
    if path.size > last and path[last] > removed[last] and path[..last] == removed[..last] {
      path[last] -= 1
    }
  }

  moved
}
