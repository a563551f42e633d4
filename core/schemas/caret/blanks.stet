// Lets a blank node give way to a paste at a caret that's inside it. That's done to the finished
// paste, so the mark has no part in choosing the way, in a refusal or in the work that's counted.

part of schemas

// A node that gave way to a paste.
pub data Removal<K: Key + Copy + Owned, C: Owned> {
  node: Node<K, C>,
  // Where it was in the old tree.
  old_path: List<Int>,
  // Putting it here in the new tree gives the tree that you'd get without the mark. This differs
  // from its old path if a filler was added before it, or before one of its ancestors.
  position: List<Int>,
}

// Whether a gap is in a childless node of a kind that gives way.
fn Schema.is_in_blank(self, gap: Gap<K>) -> Bool {
  gap.before.is_empty()
    and gap.after.is_empty()
    and @definition(gap.parent) is some(definition)
    and definition.gives_way
}

// Returns the new path of a blank that the caret was in. A blank that's left stays before the
// caret, so it's in the first piece of each other node that's left.
fn CaretPlan.path_of_blank(self, position: [Int]) -> List<Int> {
  claim if @is_flat() { identical(result, @path_of_parent(position)) }

  var path = copy position[..position.size - 1 - @left.size]
  var around: read Placement<K> = @top
  for level, pieces in reverse @left {
    invariant if @is_flat() {
      around.is_flat()
        and around.last_index() == @last_index(level)
        and identical(path + @last_indexes(level), @path_of_parent(position))
    }

    path.push(around.index_before())
    around = pieces.first else panic("a blank and the nodes around it have first pieces")
  }

  path
}

// Takes out the blank at this path, if it can be spared.
fn Schema.give_way<K: Key + Copy + Owned, C: Owned>(
  self,
  take insertion: CaretInsertion<K, C>,
  path: [Int],
  old_path: [Int],
) -> CaretInsertion<K, C> {
  spec whole = (old insertion).tree

  proved require insertion.removed is none and @is_valid(insertion.tree)
  claim @has_given_way(result, whole, path, true) and @is_valid(result.tree)
  claim if result.removed is some(removal) {
    identical(removal.old_path, old_path)
      and identical(whole.find(path), removal.node)
      and removal.node.children.size == 0
  }

  claim every entry: (K, C?) {
    @copies_in([result.tree], entry) + @copies_in(result.handed_back(), entry)
      == @copies_in([whole], entry)
  }

  if not @can_spare(insertion.tree, path) { return insertion }
  rest = insertion.without_blank(path, old_path)
  spec blank = rest.handed_back()[0]
  proof find_next(whole, path, path.size - 1)
  proof @taken_out_is_valid(rest.tree, whole, path, blank)
  prove every entry: (K, C?) {
    @copies_in([rest.tree], entry) + @copies_in([blank], entry) == @copies_in([whole], entry)
  } by {
    @taken_out_keeps_copies(rest.tree, whole, path, blank, entry)
  }

  rest
}

// Whether the node at this path is still childless, and its parent can do without it. A parent with
// no children would have nowhere to put a caret, even if its rule allows that.
fn Schema.can_spare<K: Key + Copy + Owned, C: Owned>(self, tree: Node<K, C>, path: [Int]) -> Bool {
  claim result == @is_spare(tree, path)

  index = path.last() else return false
  parent = tree.at(path[..path.size - 1]) else panic("a blank's path leads to it")
  if not parent.children[index].children.is_empty() or parent.children.size == 1 { return false }
  var kinds = parent.children.map(child => child.kind)
  _ = kinds.remove(index)
  @definition(parent.kind) is some(definition) and definition.children.allows(kinds)
}

// Takes out the blank at this path. No split's path changes, since a half is never beside a blank.
fn CaretInsertion.without_blank(take self, path: [Int], old_path: [Int]) -> CaretInsertion<K, C> {
  proved require path.size > 0 and @tree.find(path[..path.size - 1]) is not none
  claim result.removed is some(removal)
    and identical(removal.old_path, old_path)
    and identical(removal.position, path)
    and is_taken_out(result.tree, (old self).tree, path, removal.node)

  CaretInsertion { tree, pasted, wrappers, fillers, splits, .. } = take self
  last = path.size - 1
  spec whole = tree
  var ancestors = List<Node<K, C>>()
  var parent = take_apart(take tree, path[..last], edit ancestors)
  node = parent.children.remove(path[last])
  spec emptied = parent
  rest = put_together(parent, path[..last], ancestors, proof_only(whole))
  proof replaced_is_found(rest, whole, path[..last], emptied)
  CaretInsertion {
    tree: rest,
    pasted: closed_up(pasted, path),
    wrappers: closed_up(wrappers, path),
    fillers: closed_up(fillers, path),
    splits,
    removed: Removal { node, old_path, position: path },
  }
}

// Returns what these paths become once the node at another is removed.
fn closed_up(take paths: List<List<Int>>, removed: [Int]) -> List<List<Int>> {
  last = removed.size - 1
  var moved = take paths
  for edit path in moved {
    if path.size > last and path[last] > removed[last] and path[..last] == removed[..last] {
      path[last] -= 1
    }
  }

  moved
}
