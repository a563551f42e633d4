// A caret is a position from which a paste may leave its parent, then that node's parent, and so
// on. A node that's left becomes one or two pieces. Its first piece is before the caret and its
// second is after it, so a node that stays whole has only one of them.

part of schemas

internal fn Gap.has_first(self) -> Bool { @after.is_empty() or not @before.is_empty() }
internal fn Gap.has_second(self) -> Bool { not @after.is_empty() }
internal fn Gap.is_split(self) -> Bool { @has_first() and @has_second() }

// The gaps at the end of the first piece, and at the start of the second.
fn Gap.in_first(self) -> Gap<K> { Gap { parent: @parent, before: @before, after: [] } }
fn Gap.in_second(self) -> Gap<K> { Gap { parent: @parent, before: [], after: @after } }

fn Schema.may_leave(self, gap: Gap<K>) -> Bool {
  definition = @definition(gap.parent) else return false
  not (gap.is_split() and (definition.never_split or definition.needs_content))
}

// Returns the gap that the caret is in, and then the gap after each node that it could leave. A
// gap's place in that list is its level. The pieces of the node that was just left are among its
// children.
fn Schema.levels_at<K: Key + Copy + Owned, C: Owned>(
  self,
  tree: Node<K, C>,
  position: [Int],
) -> List<Gap<K>> fails NoSuchPosition {
  claim fails == not tree.has_position(position)
  claim if succeeds { @are_levels(result, tree, position) }

  var levels: List<Gap<K>> = [gap_at(tree, position)]
  var ancestors = List<read Node<K, C>>()
  var node: read Node<K, C> = tree
  for depth, index in position[..position.size - 1] {
    invariant ancestors.size == depth and identical(tree.find(position[..depth]), node)
    invariant every at, ancestor in ancestors { identical(tree.find(position[..at]), ancestor) }

    proof find_next(tree, position, depth)
    ancestors.push(node)
    node = node.children[index]
  }

  for depth, ancestor in reverse ancestors {
    invariant @are_levels(levels, tree, position) and levels.size == position.size - depth
    invariant tree.find(position[..depth]) is some(left)
      and left.kind == levels[levels.size - 1].parent

    proof find_next(tree, position, depth)
    inner = levels[levels.size - 1]
    if not @may_leave(inner) { break }
    index = position[depth]
    levels.push(Gap {
      parent: ancestor.kind,
      before: ancestor.children[..index + Int(inner.has_first())].map(child => child.kind),
      after: ancestor.children[index + 1 - Int(inner.has_second())..].map(child => child.kind),
    })
  }

  levels
}

// Returns each kind of which one node could be pasted at this caret. It only looks at the children
// of the nodes that the paste could leave or end up in. There's no limit on its work.
pub fn Schema.pasteable_at<K: Key + Copy + Owned, C: Owned>(
  self,
  tree: Node<K, C>,
  position: [Int],
) -> List<K> fails NoSuchPosition {
  claim fails == not tree.has_position(position)

  levels = @levels_at(tree, position)
  @kinds().filter(kind => @can_take_around(levels, kind))
}

fn Schema.can_take_around(self, levels: [Gap<K>], kind: K) -> Bool {
  // Whether the nodes that were left could all be valid without the pasted node, and with it.
  var are_valid_without = true, are_valid_with = false
  for level, gap in levels {
    if are_valid_without and @can_take(gap, [kind]) { return true }
    if are_valid_with and @can_take(gap, []) { return true }
    if level == levels.size - 1 { break }

    is_valid_without = @pieces_can_take(gap, [], [])
    are_valid_with = (are_valid_with and is_valid_without)
      or (are_valid_without
        and (@pieces_can_take(gap, [kind], []) or @pieces_can_take(gap, [], [kind])))
    are_valid_without = are_valid_without and is_valid_without
  }

  false
}

fn Schema.pieces_can_take(self, gap: Gap<K>, first: [K], second: [K]) -> Bool {
  (if gap.has_first() { @can_take(gap.in_first(), first) } else { first.is_empty() })
    and if gap.has_second() { @can_take(gap.in_second(), second) } else { second.is_empty() }
}
