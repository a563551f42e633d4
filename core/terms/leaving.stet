// What it means for a tree to be the result of a paste at a caret. The claims are stated in these
// terms, which share nothing with the code that builds it, and none of this is built.

part of schemas

// The node that the caret is in, with its children on each side. The pasted nodes `from..to` have
// still to be placed.
pub spec data Stage<K: Key + Copy + Owned, C: Owned> {
  kind: K,
  content: C?,
  before: [Node<K, C>],
  after: [Node<K, C>],
  from: Int,
  to: Int,
  // Where the last of `before` ends up among the children, once any fillers are added.
  last_index: Int,
}

// There's a stage for the node that the caret ended up in, and then one for each that it left.
pub spec data Climb<K: Key + Copy + Owned, C: Owned> { stages: [Stage<K, C>] }

// The new tree is the earlier one, but for the node that the caret ended up in. The root is never
// left, since that node is at the same path in both.
pub spec fn Schema.is_pasted<K: Key + Copy + Owned, C: Owned>(
  self,
  tree: Node<K, C>,
  earlier: Node<K, C>,
  position: [Int],
  pasted: [Node<K, C>],
  climb: Climb<K, C>,
) -> Bool {
  depth = position.size - climb.stages.size
  0 <= depth < position.size
    and earlier.find(position[..depth]) is some(original)
    and @is_reached(climb.stages, original, position[depth..], pasted)
    and tree.find(position[..depth]) is some(top)
    and is_replaced(tree, earlier, position[..depth], top)
    and @is_filled(top, climb.stages[0], pasted)
}

// The first stage is in this node, once the caret has left each node between it and the position.
pub spec fn Schema.is_reached<K: Key + Copy + Owned, C: Owned>(
  self,
  stages: [Stage<K, C>],
  node: Node<K, C>,
  position: [Int],
  pasted: [Node<K, C>],
) -> Bool {
  decreases position.size

  if position.size == 0
      or stages.size != position.size
      or not 0 <= position[0] <= node.children.size {
    return false
  }

  stage = stages[0]
  index = position[0]
  if stage.kind != node.kind or not identical(stage.content, node.content) { return false }
  if position.size == 1 {
    return identical(stage.before, node.children[..index])
      and identical(stage.after, node.children[index..])
      and stage.from == 0
      and stage.to == pasted.size
  }

  index < node.children.size
    and @is_reached(stages[1..], node.children[index], position[1..], pasted)
    and @is_left(stages[1], stage, node.children[..index], node.children[index + 1..], pasted)
}

// The inner node becomes a piece on one side of the caret or on both, between these siblings. Each
// piece has the children on its side, and takes the pasted nodes at its end of those that remain.
pub spec fn Schema.is_left<K: Key + Copy + Owned, C: Owned>(
  self,
  inner: Stage<K, C>,
  outer: Stage<K, C>,
  siblings_before: [Node<K, C>],
  siblings_after: [Node<K, C>],
  pasted: [Node<K, C>],
) -> Bool {
  stays_before = inner.after.size == 0
  stays_after = not stays_before and inner.before.size == 0
  first = Stage { ..inner, after: [], to: outer.from }
  second = Stage {
    ..inner,
    content: if stays_after { inner.content } else { none },
    before: [],
    from: outer.to,
  }

  (stays_before or stays_after or @may_split(inner.kind))
    and (if stays_after {
      identical(outer.before, siblings_before) and outer.from == inner.from
    } else {
      outer.before.last() is some(piece)
        and identical(outer.before, siblings_before + [piece])
        and @is_filled(piece, first, pasted)
    })
    and if stays_before {
      identical(outer.after, siblings_after) and outer.to == inner.to
    } else {
      outer.after.first() is some(piece)
        and identical(outer.after, [piece] + siblings_after)
        and @is_filled(piece, second, pasted)
    }
}

pub spec fn Schema.may_split(self, kind: K) -> Bool {
  @definitions.get(kind) is some(definition)
    and not definition.never_split
    and not definition.needs_content
}

// The node has all of a stage's children and pasted nodes, fitted as for an insertion.
pub spec fn Schema.is_filled<K: Key + Copy + Owned, C: Owned>(
  self,
  node: Node<K, C>,
  stage: Stage<K, C>,
  pasted: [Node<K, C>],
) -> Bool {
  opaque

  if not 0 <= stage.from <= stage.to <= pasted.size { return false }
  given = stage.before + pasted[stage.from..stage.to] + stage.after
  paste = Paste {
    parent: stage.kind,
    given: kinds_of(given),
    start: stage.before.size,
    end: given.size - stage.after.size,
  }

  node.kind == stage.kind and identical(node.content, stage.content) and any parts: List<Part<K>> {
    @fits(paste, parts)
      and @are_made(node.children, parts, given)
      and (stage.before.size == 0
        or stage.last_index == index_holding(parts, stage.before.size - 1))
  }
}

// Counts the user's nodes that have this kind and content, at every depth.
pub spec fn Schema.copies_in<K: Key + Copy + Owned, C: Owned>(
  self,
  nodes: [Node<K, C>],
  entry: (K, C?),
) -> Int {
  @users_nodes(nodes).count(other => identical(other, entry))
}

// The new path of the caret's parent, if it had no child after the caret.
pub spec fn Climb.path_of_parent(self, position: [Int]) -> [Int] {
  position.first_items(max(position.size - @stages.size, 0)) + last_indexes(@stages)
}

pub spec fn last_indexes<K: Key + Copy + Owned, C: Owned>(stages: [Stage<K, C>]) -> [Int] {
  if stages.size <= 1 { [] } else { [stages[0].last_index] + last_indexes(stages[1..]) }
}

// The caret's parent is childless, and its kind is marked.
pub spec fn Schema.is_marked_blank<K: Key + Copy + Owned, C: Owned>(
  self,
  tree: Node<K, C>,
  position: [Int],
) -> Bool {
  position.size > 0
    and tree.find(position[..position.size - 1]) is some(parent)
    and parent.children.size == 0
    and @definitions.get(parent.kind) is some(definition)
    and definition.gives_way
}

// The node at this path is childless, and has siblings that would follow their parent's rule
// without it.
pub spec fn Schema.is_spare<K: Key + Copy + Owned, C: Owned>(
  self,
  tree: Node<K, C>,
  path: [Int],
) -> Bool {
  index = path.last() else return false
  tree.find(path[..path.size - 1]) is some(parent)
    and 0 <= index < parent.children.size
    and parent.children[index].children.size == 0
    and parent.children.size > 1
    and @permits(parent.kind, kinds_of(parent.children[..index] + parent.children[index + 1..]))
}

// Putting the node at this position in the tree gives the whole one.
pub spec fn is_taken_out<K: Key + Copy + Owned, C: Owned>(
  tree: Node<K, C>,
  whole: Node<K, C>,
  position: [Int],
  node: Node<K, C>,
) -> Bool {
  index = position.last() else return false
  path = position[..position.size - 1]
  whole.find(path) is some(parent)
    and tree.find(path) is some(rest)
    and is_replaced(tree, whole, path, rest)
    and rest.kind == parent.kind
    and identical(rest.content, parent.content)
    and 0 <= index < parent.children.size
    and identical(node, parent.children[index])
    and identical(rest.children, parent.children[..index] + parent.children[index + 1..])
}

// The answer has the whole tree, but for the node at this path if that may give way and is spare.
pub spec fn Schema.has_given_way<K: Key + Copy + Owned, C: Owned>(
  self,
  answer: CaretInsertion<K, C>,
  whole: Node<K, C>,
  path: [Int],
  may_give_way: Bool,
) -> Bool {
  if may_give_way and @is_spare(whole, path) {
    answer.removed is some(removal)
      and identical(removal.position, path)
      and is_taken_out(answer.tree, whole, path, removal.node)
  } else {
    answer.removed is none and identical(answer.tree, whole)
  }
}

pub spec fn CaretInsertion.handed_back(self) -> [Node<K, C>] {
  if @removed is some(removal) { [removal.node] } else { [] }
}
