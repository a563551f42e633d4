// The steps that the claims about a paste at a caret need.

part of schemas

// Each gap after the first is what leaving the one before makes of the next node up.
spec fn Schema.are_levels<K: Key + Copy + Owned, C: Owned>(
  self,
  levels: [Gap<K>],
  tree: Node<K, C>,
  position: [Int],
) -> Bool {
  0 < levels.size <= position.size
    and levels[0].is_at(tree, position)
    and every level in 1..levels.size {
      depth = position.size - 1 - level
      tree.find(position[..depth]) is some(node)
        and @is_outside(levels[level], levels[level - 1], node, position[depth])
    }
}

spec fn Schema.is_outside<K: Key + Copy + Owned, C: Owned>(
  self,
  outer: Gap<K>,
  inner: Gap<K>,
  node: Node<K, C>,
  index: Int,
) -> Bool {
  0 <= index < node.children.size
    and (not inner.is_split() or @may_split(inner.parent))
    and node.children[index].kind == inner.parent
    and outer.parent == node.kind
    and identical(outer.before, kinds_of(node.children[..index + Int(inner.has_first())]))
    and identical(outer.after, kinds_of(node.children[index + 1 - Int(inner.has_second())..]))
}

spec fn Schema.is_placed(
  self,
  placement: Placement<K>,
  gap: Gap<K>,
  pasted: [K],
  from: Int,
  to: Int,
) -> Bool {
  identical(placement.gap, gap)
    and placement.from == from
    and placement.to == to
    and from <= to <= pasted.size
    and placement.plan.is_spelled_out()
    and @fits(gap.with_paste(pasted[from..to]), placement.plan.parts)
}

// The pieces take the pasted nodes `from..to`, but for those that they leave for later.
spec fn Schema.are_placed(
  self,
  pieces: Pieces<K>,
  gap: Gap<K>,
  pasted: [K],
  from: Int,
  to: Int,
) -> Bool {
  (if pieces.first is some(first) {
    gap.has_first() and @is_placed(first, gap.in_first(), pasted, from, pieces.rest_from)
  } else {
    not gap.has_first() and pieces.rest_from == from
  })
    and if pieces.second is some(second) {
      gap.has_second() and @is_placed(second, gap.in_second(), pasted, pieces.rest_to, to)
    } else {
      not gap.has_second() and pieces.rest_to == to
    }
}

// The pasted nodes that remain once this many nodes are left.
spec fn rest_from<K: Key + Copy + Owned>(left: [Pieces<K>], count: Int) -> Int {
  if 0 < count <= left.size { left[count - 1].rest_from } else { 0 }
}

spec fn rest_to<K: Key + Copy + Owned>(left: [Pieces<K>], count: Int, size: Int) -> Int {
  if 0 < count <= left.size { left[count - 1].rest_to } else { size }
}

spec fn Schema.are_left(self, left: [Pieces<K>], levels: [Gap<K>], pasted: [K]) -> Bool {
  left.size <= levels.size and every level, pieces in left {
    @are_placed(
      pieces,
      levels[level],
      pasted,
      rest_from(left, level),
      rest_to(left, level, pasted.size),
    )
  }
}

spec fn Schema.is_plan_for(self, plan: CaretPlan<K>, levels: [Gap<K>], pasted: [K]) -> Bool {
  count = plan.left.size
  count < levels.size
    and @are_left(plan.left, levels, pasted)
    and @is_placed(
      plan.top,
      levels[count],
      pasted,
      rest_from(plan.left, count),
      rest_to(plan.left, count, pasted.size),
    )
}

spec fn Sides.stage(self, from: Int, to: Int, last_index: Int) -> Stage<K, C> {
  Stage { kind: @kind, content: @content, before: @before, after: @after, from, to, last_index }
}

spec fn Sides.has_gap(self, gap: Gap<K>) -> Bool {
  gap.parent == @kind
    and identical(gap.before, kinds_of(@before))
    and identical(gap.after, kinds_of(@after))
}

spec fn Schema.has_valid_children<K: Key + Copy + Owned, C: Owned>(
  self,
  stage: Stage<K, C>,
) -> Bool {
  (every child in stage.before { @is_valid(child) })
    and every child in stage.after { @is_valid(child) }
}

proof fn Schema.filled_is_valid<K: Key + Copy + Owned, C: Owned>(
  self,
  node: Node<K, C>,
  stage: Stage<K, C>,
  pasted: [Node<K, C>],
) {
  require @is_filled(node, stage, pasted) and @has_valid_children(stage)
  require every each_pasted in pasted { @is_valid(each_pasted) }
  claim @is_valid(node) and node.kind == stage.kind

  given = stage.before + pasted[stage.from..stage.to] + stage.after
  paste = Paste {
    parent: stage.kind,
    given: kinds_of(given),
    start: stage.before.size,
    end: given.size - stage.after.size,
  }

  prove every parts: List<Part<K>> {
    if @fits(paste, parts) and @are_made(node.children, parts, given) and node.kind == stage.kind {
      @is_valid(node)
    }
  } by {
    prove every at, part in parts {
      node.children[at].kind == part.kind and @is_valid(node.children[at])
    } by {
      @made_is_valid(node.children[at], part, paste, given)
    }
  }
}

proof fn Schema.left_is_valid<K: Key + Copy + Owned, C: Owned>(
  self,
  inner: Stage<K, C>,
  outer: Stage<K, C>,
  siblings_before: [Node<K, C>],
  siblings_after: [Node<K, C>],
  pasted: [Node<K, C>],
) {
  require @is_left(inner, outer, siblings_before, siblings_after, pasted)
    and @has_valid_children(inner)
  require every node in siblings_before { @is_valid(node) }
  require every node in siblings_after { @is_valid(node) }
  require every node in pasted { @is_valid(node) }
  claim @has_valid_children(outer)

  stays_after = inner.after.size > 0 and inner.before.size == 0
  if not stays_after and outer.before.last() is some(piece) {
    @filled_is_valid(piece, Stage { ..inner, after: [], to: outer.from }, pasted)
  }
}

proof fn Schema.reached_is_valid<K: Key + Copy + Owned, C: Owned>(
  self,
  stages: [Stage<K, C>],
  node: Node<K, C>,
  position: [Int],
  pasted: [Node<K, C>],
) {
  require position.size > 0 and @is_reached(stages, node, position, pasted)
  require @is_valid_except(node, position[..position.size - 1])
  require every each_pasted in pasted { @is_valid(each_pasted) }
  claim stages.size > 0 and @has_valid_children(stages[0])
  decreases position.size

  if position.size > 1 {
    index = position[0]
    @reached_is_valid(stages[1..], node.children[index], position[1..], pasted)
    @left_is_valid(stages[1], stages[0], node.children[..index], node.children[index + 1..], pasted)
  }
}

proof fn Schema.pasted_is_valid<K: Key + Copy + Owned, C: Owned>(
  self,
  tree: Node<K, C>,
  earlier: Node<K, C>,
  position: [Int],
  pasted: [Node<K, C>],
  climb: Climb<K, C>,
) {
  require @is_pasted(tree, earlier, position, pasted, climb)
  require @is_valid_except(earlier, position[..position.size - 1])
  require every node in pasted { @is_valid(node) }
  claim @is_valid(tree) and tree.kind == earlier.kind
  decreases position.size

  depth = position.size - climb.stages.size
  if depth == 0 {
    @reached_is_valid(climb.stages, earlier, position, pasted)
    @filled_is_valid(tree, climb.stages[0], pasted)
  } else {
    index = position[0]
    @pasted_is_valid(tree.children[index], earlier.children[index], position[1..], pasted, climb)
    prove identical(kinds_of(tree.children), kinds_of(earlier.children))
  }
}

// The copies that a node is itself, and those that a stage has or has still to place.

spec fn Schema.own_copies<K: Key + Copy + Owned, C: Owned>(
  self,
  kind: K,
  content: C?,
  entry: (K, C?),
) -> Int {
  @if_users(Node { kind, content }).count(other => identical(other, entry))
}

spec fn Schema.copies_at<K: Key + Copy + Owned, C: Owned>(
  self,
  stage: Stage<K, C>,
  pasted: [Node<K, C>],
  entry: (K, C?),
) -> Int {
  if not 0 <= stage.from <= stage.to <= pasted.size { return 0 }
  @own_copies(stage.kind, stage.content, entry)
    + @copies_in(stage.before, entry)
    + @copies_in(pasted[stage.from..stage.to], entry)
    + @copies_in(stage.after, entry)
}

proof fn Schema.copies_add_up<K: Key + Copy + Owned, C: Owned>(
  self,
  first: [Node<K, C>],
  second: [Node<K, C>],
  entry: (K, C?),
) {
  claim @copies_in(first + second, entry) == @copies_in(first, entry) + @copies_in(second, entry)
}

proof fn Schema.copies_below<K: Key + Copy + Owned, C: Owned>(
  self,
  node: Node<K, C>,
  index: Int,
  entry: (K, C?),
) {
  require 0 <= index <= node.children.size

  spec children = node.children

  claim @copies_in([node], entry)
    == @own_copies(node.kind, node.content, entry)
      + @copies_in(children[..index], entry)
      + @copies_in(children[index..], entry)
  claim index == children.size
    or @copies_in(children[index..], entry)
      == @copies_in([children[index]], entry) + @copies_in(children[index + 1..], entry)

  prove identical(@users_nodes([node]), @if_users(node) + @users_nodes(children))
}

proof fn Schema.filled_keeps_copies<K: Key + Copy + Owned, C: Owned>(
  self,
  node: Node<K, C>,
  stage: Stage<K, C>,
  pasted: [Node<K, C>],
  entry: (K, C?),
) {
  require @is_filled(node, stage, pasted)
  claim 0 <= stage.from <= stage.to <= pasted.size
    and @copies_in([node], entry) == @copies_at(stage, pasted, entry)

  stretch = pasted[stage.from..stage.to]
  given = stage.before + stretch + stage.after
  paste = Paste {
    parent: stage.kind,
    given: kinds_of(given),
    start: stage.before.size,
    end: given.size - stage.after.size,
  }

  prove every parts: List<Part<K>> {
    if @fits(paste, parts) and @are_made(node.children, parts, given) {
      identical(@users_nodes(node.children), @users_nodes(given))
    }
  } by {
    prove every at, part in parts {
      part.from > given.size or @holds(node.children[at], part, given)
    } by {
      if part.from <= given.size { @made_keeps_order(node.children[at], part, paste, given) }
    }

    @runs_join(node.children, parts, parts.size, 0, given.size, given)
  }

  @copies_below(node, 0, entry)
  @copies_add_up(stage.before + stretch, stage.after, entry)
}

proof fn Schema.left_keeps_copies<K: Key + Copy + Owned, C: Owned>(
  self,
  inner: Stage<K, C>,
  outer: Stage<K, C>,
  siblings_before: [Node<K, C>],
  siblings_after: [Node<K, C>],
  pasted: [Node<K, C>],
  entry: (K, C?),
) {
  require @is_left(inner, outer, siblings_before, siblings_after, pasted)
  require 0 <= outer.from <= outer.to <= pasted.size
  claim 0 <= inner.from <= inner.to <= pasted.size
  claim @copies_at(outer, pasted, entry)
    == @own_copies(outer.kind, outer.content, entry)
      + @copies_in(siblings_before, entry)
      + @copies_at(inner, pasted, entry)
      + @copies_in(siblings_after, entry)

  stays_after = inner.after.size > 0 and inner.before.size == 0
  if not stays_after and outer.before.last() is some(piece) {
    @filled_keeps_copies(piece, Stage { ..inner, after: [], to: outer.from }, pasted, entry)
    @copies_add_up(siblings_before, [piece], entry)
  }

  if inner.after.size > 0 and outer.after.first() is some(piece) {
    content = if stays_after { inner.content } else { none }
    @filled_keeps_copies(
      piece,
      Stage { ..inner, content, before: [], from: outer.to },
      pasted,
      entry,
    )
  }

  prove identical(
    pasted[inner.from..inner.to],
    pasted[inner.from..outer.from] + pasted[outer.from..outer.to] + pasted[outer.to..inner.to],
  )
  @copies_add_up(pasted[inner.from..outer.from], pasted[outer.from..outer.to], entry)
}

proof fn Schema.reached_keeps_copies<K: Key + Copy + Owned, C: Owned>(
  self,
  stages: [Stage<K, C>],
  node: Node<K, C>,
  position: [Int],
  pasted: [Node<K, C>],
  entry: (K, C?),
) {
  require stages.size > 0 and @is_reached(stages, node, position, pasted)
  require 0 <= stages[0].from <= stages[0].to <= pasted.size
  claim @copies_at(stages[0], pasted, entry)
    == @copies_in([node], entry) + @copies_in(pasted, entry)
  decreases position.size

  index = position[0]
  @copies_below(node, index, entry)
  if position.size > 1 {
    @left_keeps_copies(
      stages[1],
      stages[0],
      node.children[..index],
      node.children[index + 1..],
      pasted,
      entry,
    )
    @reached_keeps_copies(stages[1..], node.children[index], position[1..], pasted, entry)
  }
}

proof fn Schema.pasted_keeps_copies<K: Key + Copy + Owned, C: Owned>(
  self,
  tree: Node<K, C>,
  earlier: Node<K, C>,
  position: [Int],
  pasted: [Node<K, C>],
  climb: Climb<K, C>,
  entry: (K, C?),
) {
  require @is_pasted(tree, earlier, position, pasted, climb)
  claim @copies_in([tree], entry) == @copies_in([earlier], entry) + @copies_in(pasted, entry)
  decreases position.size

  depth = position.size - climb.stages.size
  if depth == 0 {
    @filled_keeps_copies(tree, climb.stages[0], pasted, entry)
    @reached_keeps_copies(climb.stages, earlier, position, pasted, entry)
  } else {
    index = position[0]
    @pasted_keeps_copies(
      tree.children[index],
      earlier.children[index],
      position[1..],
      pasted,
      climb,
      entry,
    )
    prove identical(tree.children[..index], earlier.children[..index])
    @copies_below(tree, index, entry)
    @copies_below(earlier, index, entry)
  }
}
