// The steps that the claims about a blank that gives way need.

part of schemas

// Where a plan puts the last child before the caret, in one node and in each that's left.

spec fn Placement.last_index(self) -> Int { index_holding(@plan.parts, @gap.before.size - 1) }

spec fn Pieces.last_index(self) -> Int {
  if @first is some(first) { first.last_index() } else { 0 }
}

spec fn CaretPlan.last_index(self, level: Int) -> Int {
  if 0 <= level < @left.size { @left[level].last_index() } else { @top.last_index() }
}

spec fn CaretPlan.last_indexes(self, level: Int) -> [Int] {
  decreases max(level, 0)

  if level <= 0 { [] } else { [@last_index(level)] + @last_indexes(level - 1) }
}

spec fn CaretPlan.path_of_parent(self, position: [Int]) -> [Int] {
  position.first_items(max(position.size - 1 - @left.size, 0)) + @last_indexes(@left.size)
}

// There's no wrapper before the caret.

spec fn Placement.is_flat(self) -> Bool { @plan.is_flat_before(@gap.before.size) }

spec fn CaretPlan.is_flat(self) -> Bool {
  @top.is_flat() and every pieces in @left {
    if pieces.first is some(first) { first.is_flat() }
  }
}

proof fn Schema.placed_is_flat(
  self,
  placement: Placement<K>,
  gap: Gap<K>,
  pasted: [K],
  from: Int,
  to: Int,
) {
  require 0 <= from and @is_placed(placement, gap, pasted, from, to)
  claim placement.is_flat()
}

proof fn Schema.plan_is_flat(self, plan: CaretPlan<K>, levels: [Gap<K>], pasted: [K]) {
  require @is_plan_for(plan, levels, pasted)
  claim plan.is_flat()

  prove every level, pieces in plan.left {
    if pieces.first is some(first) { first.is_flat() }
  } by {
    if pieces.first is some(placement) {
      @placed_is_flat(placement, levels[level].in_first(), pasted, placement.from, placement.to)
    }
  }
}

// The nodes at these paths differ in nothing but their children.
spec fn is_same_node<K: Key + Copy + Owned, C: Owned>(
  tree: Node<K, C>,
  path: [Int],
  earlier: Node<K, C>,
  old_path: [Int],
) -> Bool {
  tree.find(path) is some(node)
    and earlier.find(old_path) is some(original)
    and node.kind == original.kind
    and identical(node.content, original.content)
}

proof fn Schema.filled_keeps_last<K: Key + Copy + Owned, C: Owned>(
  self,
  node: Node<K, C>,
  stage: Stage<K, C>,
  pasted: [Node<K, C>],
) {
  require @is_filled(node, stage, pasted)
  claim node.kind == stage.kind and identical(node.content, stage.content)
  claim if stage.before.size > 0 {
    0 <= stage.last_index < node.children.size
      and identical(node.children[stage.last_index], stage.before[stage.before.size - 1])
  }
}

// A blank stays before the caret, and so does a piece of each node around it.
proof fn Schema.blank_stays_before<K: Key + Copy + Owned, C: Owned>(
  self,
  stages: [Stage<K, C>],
  node: Node<K, C>,
  position: [Int],
  pasted: [Node<K, C>],
) {
  require @is_reached(stages, node, position, pasted) and @is_marked_blank(node, position)
  claim stages.size > 0 and (stages[0].after.size == 0 or stages[0].before.size > 0)
  decreases position.size

  if position.size > 1 {
    @blank_stays_before(stages[1..], node.children[position[0]], position[1..], pasted)
  }
}

// The piece is the whole of the first stage, or what comes before the caret.
proof fn Schema.reached_keeps_blank<K: Key + Copy + Owned, C: Owned>(
  self,
  stages: [Stage<K, C>],
  node: Node<K, C>,
  position: [Int],
  pasted: [Node<K, C>],
  piece: Node<K, C>,
  stage: Stage<K, C>,
) {
  require @is_reached(stages, node, position, pasted) and @is_marked_blank(node, position)
  require stages.size > 0
    and identical(stage, Stage { ..stages[0], after: stage.after, to: stage.to })
  require @is_filled(piece, stage, pasted)
  claim is_same_node(piece, last_indexes(stages), node, position[..position.size - 1])
  decreases position.size

  @filled_keeps_last(piece, stage, pasted)
  if position.size > 1 {
    child = node.children[position[0]]
    @blank_stays_before(stages[1..], child, position[1..], pasted)
    inner = stage.before[stage.before.size - 1]
    first = Stage { ..stages[1], after: [], to: stage.from }
    @reached_keeps_blank(stages[1..], child, position[1..], pasted, inner, first)
  }
}

proof fn Schema.pasted_keeps_blank<K: Key + Copy + Owned, C: Owned>(
  self,
  tree: Node<K, C>,
  earlier: Node<K, C>,
  position: [Int],
  pasted: [Node<K, C>],
  climb: Climb<K, C>,
) {
  require @is_pasted(tree, earlier, position, pasted, climb) and @is_marked_blank(earlier, position)
  claim is_same_node(tree, climb.path_of_parent(position), earlier, position[..position.size - 1])
  decreases position.size

  if position.size == climb.stages.size {
    @reached_keeps_blank(climb.stages, earlier, position, pasted, tree, climb.stages[0])
  } else {
    index = position[0]
    @pasted_keeps_blank(tree.children[index], earlier.children[index], position[1..], pasted, climb)
  }
}

proof fn Schema.taken_out_is_valid<K: Key + Copy + Owned, C: Owned>(
  self,
  tree: Node<K, C>,
  whole: Node<K, C>,
  path: [Int],
  node: Node<K, C>,
) {
  require is_taken_out(tree, whole, path, node) and @is_spare(whole, path) and @is_valid(whole)
  claim @is_valid(tree) and tree.kind == whole.kind
  decreases path.size

  if path.size > 1 {
    @taken_out_is_valid(tree.children[path[0]], whole.children[path[0]], path[1..], node)
    prove identical(kinds_of(tree.children), kinds_of(whole.children))
  }
}

proof fn Schema.taken_out_keeps_copies<K: Key + Copy + Owned, C: Owned>(
  self,
  tree: Node<K, C>,
  whole: Node<K, C>,
  path: [Int],
  node: Node<K, C>,
  entry: (K, C?),
) {
  require is_taken_out(tree, whole, path, node)
  claim @copies_in([tree], entry) + @copies_in([node], entry) == @copies_in([whole], entry)
  decreases path.size

  index = path[0]
  if path.size > 1 {
    @taken_out_keeps_copies(tree.children[index], whole.children[index], path[1..], node, entry)
  }

  @copies_below(tree, index, entry)
  @copies_below(whole, index, entry)
}
