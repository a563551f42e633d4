// Carries out a plan for a paste at a caret, from the caret's parent outward.

part of schemas

// Pays in advance for all that a plan adds, and for the paths of the pieces.
fn Schema.spend_on_pasting(self, plan: CaretPlan<K>, position_size: Size, edit budget: Budget)
    fails OverBudget {
  claim if fails {
    budget.is_limited() and (plan.left.size > 0 or not plans.adds_nothing(plan.top.plan.steps))
  }

  for level, pieces in plan.left {
    depth = position_size - level
    budget.spend(2 * index_steps * depth)
    if pieces.first is some(first) { @spend_on_building(first.plan.steps, depth, edit budget) }
    if pieces.second is some(second) { @spend_on_building(second.plan.steps, depth, edit budget) }
  }

  @spend_on_building(plan.top.plan.steps, position_size - plan.left.size, edit budget)
}

// The node that the caret is in, with its children on each side.
data Sides<K: Key + Copy + Owned, C: Owned> {
  kind: K,
  content: C?,
  before: List<Node<K, C>>,
  after: List<Node<K, C>>,
}

fn Sides.of(take node: Node<K, C>, index: Int) -> Sides<K, C> {
  Node { kind, content, children } = take node
  var before = take children
  after = before.split_off(index)
  Sides { kind, content, before, after }
}

fn Schema.carry_out<K: Key + Copy + Owned, C: Copy + Owned>(
  self,
  take tree: Node<K, C>,
  position: [Int],
  pasted: [Node<K, C>],
  plan: CaretPlan<K>,
  levels: ProofOnly<List<Gap<K>>>,
) -> Node<K, C> {
  proved require @are_levels(levels, tree, position)
    and @is_plan_for(plan, levels, kinds_of(pasted))
  claim any climb: Climb<K, C> {
    @is_pasted(result, old tree, position, pasted, climb)
      and identical(climb.path_of_parent(position), plan.path_of_parent(position))
  }

  last = position.size - 1
  var ancestors = List<Node<K, C>>()
  var sides =
    Sides<K, C>.of(take_apart(take tree, position[..last], edit ancestors), position[last])
  spec var stages: [Stage<K, C>] = [sides.stage(0, pasted.size, plan.last_index(0))]
  for level, pieces in plan.left {
    invariant identical(
      stages[0],
      sides.stage(
        rest_from(plan.left, level),
        rest_to(plan.left, level, pasted.size),
        plan.last_index(level),
      ),
    )
    invariant identical(last_indexes(stages), plan.last_indexes(level))
    invariant (old tree).find(position[..last - level]) is some(original)
      and @is_reached(stages, original, position[last - level..], pasted)

    depth = last - 1 - level
    proof find_next(old tree, position, depth)
    spec original = (old tree).find(position[..depth]) else old tree
    prove @is_outside(levels[level + 1], levels[level], original, position[depth])
    outer = Sides<K, C>.of(ancestors.pop() else unreachable(), position[depth])
    sides = @leave(
      take sides,
      outer,
      pasted,
      pieces,
      proof_only(levels[level]),
      proof_only(stages[0]),
      proof_only(plan.last_index(level + 1)),
    )
    spec stages =
      [sides.stage(pieces.rest_from, pieces.rest_to, plan.last_index(level + 1))] + stages
    prove @is_reached(stages, original, position[depth..], pasted)
  }

  path = position[..last - plan.left.size]
  top = @fill(take sides, pasted, plan.top)
  spec filled = top
  adjusted = put_together(top, path, ancestors, proof_only(old tree))
  proof replaced_is_found(adjusted, old tree, path, filled)
  adjusted
}

// Puts a node's pieces on each side of the caret in its parent.
fn Schema.leave<K: Key + Copy + Owned, C: Copy + Owned>(
  self,
  take inner: Sides<K, C>,
  take parent: Sides<K, C>,
  pasted: [Node<K, C>],
  pieces: Pieces<K>,
  gap: ProofOnly<Gap<K>>,
  stage: ProofOnly<Stage<K, C>>,
  last_index: ProofOnly<Int>,
) -> Sides<K, C> {
  proved require identical(stage, inner.stage(stage.from, stage.to, pieces.last_index()))
    and inner.has_gap(gap)
  proved require @are_placed(pieces, gap, kinds_of(pasted), stage.from, stage.to)
  proved require not gap.is_split() or @may_split(gap.parent)
  claim result.kind == (old parent).kind and identical(result.content, (old parent).content)
  claim @is_left(
    stage,
    result.stage(pieces.rest_from, pieces.rest_to, last_index),
    (old parent).before,
    (old parent).after,
    pasted,
  )
  claim identical(
    kinds_of(result.before),
    kinds_of((old parent).before) + if gap.has_first() { [gap.parent] } else { [] },
  )
  claim identical(
    kinds_of(result.after),
    (if gap.has_second() { [gap.parent] } else { [] }) + kinds_of((old parent).after),
  )

  Sides { kind, content, before, after } = take inner
  var outer = take parent, unclaimed = take content
  if pieces.first is some(placement) {
    piece = Sides { kind, content: unclaimed.take(), before, after: [] }
    outer.before.push(@fill(piece, pasted, placement))
  }

  if pieces.second is some(placement) {
    piece = Sides { kind, content: unclaimed, before: [], after }
    outer.after.insert(0, @fill(piece, pasted, placement))
  }

  outer
}

// Returns the node with a stretch of the paste between its sides.
fn Schema.fill<K: Key + Copy + Owned, C: Copy + Owned>(
  self,
  take sides: Sides<K, C>,
  pasted: [Node<K, C>],
  placement: Placement<K>,
) -> Node<K, C> {
  proved require sides.has_gap(placement.gap)
    and @is_placed(placement, placement.gap, kinds_of(pasted), placement.from, placement.to)
  claim result.kind == (old sides).kind
  claim @is_filled(
    result,
    (old sides).stage(placement.from, placement.to, placement.last_index()),
    pasted,
  )

  stretch = pasted[placement.from..placement.to]
  Sides { kind, content, before, after } = take sides
  var given = take before
  given.extend(stretch)
  given.append(after)
  spec paste = placement.gap.with_paste(kinds_of(stretch))
  prove identical(kinds_of(stretch), kinds_of(pasted)[placement.from..placement.to])
  prove identical(paste.given, kinds_of(given))
  Node { kind, content, children: @follow(placement.plan, given, proof_only(paste)) }
}
