// Pastes nodes at a caret. A route says which of the nodes around the caret takes each stretch of
// the paste, and each of those is then fitted just as an insertion is.

part of schemas

// The paths are in the new tree, as for an `Insertion`.
pub data CaretInsertion<K: Key + Copy + Owned, C: Owned> {
  tree: Node<K, C>,
  pasted: List<List<Int>>,
  wrappers: List<List<Int>>,
  fillers: List<List<Int>>,
  // The nodes that were cut in two, outermost first.
  splits: List<Split>,
  // The blank that the caret was in, if it gave way.
  removed: Removal<K, C>? = none,
}

// The paths of a node's halves. The first keeps the node's content, and the second has none.
pub data Split { first: List<Int>, second: List<Int> }

// How the pasted nodes `from..to` are fitted into a gap.
data Placement<K: Key + Copy + Owned> { gap: Gap<K>, from: Size, to: Size, plan: Plan<K> }

// The same for each piece of a node that's left.
data Pieces<K: Key + Copy + Owned> {
  first: Placement<K>? = none,
  second: Placement<K>? = none,
  // The pasted nodes that remain for the nodes around it.
  rest_from: Size,
  rest_to: Size,
}

// The nodes that are left come innermost first, and `top` is the one that the caret ends up in.
data CaretPlan<K: Key + Copy + Owned> { left: List<Pieces<K>>, top: Placement<K> }

// Returns a valid tree with the pasted nodes at this caret. Unlike `insert`, it may leave the nodes
// around the position, and split those that have children on both sides of it. It takes the fewest
// wrappers that will work, then the fewest splits, and then the fewest filler nodes. It gives up
// after `work_limit` steps, unless that's none. If the caret's parent is blank and its kind gives
// way, it's then removed, unless something went into it, or without it the tree would be invalid or
// its parent childless.
pub fn Schema.paste_at_caret<K: Key + Copy + Owned, C: Copy + Owned>(
  self,
  take tree: Node<K, C>,
  position: [Int],
  pasted: [Node<K, C>],
  work_limit: WorkLimit? = budgets.default_work_limit,
) -> CaretInsertion<K, C> fails Refusal<K> {
  spec paste = paste_at(old tree, position, kinds_of(pasted))
  spec are_inputs_valid = (old tree).has_position(position)
    and @is_valid_except(old tree, position[..position.size - 1])
    and every node in pasted { @is_valid(node) }
  spec fits_as_is = paste is some(asked) and @permits(asked.parent, asked.given)
  spec may_give_way = pasted.size > 0 and @is_marked_blank(old tree, position)

  claim if succeeds { @is_valid(result.tree) }

  // The given nodes are kept whole and in order, only wrappers and fillers are added, and a node is
  // only split at the caret, and if its kind allows it. A marked blank is then taken out, exactly
  // if it's spare.
  claim if succeeds {
    any whole: Node<K, C> {
      any climb: Climb<K, C> {
        @is_pasted(whole, old tree, position, pasted, climb)
          and @has_given_way(result, whole, climb.path_of_parent(position), may_give_way)
      }
    }
  }

  // Only a marked blank that the caret was in is ever removed, and it's handed back as it was.
  claim if succeeds and result.removed is some(removal) {
    may_give_way
      and identical(removal.old_path, position[..position.size - 1])
      and identical((old tree).find(removal.old_path), removal.node)
  }

  // Removing a node never leaves another without children.
  claim if succeeds and result.removed is some(removal) {
    removal.position.size > 0
      and result.tree.find(removal.position[..removal.position.size - 1]) is some(holder)
      and holder.children.size > 0
  }

  // Nothing of the user's is lost, repeated or made up, as a second half's content would be.
  claim if succeeds {
    every entry: (K, C?) {
      @copies_in([result.tree], entry) + @copies_in(result.handed_back(), entry)
        == @copies_in([old tree], entry) + @copies_in(pasted, entry)
    }
  }

  // Only a limit makes a paste too costly. That never hides a fault in the paste or in the rest of
  // the tree, and never happens to a paste that fits as it is.
  claim if fails :too_costly(at) {
    work_limit is not none and at == position and are_inputs_valid
  }

  claim if are_inputs_valid and fits_as_is { succeeds }

  // A refusal blames the right thing.
  claim (fails :bad_position(_)) == not (old tree).has_position(position)
  claim if succeeds or fails :no_fit(_) { are_inputs_valid }
  claim if fails :invalid_tree(_) { not @is_valid(old tree) }
  claim if fails :invalid_paste(_) {
    any node in pasted { not @is_valid(node) }
  }

  levels = @levels_at(tree, position) catch problem { fail :bad_position(problem) }
  @check_inputs(tree, position[..position.size - 1], pasted)

  kinds = pasted.map(node => node.kind)
  var budget = Budget.new(work_limit)
  plan = {
    found = @caret_plan(levels, kinds, edit budget)
      else fail @caret_refusal(tree, position, levels, kinds, edit budget)
    @spend_on_pasting(found, position.size, edit budget)
    found
  } catch OverBudget(_) {
    fail :too_costly(position)
  }

  adjusted = @carry_out(take tree, position, pasted, plan, proof_only(levels))
  prove every climb: Climb<K, C> {
    if @is_pasted(adjusted, old tree, position, pasted, climb) { @is_valid(adjusted) }
  } by {
    @pasted_is_valid(adjusted, old tree, position, pasted, climb)
  }

  prove every climb: Climb<K, C> {
    every entry: (K, C?) {
      if @is_pasted(adjusted, old tree, position, pasted, climb) {
        @copies_in([adjusted], entry) == @copies_in([old tree], entry) + @copies_in(pasted, entry)
      }
    }
  } by {
    @pasted_keeps_copies(adjusted, old tree, position, pasted, climb, entry)
  }

  prove every climb: Climb<K, C> {
    if may_give_way and @is_pasted(adjusted, old tree, position, pasted, climb) {
      is_same_node(
        adjusted,
        climb.path_of_parent(position),
        old tree,
        position[..position.size - 1],
      )
    }
  } by {
    @pasted_keeps_blank(adjusted, old tree, position, pasted, climb)
  }

  insertion = plan.describe(adjusted, position)
  if pasted.is_empty() or not @is_in_blank(levels[0]) { return insertion }
  proof @plan_is_flat(plan, levels, kinds)
  @give_way(insertion, plan.path_of_blank(position), position[..position.size - 1])
}

// Returns the best way to paste these kinds, if there is one.
fn Schema.caret_plan(self, levels: [Gap<K>], pasted: [K], edit budget: Budget) -> CaretPlan<K>?
    fails OverBudget {
  require levels.size > 0

  spec paste = levels[0].with_paste(pasted)

  claim succeeds or budget.is_limited()
  claim if succeeds and result is some(plan) { @is_plan_for(plan, levels, pasted) }
  claim if @permits(paste.parent, paste.given) {
    succeeds
      and result is some(plan)
      and plan.left.size == 0
      and plans.adds_nothing(plan.top.plan.steps)
  }

  gap = levels[0]
  staying = if levels.size == 1 {
    @plan(gap, pasted, edit budget)
  } else {
    @plan_as_is(gap, pasted)
  }

  if staying is some(plan) {
    return CaretPlan { left: [], top: Placement { gap, from: 0, to: pasted.size, plan } }
  }

  if levels.size == 1 { return none }
  if pasted.size >= long_run and @level_for_run(levels, pasted, edit budget) is some(level) {
    return @plan_shares(levels, pasted, List.filled(level, Share {}), edit budget)
  }

  rough = @roughened_for(levels, pasted, edit budget)
  route = try routes.best_route(rough, levels, pasted, edit budget)
  plan = @plan_shares(levels, pasted, route.shares, edit budget)
  @moved_beside(rough, levels, pasted, route, plan, edit budget)
}

// Returns the plan that leaves a node for each of these shares.
fn Schema.plan_shares(
  self,
  levels: [Gap<K>],
  pasted: [K],
  shares: [Share],
  edit budget: Budget,
) -> CaretPlan<K> fails OverBudget {
  require levels.size > 0
  claim if succeeds { @is_plan_for(result, levels, pasted) } else { budget.is_limited() }

  var left = List<Pieces<K>>(), from: Size = 0, to: Size = pasted.size
  for level, share in shares {
    invariant left.size == level and @are_left(left, levels, pasted)
    invariant from == rest_from(left, level) and to == rest_to(left, level, pasted.size)

    pieces = @plan_pieces(levels[level], pasted, from, to, share, edit budget)
    from = pieces.rest_from
    to = pieces.rest_to
    left.push(pieces)
  }

  CaretPlan { left, top: @place(levels[shares.size], pasted, from, to, edit budget) }
}

// The pieces take their share from each end of the pasted nodes `from..to`.
fn Schema.plan_pieces(
  self,
  gap: Gap<K>,
  pasted: [K],
  from: Size,
  to: Size,
  share: Share,
  edit budget: Budget,
) -> Pieces<K> fails OverBudget {
  require (gap.has_first() or share.first == 0) and (gap.has_second() or share.second == 0)
  claim if succeeds { @are_placed(result, gap, pasted, from, to) } else { budget.is_limited() }

  var pieces = Pieces<K> { rest_from: from + share.first, rest_to: to - share.second }
  if gap.has_first() {
    pieces.first = @place(gap.in_first(), pasted, from, pieces.rest_from, edit budget)
  }

  if gap.has_second() {
    pieces.second = @place(gap.in_second(), pasted, pieces.rest_to, to, edit budget)
  }

  pieces
}

fn Schema.place(
  self,
  gap: Gap<K>,
  pasted: [K],
  from: Size,
  to: Size,
  edit budget: Budget,
) -> Placement<K> fails OverBudget {
  claim if succeeds { @is_placed(result, gap, pasted, from, to) } else { budget.is_limited() }

  plan = @plan(gap, pasted[from..to], edit budget) else panic("a route's stretches all fit")
  Placement { gap, from, to, plan }
}

// Pays in advance for all that a plan adds, and for the paths of the pieces.
fn Schema.spend_on_pasting(self, plan: CaretPlan<K>, position_size: Size, edit budget: Budget)
    fails OverBudget {
  claim if fails {
    budget.is_limited() and (plan.left.size > 0 or not plans.adds_nothing(plan.top.plan.steps))
  }

  for level, pieces in plan.left {
    depth = position_size - level
    budget.spend(2 * index_steps * depth)
    if pieces.first is some(first) { @spend_on_building(first.plan.steps, depth, edit budget) }
    if pieces.second is some(second) { @spend_on_building(second.plan.steps, depth, edit budget) }
  }

  @spend_on_building(plan.top.plan.steps, position_size - plan.left.size, edit budget)
}

// The node that the caret is in, with its children on each side.
data Sides<K: Key + Copy + Owned, C: Owned> {
  kind: K,
  content: C?,
  before: List<Node<K, C>>,
  after: List<Node<K, C>>,
}

fn Sides.of(take node: Node<K, C>, index: Int) -> Sides<K, C> {
  Node { kind, content, children } = take node
  var before = take children
  after = before.split_off(index)
  Sides { kind, content, before, after }
}

fn Schema.carry_out<K: Key + Copy + Owned, C: Copy + Owned>(
  self,
  take tree: Node<K, C>,
  position: [Int],
  pasted: [Node<K, C>],
  plan: CaretPlan<K>,
  levels: ProofOnly<List<Gap<K>>>,
) -> Node<K, C> {
  proved require @are_levels(levels, tree, position)
    and @is_plan_for(plan, levels, kinds_of(pasted))
  claim any climb: Climb<K, C> {
    @is_pasted(result, old tree, position, pasted, climb)
      and identical(climb.path_of_parent(position), plan.path_of_parent(position))
  }

  last = position.size - 1
  var ancestors = List<Node<K, C>>()
  var sides =
    Sides<K, C>.of(take_apart(take tree, position[..last], edit ancestors), position[last])
  spec var stages: [Stage<K, C>] = [sides.stage(0, pasted.size, plan.last_index(0))]
  for level, pieces in plan.left {
    invariant identical(
      stages[0],
      sides.stage(
        rest_from(plan.left, level),
        rest_to(plan.left, level, pasted.size),
        plan.last_index(level),
      ),
    )
    invariant identical(last_indexes(stages), plan.last_indexes(level))
    invariant (old tree).find(position[..last - level]) is some(original)
      and @is_reached(stages, original, position[last - level..], pasted)

    depth = last - 1 - level
    proof find_next(old tree, position, depth)
    spec original = (old tree).find(position[..depth]) else old tree
    prove @is_outside(levels[level + 1], levels[level], original, position[depth])
    outer = Sides<K, C>.of(ancestors.pop() else unreachable(), position[depth])
    sides = @leave(
      take sides,
      outer,
      pasted,
      pieces,
      proof_only(levels[level]),
      proof_only(stages[0]),
      proof_only(plan.last_index(level + 1)),
    )
    spec stages =
      [sides.stage(pieces.rest_from, pieces.rest_to, plan.last_index(level + 1))] + stages
    prove @is_reached(stages, original, position[depth..], pasted)
  }

  path = position[..last - plan.left.size]
  top = @fill(take sides, pasted, plan.top)
  spec filled = top
  adjusted = put_together(top, path, ancestors, proof_only(old tree))
  proof replaced_is_found(adjusted, old tree, path, filled)
  adjusted
}

// Puts a node's pieces on each side of the caret in its parent.
fn Schema.leave<K: Key + Copy + Owned, C: Copy + Owned>(
  self,
  take inner: Sides<K, C>,
  take parent: Sides<K, C>,
  pasted: [Node<K, C>],
  pieces: Pieces<K>,
  gap: ProofOnly<Gap<K>>,
  stage: ProofOnly<Stage<K, C>>,
  last_index: ProofOnly<Int>,
) -> Sides<K, C> {
  proved require identical(stage, inner.stage(stage.from, stage.to, pieces.last_index()))
    and inner.has_gap(gap)
  proved require @are_placed(pieces, gap, kinds_of(pasted), stage.from, stage.to)
  proved require not gap.is_split() or @may_split(gap.parent)
  claim result.kind == (old parent).kind and identical(result.content, (old parent).content)
  claim @is_left(
    stage,
    result.stage(pieces.rest_from, pieces.rest_to, last_index),
    (old parent).before,
    (old parent).after,
    pasted,
  )
  claim identical(
    kinds_of(result.before),
    kinds_of((old parent).before) + if gap.has_first() { [gap.parent] } else { [] },
  )
  claim identical(
    kinds_of(result.after),
    (if gap.has_second() { [gap.parent] } else { [] }) + kinds_of((old parent).after),
  )

  Sides { kind, content, before, after } = take inner
  var outer = take parent, unclaimed = take content
  if pieces.first is some(placement) {
    piece = Sides { kind, content: unclaimed.take(), before, after: [] }
    outer.before.push(@fill(piece, pasted, placement))
  }

  if pieces.second is some(placement) {
    piece = Sides { kind, content: unclaimed, before: [], after }
    outer.after.insert(0, @fill(piece, pasted, placement))
  }

  outer
}

// Returns the node with a stretch of the paste between its sides.
fn Schema.fill<K: Key + Copy + Owned, C: Copy + Owned>(
  self,
  take sides: Sides<K, C>,
  pasted: [Node<K, C>],
  placement: Placement<K>,
) -> Node<K, C> {
  proved require sides.has_gap(placement.gap)
    and @is_placed(placement, placement.gap, kinds_of(pasted), placement.from, placement.to)
  claim result.kind == (old sides).kind
  claim @is_filled(
    result,
    (old sides).stage(placement.from, placement.to, placement.last_index()),
    pasted,
  )

  stretch = pasted[placement.from..placement.to]
  Sides { kind, content, before, after } = take sides
  var given = take before
  given.extend(stretch)
  given.append(after)
  spec paste = placement.gap.with_paste(kinds_of(stretch))
  prove identical(kinds_of(stretch), kinds_of(pasted)[placement.from..placement.to])
  prove identical(paste.given, kinds_of(given))
  Node { kind, content, children: @follow(placement.plan, given, proof_only(paste)) }
}

// Works out the paths. It goes inward, since a piece's place depends on what's added around it.
fn CaretPlan.describe<K: Key + Copy + Owned, C: Owned>(
  self,
  take tree: Node<K, C>,
  position: [Int],
) -> CaretInsertion<K, C> {
  claim identical(result.tree, old tree) and result.removed is none

  var insertion = Insertion { tree, pasted: [], wrappers: [], fillers: [] }, splits = List<Split>()
  top_path = position[..position.size - 1 - @left.size]
  var first_path = copy top_path, second_path = copy top_path
  var around_first: read Placement<K> = @top
  var around_second: read Placement<K> = @top
  @top.describe(edit insertion, top_path)
  for pieces in reverse @left {
    if pieces.first is some(first) {
      first_path.push(around_first.index_before())
      first.describe(edit insertion, first_path)
      around_first = first
    }

    if pieces.second is some(second) {
      second_path.push(around_second.index_after())
      second.describe(edit insertion, second_path)
      around_second = second
      if pieces.first is not none {
        splits.push(Split { first: first_path, second: second_path })
      }
    }
  }

  // That's document order.
  insertion.pasted.sort()
  insertion.wrappers.sort()
  insertion.fillers.sort()
  Insertion { tree: adjusted, pasted, wrappers, fillers } = take insertion
  CaretInsertion { tree: adjusted, pasted, wrappers, fillers, splits }
}

fn Placement.describe<K: Key + Copy + Owned, C: Owned>(
  self,
  edit insertion: Insertion<K, C>,
  path: [Int],
) {
  insertion.describe(path, @plan.steps, @gap.before.size, @to - @from)
}

// The new indexes of the node's own children that are next to the caret.
fn Placement.index_before(self) -> Int { @plan.index_of(@gap.before.size - 1) }
fn Placement.index_after(self) -> Int { @plan.index_of(@gap.before.size + @to - @from) }
