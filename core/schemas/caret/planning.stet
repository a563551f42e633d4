// Plans a paste at a caret. A route says which of the nodes around the caret takes each stretch of
// the paste, and each of those is then fitted just as an insertion is.

part of schemas

// How the pasted nodes `from..to` are fitted into a gap.
data Placement<K: Key + Copy + Owned> { gap: Gap<K>, from: Size, to: Size, plan: Plan<K> }

// The same for each piece of a node that's left.
data Pieces<K: Key + Copy + Owned> {
  first: Placement<K>? = none,
  second: Placement<K>? = none,
  // The pasted nodes that remain for the nodes around it.
  rest_from: Size,
  rest_to: Size,
}

// The nodes that are left come innermost first, and `top` is the one that the caret ends up in.
data CaretPlan<K: Key + Copy + Owned> { left: List<Pieces<K>>, top: Placement<K> }

// Returns the best way to paste these kinds, if there is one.
fn Schema.caret_plan(self, levels: [Gap<K>], pasted: [K], edit budget: Budget) -> CaretPlan<K>?
    fails OverBudget {
  require levels.size > 0

  spec paste = levels[0].with_paste(pasted)

  claim succeeds or budget.is_limited()
  claim if succeeds and result is some(plan) { @is_plan_for(plan, levels, pasted) }
  claim if @permits(paste.parent, paste.given) {
    succeeds
      and result is some(plan)
      and plan.left.size == 0
      and plans.adds_nothing(plan.top.plan.steps)
  }

  gap = levels[0]
  staying = if levels.size == 1 {
    @plan(gap, pasted, edit budget)
  } else {
    @plan_as_is(gap, pasted)
  }

  if staying is some(plan) {
    return CaretPlan { left: [], top: Placement { gap, from: 0, to: pasted.size, plan } }
  }

  if levels.size == 1 { return none }
  if pasted.size >= long_run and @level_for_run(levels, pasted, edit budget) is some(level) {
    return @plan_shares(levels, pasted, List.filled(level, Share {}), edit budget)
  }

  rough = @roughened_for(levels, pasted, edit budget)
  route = try routes.best_route(rough, levels, pasted, edit budget)
  plan = @plan_shares(levels, pasted, route.shares, edit budget)
  @moved_beside(rough, levels, pasted, route, plan, edit budget)
}

// Returns the plan that leaves a node for each of these shares.
fn Schema.plan_shares(
  self,
  levels: [Gap<K>],
  pasted: [K],
  shares: [Share],
  edit budget: Budget,
) -> CaretPlan<K> fails OverBudget {
  require levels.size > 0
  claim if succeeds { @is_plan_for(result, levels, pasted) } else { budget.is_limited() }

  var left = List<Pieces<K>>(), from: Size = 0, to: Size = pasted.size
  for level, share in shares {
    invariant left.size == level and @are_left(left, levels, pasted)
    invariant from == rest_from(left, level) and to == rest_to(left, level, pasted.size)

    pieces = @plan_pieces(levels[level], pasted, from, to, share, edit budget)
    from = pieces.rest_from
    to = pieces.rest_to
    left.push(pieces)
  }

  CaretPlan { left, top: @place(levels[shares.size], pasted, from, to, edit budget) }
}

// The pieces take their share from each end of the pasted nodes `from..to`.
fn Schema.plan_pieces(
  self,
  gap: Gap<K>,
  pasted: [K],
  from: Size,
  to: Size,
  share: Share,
  edit budget: Budget,
) -> Pieces<K> fails OverBudget {
  require (gap.has_first() or share.first == 0) and (gap.has_second() or share.second == 0)
  claim if succeeds { @are_placed(result, gap, pasted, from, to) } else { budget.is_limited() }

  var pieces = Pieces<K> { rest_from: from + share.first, rest_to: to - share.second }
  if gap.has_first() {
    pieces.first = @place(gap.in_first(), pasted, from, pieces.rest_from, edit budget)
  }

  if gap.has_second() {
    pieces.second = @place(gap.in_second(), pasted, pieces.rest_to, to, edit budget)
  }

  pieces
}

fn Schema.place(
  self,
  gap: Gap<K>,
  pasted: [K],
  from: Size,
  to: Size,
  edit budget: Budget,
) -> Placement<K> fails OverBudget {
  claim if succeeds { @is_placed(result, gap, pasted, from, to) } else { budget.is_limited() }

  plan = @plan(gap, pasted[from..to], edit budget) else panic("a route's stretches all fit")
  Placement { gap, from, to, plan }
}
