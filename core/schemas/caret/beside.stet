// A wrapper would rather go beside a node of its own kind that the paste left than directly inside
// it. That's settled last, when it's known which nodes are left, and only if there's such a
// wrapper.

part of schemas

// Returns a plan that's as good as this one, with as few such wrappers as can be found. `rough` is
// the schema that its route was found in.
fn Schema.moved_beside(
  self,
  rough: Schema<K>,
  levels: [Gap<K>],
  pasted: [K],
  route: Route,
  take plan: CaretPlan<K>,
  edit budget: Budget,
) -> CaretPlan<K> fails OverBudget {
  proved require @is_plan_for(plan, levels, pasted) and levels.size > 0
  claim if succeeds { @is_plan_for(result, levels, pasted) } else { budget.is_limited() }

  if plan.wrappers_in_own_kind() == 0 { return plan }
  chosen = plan.kinds_of_wrapper()

  // No route has fewer such wrappers than this one, so a plan that has as few is the best.
  beside = @route_beside(rough, levels, pasted, route, stand_ins: [], edit budget)
  best = plan.or_better(@plan_shares(levels, pasted, beside.shares, edit budget))
  if best.wrappers_in_own_kind() == beside.cost.shunned_wrappers() { return best }

  // That route kept nodes inside by giving them another kind of wrapper, which `insert`'s rules
  // then didn't choose. So the last try also shuns every kind that they didn't choose for the first
  // plan.
  stand_ins = @ranked_kinds.filter(kind => not chosen.has(kind))
  stricter = @route_beside(rough, levels, pasted, route, stand_ins, edit budget)
  best.or_better(@plan_shares(levels, pasted, stricter.shares, edit budget))
}

// Returns a route that's as good as this one, with the fewest wrappers that are shunned by the
// nodes that it leaves.
fn Schema.route_beside(
  self,
  rough: Schema<K>,
  levels: [Gap<K>],
  pasted: [K],
  route: Route,
  stand_ins: [K],
  edit budget: Budget,
) -> Route fails OverBudget {
  claim succeeds or budget.is_limited()

  budget.spend(counting_steps * route.shares.size * (@definitions.size + @most_parts))
  shunned = levels[..route.shares.size].map(gap => @shunned_by(gap.parent, stand_ins))
  routes.least_shunned(rough, levels, pasted, route, shunned, edit budget)
}

// A node that could hold its own kind shuns that, and the kinds that might stand in for it.
fn Schema.shunned_by(self, holder: K, stand_ins: [K]) -> Set<Rank> {
  if @definitions[holder].children.most_of(Set.of([holder])) == 0 { return Set() }
  Set.of(([holder] + stand_ins).filter_map(kind => @rank(kind)))
}

// Keeps this plan, unless the other has fewer wrappers directly inside their own kind.
fn CaretPlan.or_better(take self, take other: CaretPlan<K>) -> CaretPlan<K> {
  claim identical(result, old self) or identical(result, old other)

  if other.wrappers_in_own_kind() < @wrappers_in_own_kind() { other } else { self }
}

fn CaretPlan.wrappers_in_own_kind(self) -> Int {
  @pieces().sum(piece => piece.outer_wrappers().count(kind => kind == piece.gap.parent))
}

fn CaretPlan.kinds_of_wrapper(self) -> Set<K> {
  Set.of(@top.outer_wrappers() + @pieces().flat_map(piece => piece.outer_wrappers()))
}

fn CaretPlan.pieces(self) -> List<read Placement<K>> {
  var found = List<read Placement<K>>()
  for pieces in @left {
    if pieces.first is some(first) { found.push(first) }
    if pieces.second is some(second) { found.push(second) }
  }

  found
}

// Returns the kind of each wrapper that's directly inside the node.
fn Placement.outer_wrappers(self) -> List<K> {
  var kinds = List<K>(), depth = 0
  for step in @plan.steps {
    match step {
      :open(kind) => {
        if depth == 0 { kinds.push(kind) }
        depth += 1
      }
      :close => depth -= 1
      :take_given | :fill(_) => {}
    }
  }

  kinds
}
