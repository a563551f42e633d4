// A wrapper would rather go beside a node of its own kind that the paste left than directly inside
// it. That's settled last, when it's known which nodes are left, and only if there's such a
// wrapper.

part of schemas

// Returns a plan that's as good as this one, with as few such wrappers as can be found. `rough` is
// the schema that its route was found in.
fn Schema.moved_beside(
  self,
  rough: Schema<K>,
  levels: [Gap<K>],
  pasted: [K],
  route: Route,
  take plan: CaretPlan<K>,
  edit budget: Budget,
) -> CaretPlan<K> fails OverBudget {
  proved require @is_plan_for(plan, levels, pasted) and levels.size > 0
  claim if succeeds { @is_plan_for(result, levels, pasted) } else { budget.is_limited() }

  if plan.wrappers_in_own_kind() == 0 { return plan }

  // A route may keep nodes inside by giving them another kind of wrapper, which `insert`'s rules
  // then don't choose. If so, it's tried again with only the kinds that they did choose.
  var best = take plan
  for spared in [Set.of(@ranked_kinds), best.kinds_of_wrapper()] {
    budget.spend(counting_steps * route.shares.size * (@definitions.size + @most_parts))
    shunned = levels[..route.shares.size].map(gap => @shunned_by(gap.parent, spared))
    beside = routes.least_shunned(rough, levels, pasted, route, shunned, edit budget)
    other = @plan_shares(levels, pasted, beside.shares, edit budget)
    if other.wrappers_in_own_kind() < best.wrappers_in_own_kind() { best = other }
    if best.wrappers_in_own_kind() == beside.cost.shunned_wrappers() { break }
  }

  best
}

// A node that could hold its own kind shuns that, and any other that isn't spared.
fn Schema.shunned_by(self, holder: K, spared: Set<K>) -> Set<Rank> {
  if @definitions[holder].children.most_of(Set.of([holder])) == 0 { return Set() }
  kinds = @ranked_kinds.filter(kind => kind == holder or not spared.has(kind))
  Set.of(kinds.filter_map(kind => @rank(kind)))
}

fn CaretPlan.wrappers_in_own_kind(self) -> Int {
  @pieces().sum(piece => piece.outer_wrappers().count(kind => kind == piece.gap.parent))
}

fn CaretPlan.kinds_of_wrapper(self) -> Set<K> {
  Set.of(@top.outer_wrappers() + @pieces().flat_map(piece => piece.outer_wrappers()))
}

fn CaretPlan.pieces(self) -> List<read Placement<K>> {
  var found = List<read Placement<K>>()
  for pieces in @left {
    if pieces.first is some(first) { found.push(first) }
    if pieces.second is some(second) { found.push(second) }
  }

  found
}

// Returns the kind of each wrapper that's directly inside the node.
fn Placement.outer_wrappers(self) -> List<K> {
  var kinds = List<K>(), depth = 0
  for step in @plan.steps {
    match step {
      :open(kind) => {
        if depth == 0 { kinds.push(kind) }
        depth += 1
      }
      :close => depth -= 1
      :take_given | :fill(_) => {}
    }
  }

  kinds
}
