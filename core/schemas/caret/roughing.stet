// A route has estimates for each of its hosts, and most of their work can go on the states of one
// high count, such as a table's rows. So it's found with the counts that don't matter left out of
// the outlines. That only makes the estimates rougher, and never changes what a route costs.

part of schemas

// A count below this adds too few states to matter.
const low_count = 16

// The work to copy one of an outline's moves, and to work out a new one for one part of its rule.
const copying_steps = 20
const outlining_steps = 10

// A count matters in a node around the caret, and in a kind that could hold a pasted node. The
// estimates lose count of any other children, which would be wrappers.
fn Schema.roughened_for(self, levels: [Gap<K>], pasted: [K], edit budget: Budget) -> Schema<K>
    fails OverBudget {
  claim succeeds or budget.is_limited()

  budget.spend(rank_steps * (levels.size + pasted.size))
  around = Set.of(levels.map(gap => gap.parent))
  held = Set.of(pasted)
  @roughened(
    low_count,
    definition => not around.has(definition.kind) and definition.children.most_of(held) == 0,
    edit budget,
  )
}

// Returns this schema with only the counts below a bound in the outlines of some kinds.
internal fn Schema.roughened(
  self,
  count_bound: Size,
  may_roughen: fn(Definition<K>) -> Bool,
  edit budget: Budget,
) -> Schema<K> fails OverBudget {
  claim succeeds or budget.is_limited()

  var outlines = List<Outline<K>>()
  for rank, outline in @outlines {
    budget.spend(copying_steps * (outline.move_count() + @most_parts))
    definition = @ranked(rank)
    if @can_roughen(outline.remainder(0), count_bound) and may_roughen(definition) {
      rough = Outline<K>.below(count_bound, definition.children, @ranked_kinds) else outline
      budget.count(
        outlining_steps * rough.size() * @definitions.size * definition.children.visit_count()
      )
      outlines.push(rough)
    } else {
      outlines.push(outline)
    }
  }

  Schema {
    definitions: @definitions,
    filler_weights: @filler_weights,
    ranked_kinds: @ranked_kinds,
    outlines,
    nestings: @nestings,
    most_parts: @most_parts,
  }
}

// Whether a rule has a count to drop, and dropping it wouldn't hide the fillers that it requires.
fn Schema.can_roughen(self, rule: Rule<K>, count_bound: Size) -> Bool {
  rough = rule.with_counts_below(count_bound)
  rough != rule and @cost_to_fill(rough) == @cost_to_fill(rule)
}
