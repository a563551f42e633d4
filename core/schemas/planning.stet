// Finds the plan that fits a paste into one parent, by asking for a search.

part of schemas

// The work to look up a kind.
const rank_steps = 20

// Returns the cheapest way to fit these kinds into a gap, if there is one.
fn Schema.plan(self, gap: Gap<K>, pasted: [K], edit budget: Budget) -> Plan<K>? fails OverBudget {
  spec paste = gap.with_paste(pasted)

  claim succeeds or budget.is_limited()
  claim if succeeds and result is some(plan) { plan.is_spelled_out() and @fits(paste, plan.parts) }
  claim if @permits(paste.parent, paste.given) {
    succeeds and result is some(plan) and plans.adds_nothing(plan.steps)
  }

  claim every other: List<Part<K>> {
    if succeeds and @fits(paste, other) {
      result is some(plan) and wrapper_count(plan.parts) <= wrapper_count(other)
    }
  }

  if @plan_as_is(gap, pasted) is some(plan) { return plan }

  // Most pastes need no wrapper, and it's much quicker to search without them.
  var request = try @request(gap, pasted, edit budget)
  if search.find_plan(self, request, edit budget) is some(plan) {
    proof @allowed_fits(request, paste, plan.parts)
    return plan
  }

  // The estimates can't see that a parent has reached a high limit, and the search would try every
  // way to wrap a long paste before it found that there's no room for any of it.
  if pasted.size > 1 and not @probe(gap, pasted[..1], may_wrap: true, edit budget) {
    proof @fit_has_start(gap, pasted[..1], pasted[1..])
    return none
  }

  request.may_wrap = true
  @count_runs(edit request, gap, pasted, edit budget)
  prove every other: List<Part<K>> {
    if @fits(paste, other) { request.is_met_by(self, other) }
  } by {
    @fit_is_allowed(request, paste, other)
  }

  plan = try search.find_plan(self, request, edit budget)

  // What the request allows is what the claims call a fit.
  proof @allowed_fits(request, paste, plan.parts)
  plan
}

// Returns the plan that adds nothing, if that fits. Where children can be read in many ways, a
// search takes far longer to find it.
fn Schema.plan_as_is(self, gap: Gap<K>, pasted: [K]) -> Plan<K>? {
  spec paste = gap.with_paste(pasted)

  claim (result is not none) == @permits(paste.parent, paste.given)
  claim if result is some(plan) {
    plan.is_spelled_out()
      and @fits(paste, plan.parts)
      and wrapper_count(plan.parts) == 0
      and plans.adds_nothing(plan.steps)
  }

  given = gap.before + pasted + gap.after
  parent = try @definition(gap.parent)
  if not parent.children.allows(given) { return none }
  proof @fits_as_given(paste)
  proof only_takes(given, given.size)
  Plan {
    steps: List.filled(given.size, :take_given),
    parts: proof_only(given_parts(given, given.size)),
  }
}

// Whether some paste that starts with these kinds would fit into a gap.
fn Schema.probe(self, gap: Gap<K>, start: [K], may_wrap: Bool, edit budget: Budget) -> Bool
    fails OverBudget {
  spec paste = Paste { ..gap.with_paste(start), is_unfinished: true }

  claim if succeeds {
    result == @may_start(gap.with_paste(start), may_wrap)
  } else {
    budget.is_limited()
  }

  request = Request {
    ..(@request(gap, start, edit budget) else return false),
    may_wrap,
    is_probe: true,
  }

  prove every other: List<Part<K>> {
    if @fits(paste, other) and (may_wrap or has_no_wrapper(other)) {
      request.is_met_by(self, other)
    }
  } by {
    @fit_is_allowed(request, paste, other)
  }

  plan = search.find_plan(self, request, edit budget) else return false
  proof @allowed_fits(request, paste, plan.parts)
  true
}

// Returns none if the parent's kind isn't defined.
fn Schema.request(self, gap: Gap<K>, pasted: [K], edit budget: Budget) -> Request? {
  claim (result is not none) == @definitions.has(gap.parent)
  claim if result is some(request) {
    @is_request_for(request, gap.with_paste(pasted))
      and not request.may_wrap
      and request.floor == no_cost
  }

  budget.count(rank_steps * (gap.before.size + pasted.size + gap.after.size + @definitions.size))
  Request {
    parent: try @rank(gap.parent),
    kinds: (gap.before + pasted + gap.after).map(kind => @rank(kind)),
    paste_start: gap.before.size,
    paste_end: gap.before.size + pasted.size,
    filler_costs: List.filled_by(@definitions.size, kind => @filler_cost(kind)),
  }
}

// The same for a parent with no children of its own.
internal fn Schema.bare_request(self, parent: Rank, pasted: [K], edit budget: Budget) -> Request {
  claim result.suits(self)

  gap = Gap { parent: @ranked_kinds[parent], before: [], after: [] }
  @request(gap, pasted, edit budget) else unreachable()
}
