// Starts a search again, with better estimates, if its first pass takes too long.
//
// The better estimates come from the schema's nestings (nesting.stet). They can change which of two
// equally good plans is found, and they don't help every paste. So a first pass goes without them,
// and a second only has them if they raise its estimate. This goes for a plan and for a route.

import ./budgets { Budget, OverBudget, WorkLimit }
import ./nesting { Nesting }
import ./requests { Request }
import ./schemas { Rank, Schema }

// The work that's enough for a search whose estimates are good, and more for each column.
const patience_steps = 10_000_000
const column_patience_steps = 10_000

// Only a first pass is ever given up.
pub type Pass = first | second_plain | second_with(Frozen<Map<Rank, Nesting>>)

pub fn Pass.nesting(self, kind: Rank) -> Nesting? {
  :second_with(nestings) = self else return none
  try nestings.get(kind)
}

// What a pass is guided by.
pub trait Guide {
  // The fewest wrapper ends that it allows a whole answer, or 0 if it allows no answer.
  fewest_wrapper_ends(self) -> Size
}

// A first pass that's given up after this many steps.
pub type Trial { patience: WorkLimit, estimate: Size }

// Returns none if a search for this request should go on however long it takes.
pub fn Trial.of<K: Key + Copy + Owned, G: Guide>(
  schema: Schema<K>,
  request: Request,
  guide: G,
) -> Trial? {
  could_gain = request.may_wrap and not request.is_probe and not schema.nestings().is_empty()
  if request.pass is not :first or not could_gain { return none }
  Trial {
    patience: patience_steps + column_patience_steps * request.kinds.size,
    estimate: guide.fewest_wrapper_ends(),
  }
}

// A search that has to start again is given the guide for its second pass, if that's been made.
pub type Outcome<Answer: Owned, G: Owned> = finished(Answer) | start_again(Pass, G?)

// Runs `search` on what has been made ready for it. If that runs out of patience, `guide_for` says
// what the nestings would do for it.
internal inline fn Trial.run<K: Key + Copy + Owned, Ready, Answer: Owned, G: Guide + Owned>(
  self,
  schema: Schema<K>,
  take ready: Ready,
  edit budget: Budget,
  search: fn(take Ready, edit Budget) -> Answer fails OverBudget,
  guide_for: fn(Pass, edit Budget) -> G fails OverBudget,
) -> Outcome<Answer, G> fails OverBudget {
  var attempt = budget.attempt(@patience)
  answer = search(ready, edit attempt) catch _ {
    budget.pay_for(attempt)
    nested = Pass.second_with(Frozen.of(schema.nestings()))
    guide = guide_for(nested, edit budget)
    if guide.fewest_wrapper_ends() > @estimate { return :start_again(nested, guide) }
    return :start_again(:second_plain, none)
  }

  budget.pay_for(attempt)
  :finished(answer)
}
