import ./rules { Rule }
import ./schemas { Definition }

const section = 0
const heading = 1

type FixedGuide { wrapper_ends: Size }

FixedGuide is Guide {
  fn fewest_wrapper_ends(self) -> Size { @wrapper_ends }
}

// Tries a search that takes this many steps, with patience for 100 and an estimate of 4.
fn outcome_of(
  steps: Int,
  nested_estimate: Size,
  limit: WorkLimit? = none,
) -> Outcome<Int, FixedGuide> {
  schema = Schema<Int>.new([
    Definition {
      kind: section,
      children: Rule.one(heading).then(Rule.one(section).zero_or_more()),
    },
    Definition { kind: heading },
  ])

  var budget = Budget.new(limit)
  Trial { patience: 100, estimate: 4 }.run(
    schema,
    steps,
    edit budget,
    search: (needed, work) => {
      work.spend(needed)
      needed
    },
    guide_for: (_, _) => FixedGuide { wrapper_ends: nested_estimate },
  )
}

test "a first pass that ends within its patience gives the answer" {
  expect outcome_of(100, nested_estimate: 6) == :finished(100)
}

test "a second pass has the nestings only if they raise the estimate" {
  expect outcome_of(101, nested_estimate: 4) == :start_again(:second_plain, none)
  expect outcome_of(101, nested_estimate: 5) is :start_again(pass, some(_))
    and pass.nesting(section) is not none
}

test "a first pass that runs out of the caller's limit isn't started again" {
  expect outcome_of(each(51, 101), nested_estimate: 6, limit: 50) fails OverBudget {}
}
