import random
import /tests/support/model
import ./requests { Handover }
import ./schemas { Definition }

const box = 0
const bag = 1
const leaf = 2

test "a parent that shares a paste takes the stretch between where it starts and hands over" {
  schema = Schema<Int>.new([
    Definition { kind: box, children: Rule.one(bag).zero_or_more() },
    Definition { kind: bag, children: Rule.one(leaf).repeat(1, 2) },
    Definition { kind: leaf },
  ])

  // Of six leaves, the last can be handed over.
  onward = List<Cost?>.filled_by(7, column => if column == 5 { no_cost } else { none })
  request = Request {
    parent: box,
    kinds: List<Rank?>.filled(6, leaf),
    paste_start: 0,
    paste_end: 6,
    filler_costs: [none, none, none],
    may_wrap: true,
    handovers: [Handover { finishes: [no_cost], onward }],
  }

  var budget = Budget.new(none)
  estimates = Estimates.of(schema, request, edit budget)
  var search = StretchSearch<Int>.new(schema, request, estimates, edit budget)
  expect search.prospect() is none
  search.start_at(0, schema.ranked(box).children, no_cost, edit budget)
  search.start_at(1, schema.ranked(box).children, Cost.of_fillers(1), edit budget)
  expect search.prospect()?.priority.wrapper_ends == 2 * ends_per_wrapper

  while search.prospect() is not none {
    stop = search.step(edit budget) else continue
    if stop.column < 5 { continue }
    expect stop.column == 5 and search.start_before(stop) == 1
    expect stop.cost.wrapper_ends == 2 * ends_per_wrapper and stop.cost.filler_nodes() == 1
    return
  }

  expect false
}

// Returns what the best plan costs, by a search that starts with this many setbacks.
fn lowest_cost(schema: Schema<Int>, request: Request, setbacks: Int) -> Cost? {
  var budget = Budget.new(none)
  var search =
    Search<Int>.new(schema, request, Estimates.of(schema, request, edit budget), edit budget)
  search.setbacks = setbacks
  search.start_frame(parent_frame)
  loop {
    match search.step(edit budget) {
      :out_of_tasks => return none
      :finished(id) => return search.kept[id].cost
      :in_parent(_) | :elsewhere => {}
    }
  }
}

test "a sweep finds a plan that's just as cheap, whether or not it takes in the paste" {
  var rng = random.new(1), wrapped = 0
  for _ in 0..3000 {
    schema = model.random_world(edit rng, 6).to_schema() catch _ { continue }
    own = List.filled_by(2, _ => List.filled_by(rng.below(3), _ => rng.between(1, 2)))
    pasted = List.filled_by(rng.between(1, 5), _ => rng.between(1, 5))
    var budget = Budget.new(none)
    request = Request {
      ..schema.bare_request(0, own[0] + pasted + own[1], edit budget),
      paste_start: own[0].size,
      paste_end: own[0].size + pasted.size,
      may_wrap: true,
    }

    due = lowest_cost(schema, request, 0)
    expect lowest_cost(schema, request, 2 * allowed_setbacks) == due
    expect lowest_cost(schema, request, 2 * paste_allowances * allowed_setbacks) == due
    if due is some(cost) and cost.wrapper_ends > 0 and cost.filler_nodes() > 0 { wrapped += 1 }
  }

  expect wrapped > 100
}
