import ./requests { Handover }
import ./schemas { Definition }

const box = 0
const bag = 1
const leaf = 2

test "a parent that shares a paste takes the stretch between where it starts and hands over" {
  schema = Schema<Int>.new([
    Definition { kind: box, children: Rule.one(bag).zero_or_more() },
    Definition { kind: bag, children: Rule.one(leaf).repeat(1, 2) },
    Definition { kind: leaf },
  ])

  // Of six leaves, the last can be handed over.
  onward = List<Cost?>.filled_by(7, column => if column == 5 { Cost {} } else { none })
  request = Request {
    parent: box,
    kinds: List<Rank?>.filled(6, leaf),
    paste_start: 0,
    paste_end: 6,
    filler_costs: [none, none, none],
    may_wrap: true,
    handovers: [Handover { finishes: [Cost {}], onward }],
  }

  var budget = Budget.new(none)
  estimates = Estimates.of(schema, request, edit budget)
  var search = StretchSearch<Int>.new(schema, request, estimates, edit budget)
  expect search.prospect() is none
  search.start_at(0, schema.ranked(box).children, Cost {}, edit budget)
  search.start_at(1, schema.ranked(box).children, Cost { fillers: 1 }, edit budget)
  expect search.prospect()?.priority.wrappers == 2 * 2

  while search.prospect() is not none {
    stop = search.step(edit budget) else continue
    if stop.column < 5 { continue }
    expect stop.column == 5 and search.start_before(stop) == 1
    expect stop.cost.wrappers == 2 * 2 and stop.cost.fillers == 1
    return
  }

  expect false
}
