import random
import ./schemas { Definition }
import /tests/support/model

const kind_count = 6

test "reading children before and after a gap costs what the slow model says" {
  var rng = random.new(1), filled = 0
  for _ in 0..2000 {
    world = model.random_world(edit rng, kind_count)
    schema = world.to_schema() catch _ { continue }
    before = List.filled_by(rng.below(3), _ => rng.between(1, 2))
    after = List.filled_by(rng.below(3), _ => rng.between(1, 2))

    var reader = Reader<Int>.new(schema), budget = Budget.new(none), fillers = List<Int>()
    for start in reader.readings(0, schema.ranked(0).children, before, edit budget) {
      finish = reader.cost_to_finish(0, start.rest, after, edit budget) else continue
      fillers.push(start.cost.plus(finish).filler_nodes())
    }

    expect fillers.min() == world.lowest_price(0, before + after, 0, 0)?.fillers
    if fillers.min() is some(count) and count > 0 { filled += 1 }
  }

  expect filled > 100
}

test "a high least count of one kind is read in only one way" {
  rule = Rule.one(1).exactly(1_000_000)
  schema = Schema<Int>.new([Definition { kind: 0, children: rule }, Definition { kind: 1 }])
  var reader = Reader<Int>.new(schema), budget = Budget.new(100_000)
  expect reader.readings(0, rule, [1, 1, 1], edit budget).size == 1
  expect reader.cost_to_finish(0, rule, [1, 1, 1], edit budget)?.filler_nodes() == 999_997
}
