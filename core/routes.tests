import random
import /tests/support/model { World }
import /tests/support/writer

// The levels around a caret in the middle of a section's only paragraph.
fn mid_paragraph() -> List<Gap<Text>> {
  [
    Gap { parent: "paragraph", before: ["text"], after: ["text"] },
    Gap { parent: "section", before: ["heading", "paragraph"], after: ["paragraph"] },
    Gap { parent: "doc", before: ["section"], after: ["section"] },
  ]
}

fn route_for(pasted: [Text]) -> Route? {
  var budget = Budget.new(none)
  best_route(writer.schema(), mid_paragraph(), pasted, edit budget)
}

test "a route leaves no more nodes than it has to" {
  expect route_for(["text"])?.shares == []
  expect route_for(["image"])?.shares == [Share {}]
  expect route_for(["section"])?.shares == [Share {}, Share {}]
}

test "a route shares a paste among the pieces of the nodes that it leaves" {
  expect route_for(["text", "text", "paragraph", "text"])?.shares == [Share { first: 2, second: 1 }]
  expect route_for(["list", "heading", "text"])?.shares
    == [Share { second: 1 }, Share { first: 1, second: 1 }]
}

test "a route pays for the fillers that a piece needs" {
  expect route_for(["section"])?.cost.without_ties()
    == Cost.of_leaving(is_split: true).times(2).plus(Cost.of_fillers(1))
}

test "there's no route for a node that no host can hold" {
  expect route_for(["paragraph", "doc"]) is none
}

const kind_count = 6

// Each kind holds a few of the next, so that a short paste overflows them.
fn cramped_world(edit rng: random.Rng) -> World {
  shapes = List<model.Shape>.filled_by(kind_count, kind => {
    if kind == kind_count - 1 { return :sequence([]) }
    held = model.random_shape(edit rng, [kind + 1, kind + 1, rng.below(kind_count)], rng.below(2))
    :repeat(held, rng.below(2), if kind == 0 { none } else { some(rng.between(2, 4)) })
  })

  World { shapes, needs_content: List.filled(kind_count, false) }
}

test "a route is as good with every limit dropped from the outlines and kept as a cap" {
  set_time_limit(120s)
  var rng = random.new(1), split_and_wrapped = 0
  for _ in 0..3000 {
    schema = cramped_world(edit rng).to_schema() catch _ { continue }
    levels = List.filled_by(3, level => Gap<Int> {
      parent: 2 - level,
      before: List.filled(rng.between(1, 2), 3 - level),
      after: List.filled(rng.between(1, 2), 3 - level),
    })

    kind = rng.between(2, 4)
    pasted = List.filled_by(rng.between(3, 12), _ => if rng.chance(0.9) {
      kind
    } else {
      rng.below(kind_count)
    })

    var budget = Budget.new(none)
    plain = Query<Int>.new(levels, pasted, may_wrap: true)
    due = find_route(schema, plain, edit budget)
    rough = schema.roughened(count_bound: 2, _ => true, edit budget)
    found = find_route(rough, Query { ..plain, runs: Frozen.of(schema.kinds()) }, edit budget)?.cost
    expect found.map(cost => cost.without_ties()) == due.map(route => route.cost.without_ties())
    if due is some(route) and route.has_split and route.cost.wrappers() > 0 {
      split_and_wrapped += 1
    }
  }

  expect split_and_wrapped > 500
}

test "a route is as good with the schema's nestings as without them" {
  set_time_limit(120s)
  var rng = random.new(2), wrapped = 0
  for _ in 0..4000 {
    schema = model.nesting_world(edit rng, kind_count).to_schema() catch _ { continue }
    first_split = rng.below(3)
    levels = List.filled_by(3, level => Gap<Int> {
      parent: if level < 2 { 1 } else { 0 },
      before: List.filled(rng.between(1, 2), if level == 0 { rng.between(2, 5) } else { 1 }),
      after: List.filled(Int(level >= first_split), 1),
    })

    var budget = Budget.new(none)
    pasted = List.filled_by(rng.between(2, 8), _ => rng.between(1, kind_count - 1))
    plain = Query<Int>.new(levels, pasted, may_wrap: true)
    due = find_route(schema, plain, edit budget)?.cost
    nested = Query { ..plain, pass: :second_with(Frozen.of(schema.nestings())) }
    expect find_route(schema, nested, edit budget)?.cost == due
    if due is some(cost) and cost.wrappers() > 1 and not schema.nestings().is_empty() {
      wrapped += 1
    }
  }

  expect wrapped > 100
}
