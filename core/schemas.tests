// The aids for a long run, on runs that are short enough for the slow model, and a refusal's
// probes.

import random { Rng }
import ./estimates { Estimates }
import /tests/support/model { Bill, Shape, World }
import /tests/support/notation
import /tests/support/writer

const kind_count = 6

type Run { world: World, schema: Schema<Int>, gap: Gap<Int>, kind: Int, pasted: List<Int> }

// Each kind mostly holds a few of the next, and sometimes other children beside them.
fn cramped_shape(edit rng: Rng, kind: Int) -> Shape {
  if kind == kind_count - 1 { return :sequence([]) }
  any_kind = List.filled_by(kind_count, other => other)
  held = if rng.chance(0.7) {
    Shape.one(kind + 1)
  } else {
    model.random_shape(edit rng, [kind + 1, rng.below(kind_count)], 1)
  }

  least = rng.below(3)
  most = if kind == 0 or rng.chance(0.1) { none } else { some(least + rng.between(1, 2)) }
  var parts: List<Shape> = [:repeat(held, least, most)]
  if rng.chance(0.3) {
    parts.insert(rng.below(2), model.random_shape(edit rng, any_kind, 1))
  }

  :sequence(parts)
}

// Calls `visit` on pastes into kind 0 that are mostly of one kind.
fn each_run<E>(seed: Int, count: Int, visit: fn(Run) fails E) {
  var rng = random.new(seed)
  for _ in 0..count {
    world = World {
      shapes: List.filled_by(kind_count, kind => cramped_shape(edit rng, kind)),
      needs_content: List.filled_by(kind_count, _ => rng.chance(0.05)),
    }

    schema = world.to_schema() catch _ { continue }
    kind = rng.between(2, 4)
    pasted = List.filled_by(rng.between(3, 8), _ => if rng.chance(0.9) {
      kind
    } else {
      rng.below(kind_count)
    })

    gap = Gap<Int> {
      parent: 0,
      before: List.filled(rng.below(2), 1),
      after: List.filled(rng.below(2), 1),
    }

    visit(Run { world, schema, gap, kind, pasted })
  }
}

fn Run.lowest_price(self) -> model.Price {
  start = @gap.before.size
  @world.lowest_price(0, @gap.before + @pasted + @gap.after, start, start + @pasted.size)
}

fn as_bill(cost: Cost) -> Bill {
  Bill {
    wrappers: cost.wrappers(),
    fillers: cost.filler_nodes(),
    nested: cost.nested_ends() / ends_per_wrapper,
    distance: cost.distance(),
    ranks: cost.ranks,
  }
}

fn cost_of(request: Request, steps: [Step<Int>]) -> Cost {
  var cost = no_cost, column = 0, depth = 0
  for step in steps {
    match step {
      :take_given => column += 1
      :fill(kind) => cost = cost.plus(request.filler_cost(column, kind) else panic("it's a filler"))
      :open(kind) => {
        cost = cost.plus(Cost.of_wrapper_end(kind, in_parent: depth == 0).times(ends_per_wrapper))
        depth += 1
      }
      :close => depth -= 1
    }
  }

  cost
}

test "no plan is below the floor, and a search that rushes to it finds the best" {
  set_time_limit(120s)
  var reached = 0, missed = 0
  each_run(seed: 1, count: 5000, run => {
    var budget = Budget.new(none)
    floor = run.schema.floor_for(run.gap, run.pasted, run.kind, edit budget)
    plain = run.schema.request(run.gap, run.pasted, edit budget) else panic("kind 0 is defined")
    request = Request { ..plain, may_wrap: true, floor }
    plan = search.find_plan(run.schema, request, edit budget)
    lowest = run.lowest_price()
    expect plan.map(found => as_bill(cost_of(request, found.steps))) == lowest

    bill = lowest else return
    expect as_bill(floor) <= bill
    if as_bill(floor) == bill and bill.fillers > 0 { reached += 1 }
    if as_bill(floor) < bill and floor.wrapper_ends > 0 { missed += 1 }
  })

  expect reached > 100 and missed > 100
}

test "estimates that keep count of every limit are never too high" {
  set_time_limit(120s)
  var raised = 0
  each_run(seed: 2, count: 15_000, run => {
    var budget = Budget.new(none)
    plain = run.schema.request(run.gap, run.pasted, edit budget) else panic("kind 0 is defined")
    var request = Request { ..plain, may_wrap: true }
    rough = Estimates.of(run.schema, request, edit budget).at(0, none, 0)
    for wrapper in 0..kind_count {
      for kind in 0..kind_count {
        request.caps[(wrapper, kind)] = run.schema.most_children(wrapper, kind)
      }
    }

    plan = search.find_plan(run.schema, request, edit budget)
    lowest = run.lowest_price()
    expect plan.map(found => as_bill(cost_of(request, found.steps))) == lowest

    estimate = Estimates.of(run.schema, request, edit budget).at(0, none, 0)
    if lowest is some(bill) { expect estimate is some(cost) and as_bill(cost) <= bill }
    if estimate != rough { raised += 1 }
  })

  expect raised > 100
}

test "a run that's placed by counting goes where a search of every route would put it" {
  set_time_limit(120s)
  var placed = 0, rng = random.new(3)
  each_run(seed: 3, count: 25_000, run => {
    levels = List.filled_by(rng.between(2, 3), _ => {
      parent = rng.below(kind_count - 1)
      Gap<Int> {
        parent,
        before: List.filled(rng.between(1, 2), parent + 1),
        after: List.filled(rng.between(1, 2), parent + 1),
      }
    })

    var budget = Budget.new(none)
    level = run.schema.level_for_run(levels, run.pasted, edit budget) else return
    route = routes.best_route(run.schema, levels, run.pasted, edit budget)
    expect route?.shares.size == level
    expect route is some(best) and best.shares.all(share => share.second == 0)
    if level > 0 { placed += 1 }
  })

  expect placed > 100
}

test "nestings never change what the best plan costs" {
  set_time_limit(120s)
  var rng = random.new(4), used = List<Nesting>()
  for _ in 0..3000 {
    world = model.nesting_world(edit rng, kind_count)
    schema = world.to_schema() catch _ { continue }
    pasted = List.filled_by(rng.between(2, 7), _ => rng.between(1, kind_count - 1))
    gap = Gap<Int> { parent: 0, before: List.filled(rng.below(2), 1), after: [] }

    var budget = Budget.new(none)
    plain = schema.request(gap, pasted, edit budget) else panic("kind 0 is defined")
    request = Request { ..plain, may_wrap: true, pass: :second_with(Frozen.of(schema.nestings)) }
    plan = search.find_plan(schema, request, edit budget)
    lowest = Run { world, schema, gap, kind: 1, pasted }.lowest_price()
    expect plan.map(found => as_bill(cost_of(request, found.steps))) == lowest
    if lowest is some(bill) and bill.wrappers > 1 {
      used.push(schema.nestings.get(1) else continue)
    }
  }

  expect used.count(nesting => nesting.is_needless) > 100
  expect used.count(nesting => nesting.ends_at_opening == 2 and not nesting.is_needless) > 100
  expect used.count(nesting => nesting.ends_at_opening == 0) > 30
}

test "probes find how far a paste gets, and what could come next at any level" {
  var budget = Budget.new(none)
  schema = writer.schema()
  section = "section(heading paragraph(text:a text:b) paragraph)"
  before = notation.tree("doc({section} {section})")
  levels = schema.levels_at(before, [0, 1, 1])
  pasted: List<Text> = ["text", "paragraph", "doc", "text"]
  scope = schema.caret_scope(levels, pasted, edit budget)
  expect schema.longest_start(scope, pasted, edit budget) == 2
  expect schema.kinds_after(scope, pasted[..2], may_wrap: false, edit budget)
    == ["section", "heading", "paragraph", "list", "table", "figure", "link", "text"]
}
