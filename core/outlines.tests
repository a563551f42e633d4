import random { Rng }
import /tests/support/model { Shape }

test "only a required part gives an estimate a filler to try" {
  optional = List.filled_by(50, kind => Rule.one(kind).optional())
  kinds = List.filled_by(51, kind => kind)
  outline = Outline<Int>.of(Rule<Int>.sequence(optional + [Rule.one(50)]), kinds)
  expect outline.moves(0).size == 51
  expect outline.filler_moves(0).map(move => move.kind) == [50]
}

// Gives every repeat that has no upper limit this one.
fn with_limit(shape: Shape, limit: Int) -> Shape {
  match shape {
    :one(_) => shape
    :sequence(parts) => :sequence(parts.map(part => with_limit(part, limit)))
    :choice(options) => :choice(options.map(option => with_limit(option, limit)))
    :repeat(body, least, most) => :repeat(with_limit(body, limit), least, most else limit)
  }
}

// Each state's moves, and whether it may end.
fn Outline.summary(self) -> List<(List<Move>, Bool)> {
  List.filled_by(@size(), state => (copy @moves(state), @may_end(state)))
}

test "limits that are out of reach change nothing that a search can see ahead" (seed: Int) {
  var rng = random.new(seed)
  kinds = [0, 1, 2]
  shape = model.random_shape(edit rng, kinds, 3)
  unlimited = Outline<Int>.of(model.to_rule(shape), kinds)
  limited = Outline<Int>.of(model.to_rule(with_limit(shape, 1_000_000)), kinds)
  expect limited.summary() == unlimited.summary()
}

fn Outline.allows(self, ranks: [Int]) -> Bool {
  var states = Set.of([0])
  for rank in ranks {
    moves = states.keys().flat_map(state => @moves(state).filter(move => move.kind == rank))
    states = Set.of(moves.map(move => Int(move.target)))
  }

  states.any(state => @may_end(state))
}

test "a huge count of one kind hides nothing that a rule says about the others" (seed: Int) {
  var rng = random.new(seed)
  shape = model.random_shape(edit rng, [0, 1], 2)
  huge = Rule.one(2).exactly(1_000_000).optional()
  outline = Outline<Int>.of(huge.then(model.to_rule(shape)), [0, 1, 2])
  for kinds in model.all_lists(2, 4) { expect outline.allows(kinds) == model.follows(shape, kinds) }
}

// Raises some of the counts, to either side of the bounds at which an outline drops them.
fn with_raised_counts(edit rng: Rng, shape: Shape) -> Shape {
  match shape {
    :one(_) => shape
    :sequence(parts) => :sequence(parts.map(part => with_raised_counts(edit rng, part)))
    :choice(options) => :choice(options.map(option => with_raised_counts(edit rng, option)))
    :repeat(body, least, most) => {
      rise = count_bounds[rng.below(count_bounds.size)] - 2
      :repeat(
        with_raised_counts(edit rng, body),
        if rng.chance(0.3) { least + rise } else { least },
        most.map(limit => limit + rise),
      )
    }
  }
}

test "an outline has a state for each remainder, as its counts run down" {
  var rng = random.new(1), bounds = Set<Size>(), budget = Budget.new(none)
  kinds = [0, 1, 2]
  for _ in 0..500 {
    parts =
      List.filled_by(1 + rng.below(1 << rng.below(9)), _ => model.random_shape(edit rng, kinds, 3))
    rule = model.to_rule(with_raised_counts(edit rng, :sequence(parts)))
    outline = Outline<Int>.of(rule, kinds)
    bounds.add(outline.count_bound)
    var remainder = rule
    for _ in 0..300 {
      nexts = automata.successors(remainder, kinds)
      state = outline.state_for(remainder, edit budget)
      expect nexts.all(next => outline.moves(state).any(move => move.kind == next.kind))
      expect outline.may_end(state) or not remainder.may_end()
      remainder = (rng.choice(nexts) else break).rest
    }
  }

  expect bounds.keys().sorted().reversed() == count_bounds + [0]
}
