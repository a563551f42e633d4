import random
import /tests/model { Shape }

test "only a required part gives an estimate a filler to try" {
  optional = List.filled_by(50, kind => Rule.one(kind).optional())
  kinds = List.filled_by(51, kind => kind)
  outline = Outline<Int>.of(Rule<Int>.sequence(optional + [Rule.one(50)]), kinds)
  expect outline.moves(0).size == 51
  expect outline.filler_moves(0).map(move => move.kind) == [50]
}

// Gives every repeat that has no upper limit this one.
fn with_limit(shape: Shape, limit: Int) -> Shape {
  match shape {
    :one(_) => shape
    :sequence(parts) => :sequence(parts.map(part => with_limit(part, limit)))
    :choice(options) => :choice(options.map(option => with_limit(option, limit)))
    :repeat(body, least, most) => :repeat(with_limit(body, limit), least, most else limit)
  }
}

// Each state's moves, and whether it may end.
fn Outline.summary(self) -> List<(List<Move>, Bool)> {
  List.filled_by(@size(), state => (copy @moves(state), @may_end(state)))
}

test "limits that are out of reach change nothing that a search can see ahead" (seed: Int) {
  var rng = random.new(seed)
  kinds = [0, 1, 2]
  shape = model.random_shape(edit rng, kinds, 3)
  unlimited = Outline<Int>.of(model.to_rule(shape), kinds)
  limited = Outline<Int>.of(model.to_rule(with_limit(shape, 1_000_000)), kinds)
  expect limited.summary() == unlimited.summary()
}

fn Outline.allows(self, ranks: [Int]) -> Bool {
  var states = Set.of([0])
  for rank in ranks {
    moves = states.keys().flat_map(state => @moves(state).filter(move => move.kind == rank))
    states = Set.of(moves.map(move => Int(move.target)))
  }

  states.any(state => @may_end(state))
}

test "a huge count of one kind hides nothing that a rule says about the others" (seed: Int) {
  var rng = random.new(seed)
  shape = model.random_shape(edit rng, [0, 1], 2)
  huge = Rule.one(2).exactly(1_000_000).optional()
  outline = Outline<Int>.of(huge.then(model.to_rule(shape)), [0, 1, 2])
  for kinds in model.all_lists(2, 4) { expect outline.allows(kinds) == model.follows(shape, kinds) }
}
