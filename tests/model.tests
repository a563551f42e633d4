// A slow, plain version of the package, written from the spec. It shares no code with the real one.

import allowed { Definition, Rule, Schema }
import random { Rng }

pub type Shape = one(Int) | sequence(List<Shape>) | choice(List<Shape>) | repeat(Shape, Int, Int?)

// Says the same thing with the package's own functions.
pub fn to_rule(shape: Shape) -> Rule<Int> {
  match shape {
    :one(kind) => Rule.one(kind)
    :sequence(parts) => Rule.sequence(parts.map(to_rule))
    :choice(options) => Rule.choice(options.map(to_rule))
    :repeat(body, least, most) => to_rule(body).repeat(least, most)
  }
}

pub fn random_shape(edit rng: Rng, kind_count: Int, depth: Int) -> Shape {
  form = if depth == 0 { 0 } else { rng.below(7) }
  match form {
    0 => :one(rng.below(kind_count))
    1 | 2 =>
      :sequence(List.filled_by(rng.below(4), _ => random_shape(edit rng, kind_count, depth - 1)))
    3 | 4 =>
      :choice(List.filled_by(1 + rng.below(3), _ => random_shape(edit rng, kind_count, depth - 1)))
    else => {
      least = rng.below(3)
      most = if rng.chance(0.5) { none } else { some(least + rng.below(4)) }
      :repeat(random_shape(edit rng, kind_count, depth - 1), least, most)
    }
  }
}

pub fn follows(shape: Shape, kinds: [Int]) -> Bool {
  ends(shape, kinds, Set.of([0])).has(kinds.size)
}

// Returns where a match of the shape can end, if it begins at one of `starts`.
fn ends(shape: Shape, kinds: [Int], starts: Set<Int>) -> Set<Int> {
  var found = Set<Int>()
  match shape {
    :one(kind) => for at in starts {
      if kinds.get(at) == kind { found.add(at + 1) }
    }
    :sequence(parts) => {
      found = starts
      for part in parts { found = ends(part, kinds, found) }
    }
    :choice(options) => for option in options { found.add_all(ends(option, kinds, starts)) }
    :repeat(body, least, most) => {
      var reached = starts
      for count in 0..=(most else least + kinds.size) {
        if count >= least { found.add_all(reached) }
        reached = ends(body, kinds, reached)
      }
    }
  }

  found
}

// Returns every list of at most `longest` kinds.
pub fn all_lists(kind_count: Int, longest: Int) -> List<List<Int>> {
  var lists: List<List<Int>> = [[]]
  if longest == 0 { return lists }
  for rest in all_lists(kind_count, longest - 1) {
    for kind in 0..kind_count { lists.push(rest + [kind]) }
  }

  lists
}
