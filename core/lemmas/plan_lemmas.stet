// How a plan's steps spell out its parts, and why each wrapper opens once.

part of plans

pub spec fn Plan.is_spelled_out(self) -> Bool {
  @parts.size <= Size.max_items() and identical(@steps, steps_for(@parts))
}

// No wrapper starts before this given node, so each step up to there makes one child.
pub spec fn Plan.is_flat_before(self, end: Int) -> Bool {
  @is_spelled_out() and every at, part in @parts {
    part.from == reach(@parts, at, 0)
      and (part.from >= end
        or (part.origin is not :wrapper and part.to == part.from + Int(part.origin is :given)))
  }
}

pub spec fn steps_for<K: Key + Copy + Owned>(parts: [Part<K>]) -> [Step<K>] {
  parts.flat_map(part => steps_of(part))
}

pub spec fn steps_of<K: Key + Copy + Owned>(part: Part<K>) -> [Step<K>] {
  match part.origin {
    :given => [Step<K>.take_given]
    :filler => [Step<K>.fill(part.kind)]
    :wrapper =>
      [Step<K>.open(part.kind)] + part.inside.flat_map(inner => steps_of(inner)) + [Step<K>.close]
  }
}

pub spec fn adds_nothing<K: Key + Copy + Owned>(steps: [Step<K>]) -> Bool {
  every step in steps { step is :take_given }
}

pub spec fn opening_count<K: Key + Copy + Owned>(steps: [Step<K>]) -> Int {
  steps.count(step => step is :open(_))
}

pub proof fn each_wrapper_opens<K: Key + Copy + Owned>(parts: [Part<K>]) {
  claim opening_count(steps_for(parts)) == wrapper_count(parts)

  prove every part in parts { opening_count(steps_of(part)) == wrappers_in(part) } by {
    wrapper_opens(part)
  }

  openings_add_up(parts)
}

proof fn wrapper_opens<K: Key + Copy + Owned>(part: Part<K>) {
  claim opening_count(steps_of(part)) == wrappers_in(part)

  prove every inner in part.inside { opening_count(steps_of(inner)) == wrappers_in(inner) } by {
    wrapper_opens(inner)
  }

  openings_add_up(part.inside)
}

proof fn openings_add_up<K: Key + Copy + Owned>(parts: [Part<K>]) {
  require every part in parts { opening_count(steps_of(part)) == wrappers_in(part) }
  claim opening_count(steps_for(parts)) == wrapper_count(parts)

  if parts.size > 0 { openings_add_up(parts[..parts.size - 1]) }
}

proof fn first_steps<K: Key + Copy + Owned>(parts: [Part<K>]) {
  claim parts.size == 0 or identical(steps_for(parts), steps_of(parts[0]) + steps_for(parts[1..]))
}
