// What a search finds, and an insertion carries out.

import ./terms/parts { Part, index_holding, reach, wrapper_count, wrappers_in }

pub type Step<K: Key + Copy + Owned> = take_given | fill(K) | open(K) | close

// The steps build the parent's new children from left to right. They're a flat list so that no
// depth of wrappers can overflow the stack.
pub data Plan<K: Key + Copy + Owned> { steps: List<Step<K>>, parts: ProofOnly<List<Part<K>>> }

// Returns the index among the parent's new children of the one that is, or holds, a given node.
pub fn Plan.index_of(self, given: Int) -> Int {
  spec is_flat = given >= 0 and @is_flat_before(given + 1)

  claim given >= 0
  claim if is_flat { result == index_holding(@parts, given) }

  var index = 0, depth = 0, taken = 0
  for at, step in @steps {
    invariant if is_flat {
      depth == 0
        and index == at
        and at <= @parts.size
        and taken == reach(@parts, at, 0)
        and taken <= given
        and (every part in @parts[..at] { part.to <= given })
        and identical(@steps[at..], steps_for(@parts[at..]))
    }

    proof first_steps(@parts[min(at, @parts.size)..])
    match step {
      :take_given if taken == given => return index
      :take_given => taken += 1
      :fill(_) => {}
      :open(_) => depth += 1
      :close => depth -= 1
    }

    if depth == 0 { index += 1 }
  }

  panic("a plan takes every given node")
}

pub spec fn Plan.is_spelled_out(self) -> Bool {
  @parts.size <= Size.max_items() and identical(@steps, steps_for(@parts))
}

// No wrapper starts before this given node, so each step up to there makes one child.
pub spec fn Plan.is_flat_before(self, end: Int) -> Bool {
  @is_spelled_out() and every at, part in @parts {
    part.from == reach(@parts, at, 0)
      and (part.from >= end
        or (part.origin is not :wrapper and part.to == part.from + Int(part.origin is :given)))
  }
}

pub spec fn steps_for<K: Key + Copy + Owned>(parts: [Part<K>]) -> [Step<K>] {
  parts.flat_map(part => steps_of(part))
}

pub spec fn steps_of<K: Key + Copy + Owned>(part: Part<K>) -> [Step<K>] {
  match part.origin {
    :given => [Step<K>.take_given]
    :filler => [Step<K>.fill(part.kind)]
    :wrapper =>
      [Step<K>.open(part.kind)] + part.inside.flat_map(inner => steps_of(inner)) + [Step<K>.close]
  }
}

pub spec fn adds_nothing<K: Key + Copy + Owned>(steps: [Step<K>]) -> Bool {
  every step in steps { step is :take_given }
}

pub spec fn opening_count<K: Key + Copy + Owned>(steps: [Step<K>]) -> Int {
  steps.count(step => step is :open(_))
}

pub proof fn each_wrapper_opens<K: Key + Copy + Owned>(parts: [Part<K>]) {
  claim opening_count(steps_for(parts)) == wrapper_count(parts)

  prove every part in parts { opening_count(steps_of(part)) == wrappers_in(part) } by {
    wrapper_opens(part)
  }

  openings_add_up(parts)
}

proof fn wrapper_opens<K: Key + Copy + Owned>(part: Part<K>) {
  claim opening_count(steps_of(part)) == wrappers_in(part)

  prove every inner in part.inside { opening_count(steps_of(inner)) == wrappers_in(inner) } by {
    wrapper_opens(inner)
  }

  openings_add_up(part.inside)
}

proof fn openings_add_up<K: Key + Copy + Owned>(parts: [Part<K>]) {
  require every part in parts { opening_count(steps_of(part)) == wrappers_in(part) }
  claim opening_count(steps_for(parts)) == wrapper_count(parts)

  if parts.size > 0 { openings_add_up(parts[..parts.size - 1]) }
}

proof fn first_steps<K: Key + Copy + Owned>(parts: [Part<K>]) {
  claim parts.size == 0 or identical(steps_for(parts), steps_of(parts[0]) + steps_for(parts[1..]))
}
