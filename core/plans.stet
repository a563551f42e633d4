// What a search finds, and an insertion carries out.

import ./parts { Part }

pub type Step<K: Key + Copy + Owned> = take_given | fill(K) | open(K) | close

// The steps build the parent's new children from left to right. They're a flat list so that no
// depth of wrappers can overflow the stack.
pub data Plan<K: Key + Copy + Owned> { steps: List<Step<K>>, parts: ProofOnly<List<Part<K>>> }

pub spec fn Plan.is_spelled_out(self) -> Bool { identical(@steps, steps_for(@parts)) }

pub spec fn steps_for<K: Key + Copy + Owned>(parts: [Part<K>]) -> [Step<K>] {
  parts.flat_map(part => steps_of(part))
}

pub spec fn steps_of<K: Key + Copy + Owned>(part: Part<K>) -> [Step<K>] {
  match part.origin {
    :given => [Step<K>.take_given]
    :filler => [Step<K>.fill(part.kind)]
    :wrapper =>
      [Step<K>.open(part.kind)] + part.inside.flat_map(inner => steps_of(inner)) + [Step<K>.close]
  }
}
