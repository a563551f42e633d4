// What a search finds, and an insertion carries out.

part lemmas/plan_lemmas

import ./terms/parts { Part, index_holding, reach, wrapper_count, wrappers_in }

pub type Step<K: Key + Copy + Owned> = take_given | fill(K) | open(K) | close

// The steps build the parent's new children from left to right. They're a flat list so that no
// depth of wrappers can overflow the stack.
pub data Plan<K: Key + Copy + Owned> { steps: List<Step<K>>, parts: ProofOnly<List<Part<K>>> }

// Returns the index among the parent's new children of the one that is, or holds, a given node.
pub fn Plan.index_of(self, given: Int) -> Int {
  spec is_flat = given >= 0 and @is_flat_before(given + 1)

  claim given >= 0
  claim if is_flat { result == index_holding(@parts, given) }

  var index = 0, depth = 0, taken = 0
  for at, step in @steps {
    invariant if is_flat {
      depth == 0
        and index == at
        and at <= @parts.size
        and taken == reach(@parts, at, 0)
        and taken <= given
        and (every part in @parts[..at] { part.to <= given })
        and identical(@steps[at..], steps_for(@parts[at..]))
    }

    proof first_steps(@parts[min(at, @parts.size)..])
    match step {
      :take_given if taken == given => return index
      :take_given => taken += 1
      :fill(_) => {}
      :open(_) => depth += 1
      :close => depth -= 1
    }

    if depth == 0 { index += 1 }
  }

  panic("a plan takes every given node")
}
