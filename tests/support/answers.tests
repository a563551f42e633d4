// What the random tests expect of an answer, whether it's from `insert` or from `paste_at_caret`.

import allowed { Obstacle, Refusal, WorkLimit }
import ./model { Tree, kinds_of }

pub type Answer<T: Owned> = accepted(T) | refused(Refusal<Int>)

pub fn answer_of<T: Owned>(call: fn() -> T fails Refusal<Int>) -> Answer<T> {
  :accepted(call() catch refusal { return :refused(refusal) })
}

// Expects that raising the limit only ever turns too costly into the answer that no limit gives.
// Returns the highest limit that it tried and found too low, or 0 if none was.
pub fn check_rising_limits<T: Owned + Copy + Equal>(
  position: [Int],
  fits_as_is: Bool,
  answer_under: fn(WorkLimit?) -> Answer<T>,
) -> Int {
  due = answer_under(none)
  too_costly = Answer<T>.refused(:too_costly(position))
  var answers = List<Answer<T>>(), too_low = 0
  for power in 0..14 {
    limit = (1 << (2 * power)) - 1
    answer = answer_under(limit)
    if answer == too_costly { too_low = limit }
    answers.push(answer)
  }

  answers.dedup()
  expect answers == if fits_as_is { [due] } else { [too_costly, due] }
  too_low
}

// `samples` has a node of each kind. `wrappers_to_start` asks the model for the fewest wrappers in
// a paste that starts with some nodes, and is none if no such paste would fit.
pub fn check_obstacle(
  obstacle: Obstacle<Int>,
  position: [Int],
  pasted: [Tree],
  samples: [Tree],
  wrappers_to_start: fn([Tree]) -> Int?,
) {
  start = pasted[..obstacle.index]
  expect obstacle.position == position and obstacle.found == pasted.get(obstacle.index)?.kind
  expect wrappers_to_start(start) is not none
  expect obstacle.found is none or wrappers_to_start(pasted[..obstacle.index + 1]) is none

  wrappers = samples.map(next => wrappers_to_start(start + [next]))
  possible = samples.filter(next => wrappers[next.kind] is not none)
  direct = possible.filter(next => wrappers[next.kind] == 0)
  expect obstacle.expected == kinds_of(if direct.is_empty() { possible } else { direct })
}
