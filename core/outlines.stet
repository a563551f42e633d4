// An outline is a small, complete automaton for a kind's rule, which a search uses to look ahead.

import ./automata { Move }
import ./rules { Rule }

// A rule with more states than this is outlined with its counts ignored. That only makes the
// search's estimates rougher, and never changes what a plan costs.
const max_exact_states = 256

// State 0 is the start.
pub type Outline<K: Key + Copy + Owned> {
  // Each state's remainder, and its moves.
  states: Map<Rule<K>, List<Move>>,
  // For each state, the moves that a filler could be needed for.
  filler_moves: List<List<Move>>,
  is_exact: Bool,
}

// `kinds` is every kind, in order of rank.
pub fn Outline.of(rule: Rule<K>, kinds: [K]) -> Outline<K> {
  if explore(rule, kinds, max_exact_states) is some(states) {
    return Outline { filler_moves: filler_moves(states), states, is_exact: true }
  }

  states = explore(rule.without_counts(), kinds, none) else panic("there was no limit to pass")
  Outline { filler_moves: filler_moves(states), states, is_exact: false }
}

// A filler is no help if it leads to a state that allows nothing new, as an optional part does.
fn filler_moves<K: Key + Copy + Owned>(states: Map<Rule<K>, List<Move>>) -> List<List<Move>> {
  states.map((rule, moves) => moves.filter(move => not rule.covers(states.key_at(move.target))))
}

// Returns every remainder of a rule, or none if there are more than the limit.
fn explore<K: Key + Copy + Owned>(
  rule: Rule<K>,
  kinds: [K],
  limit: Size?,
) -> Map<Rule<K>, List<Move>>? {
  var states = Map<Rule<K>, List<Move>>(), state = 0
  states[rule] = []
  while state < states.size {
    moves = automata.moves_of(
      copy states.key_at(state),
      kinds,
      rest => states.position_or_insert(rest, []),
    )
    if limit is some(most) and states.size > most { return none }
    states.value_at(state) = moves
    state += 1
  }

  states
}

pub fn Outline.size(self) -> Size { @states.size }
pub fn Outline.moves(self, state: Size) -> [Move] { @states.value_at(state) }
pub fn Outline.filler_moves(self, state: Size) -> [Move] { @filler_moves[state] }
pub fn Outline.may_end(self, state: Size) -> Bool { @states.key_at(state).may_end() }

// Returns the state that stands for a remainder of the outlined rule. It allows at least as much.
pub fn Outline.state_for(self, remainder: Rule<K>) -> Size {
  found = if @is_exact {
    @states.position(remainder)
  } else {
    @states.position(remainder.without_counts())
  }

  found else panic("an outline has a state for every remainder")
}
