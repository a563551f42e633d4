// An outline is a small, complete automaton for a kind's rule, which a search uses to look ahead.

part lemmas/outline_lemmas

import ./automata { Move }
import ./budgets { Budget }
import ./rules { Rule }

// A rule with more states than this is outlined without its highest counts. That only makes the
// search's estimates rougher, and never changes what a plan costs. But a search can take cubic time
// where a count that was dropped matters, so an outline keeps all those that it has room for.
const max_states = 256
const count_bounds: List<Size> = [max_states, 64, 16, 4, 2]

// State 0 is the start.
pub type Outline<K: Key + Copy + Owned> {
  // Each state's remainder, and its moves.
  states: Map<Rule<K>, List<Move>>,
  // For each state, the moves that a filler could be needed for.
  filler_moves: List<List<Move>>,
  // Only the counts below this were kept.
  count_bound: Size,
  // Whether that's all of them.
  pub readonly is_exact: Bool,
} where filler_moves.size == states.size

// `kinds` is every kind, in order of rank.
pub fn Outline.of(rule: Rule<K>, kinds: [K]) -> Outline<K> {
  claim result.is_complete(kinds) and result.stands_for(0, rule)

  var tried = Set<Rule<K>>()
  for count_bound in count_bounds {
    if not tried.add(rule.with_counts_below(count_bound)) { continue }
    return Outline<K>.below(count_bound, rule, kinds) else continue
  }

  states = explore(rule.with_counts_below(0), kinds, none) else panic("there was no limit to pass")
  Outline {
    filler_moves: filler_moves(states),
    states,
    count_bound: 0,
    is_exact: states.key_at(0) == rule,
  }
}

// Returns the outline that only keeps the counts below a bound, unless it has too many states.
pub fn Outline.below(count_bound: Size, rule: Rule<K>, kinds: [K]) -> Outline<K>? {
  claim if result is some(outline) { outline.is_complete(kinds) and outline.stands_for(0, rule) }

  states = try explore(rule.with_counts_below(count_bound), kinds, max_states)
  Outline {
    filler_moves: filler_moves(states),
    states,
    count_bound,
    is_exact: states.key_at(0) == rule,
  }
}

// A filler is no help if it leads to a state that allows nothing new, as an optional part does.
fn filler_moves<K: Key + Copy + Owned>(states: Map<Rule<K>, List<Move>>) -> List<List<Move>> {
  claim result.size == states.size and every state in 0..states.size {
    every move in states.value_at(state) {
      result[state].has(move) or rule_of(states, state).includes(rule_of(states, move.target))
    }
  }

  var needed = List<List<Move>>()
  for state in 0..states.size {
    rule = states.key_at(state)
    needed.push(states.value_at(state).filter(move => not rule.covers(states.key_at(move.target))))
  }

  needed
}

// Returns every remainder of a rule, or none if there are more than the limit.
fn explore<K: Key + Copy + Owned>(
  rule: Rule<K>,
  kinds: [K],
  limit: Size?,
) -> Map<Rule<K>, List<Move>>? {
  claim if result is some(found) {
    found.size > 0
      and identical(found.key_at(0), rule)
      and every state in 0..found.size { has_moves(found, state, kinds) }
  }

  var states = Map<Rule<K>, List<Move>>(), state = 0
  states[rule] = []
  while state < states.size {
    invariant every done in 0..state { has_moves(states, done, kinds) }

    spec earlier = states
    nexts = automata.successors(states.key_at(state), kinds)
    var moves = List<Move>()
    for at, next in nexts {
      invariant earlier.size <= states.size and moves.size == at
      invariant every known in 0..earlier.size {
        identical(states.key_at(known), earlier.key_at(known))
          and identical(states.value_at(known), earlier.value_at(known))
      }

      invariant every done, move in moves {
        move.kind == nexts[done].kind
          and move.target < states.size
          and identical(states.key_at(move.target), nexts[done].rest)
      }

      moves.push(Move { kind: next.kind, target: states.position_or_insert(next.rest, []) })
    }

    prove every at, next in nexts {
      moves[at].kind == next.kind and identical(rule_of(states, moves[at].target), next.rest)
    }

    if limit is some(most) and states.size > most { return none }
    states.value_at(state) = moves
    prove has_moves(states, state, kinds)
    prove every done in 0..state { has_moves(states, done, kinds) }
    state += 1
  }

  states
}

pub fn Outline.size(self) -> Size { @states.size }
pub fn Outline.move_count(self) -> Int { @states.map((_, moves) => moves.size).sum() }
pub fn Outline.remainder(self, state: Size) -> Rule<K> { @states.key_at(state) }
pub fn Outline.moves(self, state: Size) -> [Move] { @states.value_at(state) }
pub fn Outline.filler_moves(self, state: Size) -> [Move] { @filler_moves[state] }
pub fn Outline.may_end(self, state: Size) -> Bool { @states.key_at(state).may_end() }

pub fn Outline.covers(self, loose: Size, tight: Size) -> Bool {
  @states.key_at(loose).covers(@states.key_at(tight))
}

// Whether a limit of this many children could be one that was dropped.
pub fn Outline.may_forget(self, most: Size) -> Bool { most >= max(@count_bound, 2) }

pub fn Outline.has_state_for(self, rule: Rule<K>) -> Bool {
  wanted = rule.with_counts_below(@count_bound)
  @states.any((state, _) => state.covers(wanted))
}

// Returns the state that stands for a remainder of the outlined rule. It allows at least as much.
pub fn Outline.state_for(self, remainder: Rule<K>, edit budget: Budget) -> Size {
  claim @stands_for(result, remainder)

  wanted = remainder.with_counts_below(@count_bound)
  if @states.position(wanted) is some(state) { return state }

  // A count that was dropped has since run down below the bound. The tightest state that covers
  // what's left of it gives the best estimates.
  budget.count(@states.size * wanted.part_count())
  var tightest: Size? = none
  for state in 0..@states.size {
    rule = @states.key_at(state)
    if not rule.covers(wanted) { continue }
    if tightest is some(known) and not @states.key_at(known).covers(rule) { continue }
    tightest = state
  }

  tightest else panic("an outline has a state for every remainder")
}
