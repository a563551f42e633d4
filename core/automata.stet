// Gives each remainder that a search meets a number, and remembers the moves between them. It's
// built as the search goes, since a rule with large counts has far more remainders than a search
// needs.

import ./rules { Rule }
import ./schemas { Rank, Schema }

pub type StateId = Size

// A child that may come next, and the state that it leads to.
pub data Move { kind: Rank, target: StateId }

type State {
  may_end: Bool,
  // States have the same family if they differ only in their upper limits.
  family: Size,
  // This is none until it's needed.
  moves: Frozen<List<Move>>? = none,
}

pub type Automaton<K: Key + Copy + Owned> {
  schema: read Schema<K>,
  // A state's id is its position here.
  states: Map<Rule<K>, State> = Map(),
  families: Map<Rule<K>, ()> = Map(),
  starts: Map<Rank, StateId> = Map(),
}

pub fn Automaton.new(schema: read Schema<K>) -> Automaton<K> { Automaton { schema } }

fn Automaton.state_of(edit self, rule: Rule<K>) -> StateId {
  if @states.position(rule) is some(known) { return known }
  family = @families.position_or_insert(rule.without_upper_limits(), ())
  @states.position_or_insert(rule, State { may_end: rule.may_end(), family })
}

// Returns the state before the first child of a node of this kind.
pub fn Automaton.start_of(edit self, kind: Rank) -> StateId {
  if @starts.get(kind) is some(known) { return known }
  schema = @schema
  start = @state_of(schema.ranked(kind).children)
  @starts[kind] = start
  start
}

pub fn Automaton.may_end(self, state: StateId) -> Bool { @states.value_at(state).may_end }
pub fn Automaton.family(self, state: StateId) -> Size { @states.value_at(state).family }

// Whether `loose` is known to allow all that `tight` does.
pub fn Automaton.covers(self, loose: StateId, tight: StateId) -> Bool {
  loose == tight
    or (@family(loose) == @family(tight) and @states.key_at(loose).covers(@states.key_at(tight)))
}

pub fn Automaton.moves(edit self, state: StateId) -> Frozen<List<Move>> {
  if @states.value_at(state).moves is some(known) { return known }

  rule = copy @states.key_at(state)
  schema = @schema
  var moves = List<Move>()
  for kind in 0..schema.kind_count() {
    for rest in rule.remainders(schema.ranked(kind).kind) {
      moves.push(Move { kind, target: @state_of(rest) })
    }
  }

  found = Frozen.of(moves)
  @states.value_at(state).moves = found
  found
}
