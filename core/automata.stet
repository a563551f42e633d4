// Gives each remainder that a search meets a number, and remembers the moves between them. It's
// built as the search goes, since a rule with large counts has far more remainders than a search
// needs.

import ./rules { Rule }
import ./schemas { Rank, Schema }

pub type StateId = Size

// A child that may come next, and the state that it leads to.
pub data Move { kind: Rank, target: StateId }

// Returns the moves from a remainder. `kinds` is every kind, in order of rank.
pub fn moves_of<K: Key + Copy + Owned>(
  rule: Rule<K>,
  kinds: [K],
  state_of: fn(Rule<K>) -> StateId,
) -> List<Move> {
  var moves = List<Move>()
  for rank, kind in kinds {
    for rest in rule.remainders(kind) { moves.push(Move { kind: rank, target: state_of(rest) }) }
  }

  moves
}

type State {
  may_end: Bool,
  // The state that stands for this one in its kind's outline.
  outlined: Size,
  // States have the same family if they differ only in upper limits that their outline ignores.
  family: Size,
  // This is none until it's needed.
  moves: Frozen<List<Move>>? = none,
}

pub type Automaton<K: Key + Copy + Owned> {
  schema: read Schema<K>,
  // The key is a kind and a remainder of its rule. A state's id is its position here.
  states: Map<(Rank, Rule<K>), State> = Map(),
  families: Map<(Size, Rule<K>), ()> = Map(),
  starts: Map<Rank, StateId> = Map(),
}

pub fn Automaton.new(schema: read Schema<K>) -> Automaton<K> { Automaton { schema } }

fn Automaton.state_of(edit self, owner: Rank, rule: Rule<K>) -> StateId {
  if @states.position((owner, rule)) is some(known) { return known }
  outlined = @schema.outline(owner).state_for(rule)
  family = @families.position_or_insert((outlined, rule.without_upper_limits()), ())
  @states.position_or_insert((owner, rule), State { may_end: rule.may_end(), outlined, family })
}

// Returns the state before the first child of a node of this kind.
pub fn Automaton.start_of(edit self, kind: Rank) -> StateId {
  if @starts.get(kind) is some(known) { return known }
  schema = @schema
  start = @state_of(kind, schema.ranked(kind).children)
  @starts[kind] = start
  start
}

pub fn Automaton.may_end(self, state: StateId) -> Bool { @states.value_at(state).may_end }
pub fn Automaton.outlined(self, state: StateId) -> Size { @states.value_at(state).outlined }
pub fn Automaton.family(self, state: StateId) -> Size { @states.value_at(state).family }

// Whether `loose` is known to allow all that `tight` does.
pub fn Automaton.covers(self, loose: StateId, tight: StateId) -> Bool {
  loose == tight or @states.key_at(loose).1.covers(@states.key_at(tight).1)
}

pub fn Automaton.moves(edit self, state: StateId) -> Frozen<List<Move>> {
  if @states.value_at(state).moves is some(known) { return known }

  (owner, rule) = copy @states.key_at(state)
  schema = @schema
  moves = Frozen.of(moves_of(rule, schema.ranked_kinds(), rest => @state_of(owner, rest)))
  @states.value_at(state).moves = moves
  moves
}
