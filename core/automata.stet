// Gives each remainder that a search meets a number, and remembers the moves between them. It's
// built as the search goes, since a rule with large counts has far more remainders than a search
// needs.

part lemmas/automaton_lemmas

import ./budgets { Budget }
import ./outlines { Outline }
import ./rules { Rule }
import ./schemas { Rank, Schema }

pub type StateId = Size

// The work for each part of a rule: to look a state up by it, to make a new state, and to find what
// one kind leads to.
const lookup_steps = 10
const state_steps = 150
const successor_steps = 2

// A child that may come next, and the state that it leads to.
pub data Move { kind: Rank, target: StateId }

// The same, with the remainder that it leads to.
pub data Successor<K: Key + Copy + Owned> { kind: Rank, rest: Rule<K> }

// Returns each way to take a child. `kinds` is every kind, in order of rank.
pub fn successors<K: Key + Copy + Owned>(rule: Rule<K>, kinds: [K]) -> List<Successor<K>> {
  claim every next in result {
    next.kind < kinds.size and rule.leads_to(kinds[next.kind], next.rest)
  }

  claim every rank, kind in kinds { has_successors(rule, rank, kind, result) }

  var found = List<Successor<K>>()
  for rank, kind in kinds {
    spec earlier = found
    rests = rule.remainders(kind)
    for at, rest in rests {
      invariant found.size == earlier.size + at
      invariant every index, next in earlier { identical(found[index], next) }
      invariant every index in earlier.size..found.size {
        found[index].kind == rank and identical(found[index].rest, rests[index - earlier.size])
      }

      found.push(Successor { kind: rank, rest })
    }
  }

  found
}

// Joins each pair of neighbors that differ only in a count which the outline ignores. A search
// would otherwise have to guess how many runs the children so far make, on the way to a high least
// count.
fn joined<K: Key + Copy + Owned>(nexts: [Successor<K>], outline: Outline<K>) -> List<Successor<K>> {
  claim every kind: Rank {
    every kinds: List<K> { goes_on(result, kind, kinds) == goes_on(nexts, kind, kinds) }
  }

  claim every next in result {
    any other in nexts { other.kind == next.kind }
  }

  var found = List<Successor<K>>()
  for next in nexts {
    if found.last() is some(last)
        and last.kind == next.kind
        and next.rest.joined(last.rest) is some(both)
        and both != last.rest
        and outline.has_state_for(both) {
      found[found.size - 1].rest = both
    } else {
      found.push(next)
    }
  }

  found
}

type State {
  may_end: Bool,
  part_count: Int,
  // The state that stands for this one in its kind's outline.
  outlined: Size,
  // States have the same family if they differ only in upper limits.
  family: Size,
  // This is none until it's needed.
  moves: Frozen<List<Move>>? = none,
}

pub type Automaton<K: Key + Copy + Owned> {
  pub readonly schema: read Schema<K>,
  // The key is a kind and a remainder of its rule. A state's id is its position here.
  states: Map<(Rank, Rule<K>), State> = Map(),
  families: Map<Rule<K>, ()> = Map(),
  starts: Map<Rank, StateId> = Map(),
}

pub fn Automaton.new(schema: read Schema<K>) -> Automaton<K> {
  claim result.is_right() and identical(result.schema, schema)

  Automaton { schema }
}

internal fn Automaton.state_of(
  edit self,
  owner: Rank,
  rule: Rule<K>,
  edit budget: Budget,
) -> StateId {
  proved require @is_right() and owner < @schema.kind_count()
  claim @is_right() and @extends(old self)
  claim @has_state(result, owner) and identical(@rule(result), rule)

  part_count = rule.part_count()
  budget.count(lookup_steps * part_count)
  if @states.position((owner, rule)) is some(known) { return known }
  budget.count(state_steps * part_count)
  outlined = @schema.outline(owner).state_for(rule, edit budget)
  family = @families.position_or_insert(rule.without_upper_limits(), ())
  state = @states.position_or_insert((owner, rule), State {
    may_end: rule.may_end(),
    part_count,
    outlined,
    family,
  })

  proof @keeps_moves(old self)
  state
}

// Returns the state before the first child of a node of this kind.
internal fn Automaton.start_of(edit self, kind: Rank, edit budget: Budget) -> StateId {
  proved require @is_right() and kind < @schema.kind_count()
  claim @is_right() and @extends(old self)
  claim @has_state(result, kind) and identical(@rule(result), @schema.rule_at(kind))

  if @starts.get(kind) is some(known) { return known }
  schema = @schema
  start = @state_of(kind, schema.ranked(kind).children, edit budget)
  @starts[kind] = start
  start
}

pub fn Automaton.remainder(self, state: StateId) -> Rule<K> { @states.key_at(state).1 }
pub fn Automaton.may_end(self, state: StateId) -> Bool { @states.value_at(state).may_end }
pub fn Automaton.part_count(self, state: StateId) -> Int { @states.value_at(state).part_count }
pub fn Automaton.room(self, state: StateId) -> Int { @states.key_at(state).1.room() }
pub fn Automaton.outlined(self, state: StateId) -> Size { @states.value_at(state).outlined }
pub fn Automaton.family(self, state: StateId) -> Size { @states.value_at(state).family }

// Whether `loose` is known to allow all that `tight` does.
pub fn Automaton.covers(self, loose: StateId, tight: StateId) -> Bool {
  claim if result { @rule(loose).includes(@rule(tight)) }

  loose == tight or @states.key_at(loose).1.covers(@states.key_at(tight).1)
}

internal fn Automaton.moves(edit self, state: StateId, edit budget: Budget) -> Frozen<List<Move>> {
  proved require @is_right()
  claim @is_right() and @extends(old self)
  claim @is_explored(state) and identical(@known_moves(state), result.value)

  if @states.value_at(state).moves is some(known) { return known }

  (owner, rule) = copy @states.key_at(state)
  schema = @schema
  budget.count(successor_steps * schema.ranked_kinds().size * rule.visit_count())
  nexts = joined(successors(rule, schema.ranked_kinds()), schema.outline(owner))
  var found = List<Move>()
  for at, next in nexts {
    invariant @is_right() and @extends(old self) and found.size == at
    invariant every done, move in found {
      move.kind == nexts[done].kind
        and @has_state(move.target, owner)
        and identical(@rule(move.target), nexts[done].rest)
    }

    found.push(Move { kind: next.kind, target: @state_of(owner, next.rest, edit budget) })
  }

  prove every at, next in nexts {
    found[at].kind == next.kind and identical(@rule(found[at].target), next.rest)
  }

  prove @are_moves(state, found)
  moves = Frozen.of(found)
  spec earlier = self
  @states.value_at(state).moves = moves
  proof @keeps_moves(earlier)
  moves
}
