// What an automaton's states and moves stand for, and why its moves are the right ones.

part of automata

pub spec fn has_successors<K: Key + Copy + Owned>(
  rule: Rule<K>,
  rank: Int,
  kind: K,
  found: [Successor<K>],
) -> Bool {
  every kinds: List<K> {
    if rule.matches([kind] + kinds) {
      any next in found { next.kind == rank and next.rest.matches(kinds) }
    }
  }
}

spec fn goes_on<K: Key + Copy + Owned>(nexts: [Successor<K>], kind: Int, kinds: [K]) -> Bool {
  any next in nexts { next.kind == kind and next.rest.matches(kinds) }
}

pub spec fn Automaton.size(self) -> Int { @states.size }

pub spec fn Automaton.owner(self, state: Int) -> Int {
  if 0 <= state < @states.size { @states.key_at(state).0 } else { -1 }
}

pub spec fn Automaton.has_state(self, state: Int, owner: Int) -> Bool {
  0 <= state < @size() and @owner(state) == owner
}

pub spec fn Automaton.rule(self, state: Int) -> Rule<K> {
  if 0 <= state < @states.size { @states.key_at(state).1 } else { :no_children }
}

pub spec fn Automaton.outlined_state(self, state: Int) -> Int {
  if 0 <= state < @states.size { @states.value_at(state).outlined } else { -1 }
}

pub spec fn Automaton.is_explored(self, state: Int) -> Bool {
  0 <= state < @states.size and @states.value_at(state).moves is not none
}

pub spec fn Automaton.known_moves(self, state: Int) -> [Move] {
  if 0 <= state < @states.size and @states.value_at(state).moves is some(moves) {
    moves.value
  } else {
    []
  }
}

// Each move follows the state's rule, and there's one for every way to follow it.
pub spec fn Automaton.are_moves(self, state: Int, moves: [Move]) -> Bool {
  opaque

  kinds = @schema.ranked_kinds()
  (every move in moves {
    move.kind < kinds.size
      and @has_state(move.target, @owner(state))
      and @rule(state).leads_to(kinds[move.kind], @rule(move.target))
  })
    and every rank, kind in kinds {
      every rest: List<K> {
        if @rule(state).matches([kind] + rest) {
          any move in moves { move.kind == rank and @rule(move.target).matches(rest) }
        }
      }
    }
}

pub spec fn Automaton.is_right(self) -> Bool {
  (every state in 0..@size() {
    0 <= @owner(state) < @schema.kind_count()
      and @states.value_at(state).may_end == @rule(state).matches([])
      and @schema.outline(@owner(state)).stands_for(@outlined_state(state), @rule(state))
      and if @is_explored(state) { @are_moves(state, @known_moves(state)) }
  })
    and every kind, start in @starts {
      @has_state(start, kind) and identical(@rule(start), @schema.rule_at(kind))
    }
}

// Every state of the earlier automaton is still here, with the same meaning.
pub spec fn Automaton.has_states_of(self, earlier: Automaton<K>) -> Bool {
  identical(@schema, earlier.schema)
    and earlier.size() <= @size()
    and every state in 0..earlier.size() {
      @owner(state) == earlier.owner(state)
        and identical(@rule(state), earlier.rule(state))
        and @outlined_state(state) == earlier.outlined_state(state)
    }
}

pub spec fn Automaton.extends(self, earlier: Automaton<K>) -> Bool {
  @has_states_of(earlier) and every state in 0..earlier.size() {
    if earlier.is_explored(state) {
      @is_explored(state) and identical(@known_moves(state), earlier.known_moves(state))
    }
  }
}

proof fn Automaton.keeps_moves(self, earlier: Automaton<K>) {
  require @has_states_of(earlier)
  claim every state in 0..earlier.size() {
    every moves: List<Move> {
      if earlier.are_moves(state, moves) { @are_moves(state, moves) }
    }
  }
}

pub spec fn Automaton.has_move(self, from: Int, kind: Rank, to: StateId) -> Bool {
  @is_explored(from) and @known_moves(from).has(Move { kind, target: to })
}

pub proof fn Automaton.move_is_right(self, from: Int, kind: Rank, to: StateId) {
  require @is_right() and @has_move(from, kind, to)
  claim kind < @schema.kind_count() and @has_state(to, @owner(from))
  claim @rule(from).leads_to(@schema.ranked_kinds()[kind], @rule(to))
}

pub proof fn Automaton.has_move_for(self, state: Int, kind: Rank, rest: [K]) {
  require @is_right()
    and @is_explored(state)
    and kind < @schema.kind_count()
    and rest.size <= Size.max_items()
  require @rule(state).matches([@schema.ranked_kinds()[kind]] + rest)
  claim any move in @known_moves(state) { move.kind == kind and @rule(move.target).matches(rest) }
}
