// What it means for an outline to be complete, and why it then has a move for every child.

part of outlines

pub spec fn Outline.rule(self, state: Int) -> Rule<K> { rule_of(@states, state) }

pub spec fn Outline.stands_for(self, state: Int, rule: Rule<K>) -> Bool {
  0 <= state < @states.size and @rule(state).includes(rule)
}

// There's a move for every way to follow a state's rule, and a filler only does without one that
// wouldn't help it.
pub spec fn Outline.is_complete(self, kinds: [K]) -> Bool {
  opaque

  every state in 0..@states.size {
    has_moves(@states, state, kinds) and every move in @states.value_at(state) {
      @filler_moves[state].has(move) or @rule(state).includes(@rule(move.target))
    }
  }
}

spec fn rule_of<K: Key + Copy + Owned>(states: Map<Rule<K>, List<Move>>, state: Int) -> Rule<K> {
  if 0 <= state < states.size { states.key_at(state) } else { :no_children }
}

spec fn has_moves<K: Key + Copy + Owned>(
  states: Map<Rule<K>, List<Move>>,
  state: Int,
  kinds: [K],
) -> Bool {
  0 <= state < states.size and every rank, kind in kinds {
    every rest: List<K> {
      if rule_of(states, state).matches([kind] + rest) {
        any move in states.value_at(state) {
          move.kind == rank
            and move.target < states.size
            and rule_of(states, move.target).matches(rest)
        }
      }
    }
  }
}

pub proof fn Outline.has_move_for(self, kinds: [K], state: Size, rank: Size, rest: [K]) {
  require @is_complete(kinds)
    and state < @size()
    and rank < kinds.size
    and rest.size <= Size.max_items()
  require @rule(state).matches([kinds[rank]] + rest)
  claim any move in @moves(state) {
    move.kind == rank
      and move.target < @size()
      and @rule(move.target).matches(rest)
      and (@filler_moves(state).has(move) or @rule(state).matches(rest))
  }
}
