// Works out what a node's own children leave of its rule, and the fillers that they need.
//
// A paste at a caret could reach a node at any of its columns. The children on each side are the
// same whichever that is, so they're read here, and not again by the search for each column.

import ./automata { Automaton, StateId }
import ./budgets { Budget, OverBudget }
import ./costs { Cost, no_cost }
import ./rules { Rule }
import ./schemas { Rank, Schema }

// The work to try a move, and to compare or weigh one part of a rule.
const move_steps = 15
const part_steps = 2

// One way to read some children: what the rule still asks for, and the cost of the fillers so far.
pub data Reading<K: Key + Copy + Owned> { rest: Rule<K>, cost: Cost }

type Lead { state: StateId, cost: Cost }

pub type Reader<K: Key + Copy + Owned> { automaton: Automaton<K>, filler_costs: List<Cost?> }
  claim @automaton.is_right()

internal fn Reader.new(schema: read Schema<K>) -> Reader<K> {
  Reader {
    automaton: Automaton<K>.new(schema),
    filler_costs: List.filled_by(schema.ranked_kinds().size, kind => schema.filler_cost(kind)),
  }
}

// Returns the ways to read these children by a remainder of their owner's rule, with fillers before
// any of them. It leaves out a way if one that costs no more can do all that it can.
internal fn Reader.readings(
  edit self,
  owner: Rank,
  rule: Rule<K>,
  children: [K],
  edit budget: Budget,
) -> List<Reading<K>> fails OverBudget {
  require owner < @automaton.schema.ranked_kinds().size
  claim succeeds or budget.is_limited()

  var leads: List<Lead> = [
    Lead { state: @automaton.state_of(owner, rule, edit budget), cost: no_cost },
  ]
  for child in children {
    kind = @automaton.schema.rank(child) else return []
    leads = @after_child(leads, kind, edit budget)
    if leads.is_empty() { break }
  }

  leads.map(lead => Reading { rest: @automaton.remainder(lead.state), cost: lead.cost })
}

// Returns the cost of the cheapest fillers that make these children the last, if any do.
internal fn Reader.cost_to_finish(
  edit self,
  owner: Rank,
  rule: Rule<K>,
  children: [K],
  edit budget: Budget,
) -> Cost? fails OverBudget {
  claim succeeds or budget.is_limited()

  var lowest: Cost? = none
  for reading in @readings(owner, rule, children, edit budget) {
    budget.spend(part_steps * reading.rest.part_count())
    cost = reading.cost.plus(@automaton.schema.cost_to_fill(reading.rest) else continue)
    lowest = min(cost, lowest else cost)
  }

  lowest
}

// No filler of the child's own kind is tried, since the two could trade places. So a least count of
// one kind doesn't make a lead for each number of fillers.
fn Reader.after_child(
  edit self,
  take leads: List<Lead>,
  kind: Rank,
  edit budget: Budget,
) -> List<Lead> fails OverBudget {
  claim succeeds or budget.is_limited()

  var taken = List<Lead>(), done = 0
  while done < leads.size {
    Lead { state, cost } = copy leads[done]
    moves = @automaton.moves(state, edit budget)
    budget.spend(move_steps * (1 + moves.size))
    for move in moves.value {
      if move.kind == kind {
        lead = Lead { state: move.target, cost }
        if @is_beaten(lead, taken, edit budget) { continue }
        taken.retain(other => not @beats(lead, other))
        taken.push(lead)
      } else if @filler_costs[move.kind] is some(filler) {
        lead = Lead { state: move.target, cost: cost.plus(filler) }
        if not @is_beaten(lead, leads, edit budget) { leads.push(lead) }
      }
    }

    done += 1
  }

  taken
}

fn Reader.is_beaten(self, lead: Lead, others: [Lead], edit budget: Budget) -> Bool {
  budget.count(part_steps * others.size * @automaton.part_count(lead.state))
  others.any(other => @beats(other, lead))
}

fn Reader.beats(self, lead: Lead, other: Lead) -> Bool {
  lead.cost <= other.cost and @automaton.covers(lead.state, other.state)
}
