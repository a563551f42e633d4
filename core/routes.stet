// Finds the best way to share a paste out among the nodes around a caret, or whether there's any.

part routes/hosts, routes/router

import ./budgets { Budget, OverBudget }
import ./costs { Cost, no_cost }
import ./estimates { Estimates }
import ./requests { Handover, Request }
import ./restarts { Guide, Pass, Trial }
import ./rules { Rule }
import ./schemas { Gap, Rank, Schema }
import ./search { Stop, StretchSearch }
import ./siblings { Reader, Reading }
import ./ways { Tally }

// The work to queue a task, and to look up a kind, an estimate or one part of a rule.
const task_steps = 100
const lookup_steps = 10

// Few documents have more levels than this.
const everyday_depth = 16

// How many pasted nodes go into each piece of a node that's left.
pub data Share { first: Size = 0, second: Size = 0 }

// There's a share for each node that's left, innermost first. The rest of the paste goes into the
// node that the caret ends up in.
pub data Route {
  shares: List<Share>,
  cost: Cost,
  // Whether any of those nodes is split.
  has_split: Bool,
  // The pass that found it. A search for another like it starts there.
  pass: Pass,
}

type Query<K: Key + Copy + Owned> {
  levels: [Gap<K>],
  pasted: [K],
  // The kinds of which the paste has a long run.
  runs: Frozen<List<K>>,
  may_wrap: Bool,
  // As for a request, nodes of any kind may follow the pasted ones, and any route will do.
  is_probe: Bool = false,
  // The most pasted nodes that may go into second pieces.
  most_in_seconds: Size = Size.max_items(),
  // No route is wanted that costs more than this, ties apart.
  ceiling: Cost? = none,
  // For each of the first few levels, the kinds of wrapper that would rather not go directly in it.
  shunned: Frozen<List<Set<Rank>>> = Frozen.of([]),
  pass: Pass = :first,
}

fn Query.new(levels: [Gap<K>], pasted: [K], may_wrap: Bool) -> Query<K> {
  Query { levels, pasted, runs: Frozen.of(schemas.long_runs(pasted).keys()), may_wrap }
}

// Returns the best route, if there is one.
internal fn best_route<K: Key + Copy + Owned>(
  schema: Schema<K>,
  levels: [Gap<K>],
  pasted: [K],
  edit budget: Budget,
) -> Route? fails OverBudget {
  claim succeeds or budget.is_limited()

  // Most pastes need no wrapper, and it's much quicker to search without them.
  for may_wrap in [false, true] {
    // A search would try every way to wrap a long paste before it found that a high limit leaves no
    // room for any of it.
    if may_wrap
        and pasted.size > 1
        and not probe(schema, levels, pasted[..1], may_wrap, edit budget) {
      return none
    }

    query = Query<K>.new(levels, pasted, may_wrap)
    route = search_outward(schema, query, edit budget) else continue
    return fewest_in_second_halves(schema, query, route, edit budget)
  }

  none
}

// Of the routes that are as good as this one by all that comes first, returns one with the fewest
// wrappers that are shunned by a node that it leaves. `shunned` has a set for each such node.
internal fn least_shunned<K: Key + Copy + Owned>(
  schema: Schema<K>,
  levels: [Gap<K>],
  pasted: [K],
  route: Route,
  take shunned: List<Set<Rank>>,
  edit budget: Budget,
) -> Route fails OverBudget {
  claim succeeds or budget.is_limited()

  query = Query {
    ..Query<K>.new(levels[..route.shares.size + 1], pasted, may_wrap: true),
    most_in_seconds: if route.has_split { route.in_second_halves() } else { pasted.size },
    shunned: Frozen.of(shunned),
    pass: route.pass,
  }

  find_route(schema, query, edit budget) else panic("the route itself would do")
}

// Of the routes that cost as little as this one, returns one with the fewest pasted nodes in second
// halves. That isn't part of the cost, or the estimates for a long run would have to keep a way for
// every column at which it could be handed over.
fn fewest_in_second_halves<K: Key + Copy + Owned>(
  schema: Schema<K>,
  query: Query<K>,
  route: Route,
  edit budget: Budget,
) -> Route fails OverBudget {
  claim succeeds or budget.is_limited()

  levels = query.levels[..route.shares.size + 1]
  ceiling = route.cost.without_ties()
  var best = copy route, too_few = -1
  while best.in_second_halves() - too_few > 1 {
    // This is a binary search, but the first route usually can't be bettered at all.
    known = best.in_second_halves()
    most_in_seconds = if best == route { known - 1 } else { (too_few + known) / 2 }
    stricter = Query { ..query, levels, most_in_seconds, ceiling, pass: best.pass }
    if find_route(schema, stricter, edit budget) is some(better) {
      best = better
    } else {
      too_few = most_in_seconds
    }
  }

  best
}

// If any node is split then so is the outermost that's left, which holds the others.
fn Route.in_second_halves(self) -> Int {
  if @has_split { @shares.sum(share => share.second) } else { 0 }
}

// Whether some paste that starts with these kinds would have a route.
internal fn probe<K: Key + Copy + Owned>(
  schema: Schema<K>,
  levels: [Gap<K>],
  start: [K],
  may_wrap: Bool,
  edit budget: Budget,
) -> Bool fails OverBudget {
  claim succeeds or budget.is_limited()

  query = Query { ..Query<K>.new(levels, start, may_wrap), is_probe: true }
  search_outward(schema, query, edit budget) is not none
}

// Looks at the nearest levels first, and only at more if they could give a better route. A tree can
// be very deep, and its outer nodes can have very many children.
fn search_outward<K: Key + Copy + Owned>(
  schema: Schema<K>,
  query: Query<K>,
  edit budget: Budget,
) -> Route? fails OverBudget {
  claim succeeds or budget.is_limited()

  // A paste that needs several wrappers can't stop early, so it would repeat its work.
  var count = if query.may_wrap and not query.is_probe { everyday_depth } else { 2 }
  while count < query.levels.size {
    nearby = Query { ..query, levels: query.levels[..count] }
    if find_route(schema, nearby, edit budget) is some(route) and nearby.is_unbeatable(route) {
      return route
    }

    count *= 2
  }

  find_route(schema, query, edit budget)
}

// Whether no route that leaves all of these levels could be better. Wrappers are only tried once
// it's known that every route needs one.
fn Query.is_unbeatable(self, route: Route) -> Bool {
  if @is_probe { return true }
  route.cost.wrappers() == (if @may_wrap { 1 } else { 0 })
    and (route.cost.filler_nodes() == 0 or @levels[@levels.size - 1].is_split())
}

// Returns how many pasted nodes come before the first of a kind that no host could ever hold.
internal fn holdable_count<K: Key + Copy + Owned>(
  schema: Schema<K>,
  levels: [Gap<K>],
  pasted: [K],
  may_wrap: Bool,
  edit budget: Budget,
) -> Size fails OverBudget {
  claim if succeeds { result <= pasted.size } else { budget.is_limited() }

  budget.spend(lookup_steps * (levels.size + pasted.size))
  var holders = Set.of(levels.filter_map(gap => schema.rank(gap.parent)))
  var waiting = holders.keys(), held = Set<Rank>()
  while waiting.pop() is some(holder) {
    outline = schema.outline(holder)
    for state in 0..outline.size() {
      budget.spend(lookup_steps * outline.moves(state).size)
      for move in outline.moves(state) {
        held.add(move.kind)
        if may_wrap and schema.can_wrap(move.kind) and holders.add(move.kind) {
          waiting.push(move.kind)
        }
      }
    }
  }

  pasted.find_where(kind => not (schema.rank(kind) is some(rank) and held.has(rank)))
    else pasted.size
}
