// The nodes that could take some of a paste at a caret, and the ways from one to the next.
//
// Each level has a host for what comes after the children that are before the caret. That's the
// node's first piece if the paste goes on to leave it, and otherwise the node that the caret ends
// up in. A second piece is another host. So a route rises through the levels, and then falls back.

part of routes

// The work to set up a host, and for each of its columns.
const host_steps = 2000
const column_steps = 150

type HostId = Size

type Host<K: Key + Copy + Owned> {
  level: Size,
  is_second: Bool,
  kind: Rank,
  // What the children before its stretch can leave of its rule.
  starts: List<Reading<K>>,
  exits: List<Exit<K>>,
}

// A way out of a host.
type Exit<K: Key + Copy + Owned> {
  // The host's children after its stretch.
  after: [K],
  // This is none at the end of a route.
  next: HostId?,
  // The most pasted nodes that may be left for later hosts.
  most_left: Size,
  toll: Cost = no_cost,
}

// Returns the hosts. A level's first is at that level's index, and every exit leads to a later one.
fn hosts_for<K: Key + Copy + Owned>(
  schema: Schema<K>,
  query: Query<K>,
  edit reader: Reader<K>,
  edit budget: Budget,
) -> List<Host<K>> fails OverBudget {
  claim succeeds or budget.is_limited()

  levels = query.levels
  last = levels.size - 1

  // Once a node has a second piece, so does each that's left after it.
  second_of = List.filled_by(last, level => if levels[level].has_second() {
    some(2 * last - level)
  } else {
    none
  })

  var firsts = List<Host<K>>(), seconds = List<Host<K>>()
  for level, gap in levels {
    budget.spend(host_steps)
    kind = schema.rank(gap.parent) else panic("the tree was checked")
    rule = schema.ranked(kind).children
    next = if level > 0 { second_of[level - 1] } else { none }
    most_left = if next is none { 0 } else { query.most_in_seconds }
    inward = Exit { after: gap.after, next, most_left }
    var exits: List<Exit<K>> = [inward]
    if level < last and gap.has_first() {
      toll = Cost.of_leaving(gap.is_split())
      exits.push(Exit { after: [], next: level + 1, most_left: query.pasted.size, toll })
    }

    starts = reader.readings(kind, rule, gap.before, edit budget)
    firsts.push(Host { level, is_second: false, kind, starts, exits })
    if level < last and gap.has_second() {
      afresh = Reading { rest: rule, cost: no_cost }
      seconds.push(Host { level, is_second: true, kind, starts: [afresh], exits: [inward] })
    }
  }

  firsts + seconds.reversed()
}

// Returns what it costs to take an exit at a column, or none if it can't be taken there.
fn Query.toll(self, exit: Exit<K>, column: Size) -> Cost? {
  handed_over = @pasted.size - column
  if handed_over > exit.most_left { return none }

  // A long run's ties aren't settled, or its estimates would keep a way for each column.
  exit.toll.plus(Cost.of_distance(if @runs.is_empty() { handed_over } else { 0 }))
}

// What a host's search is asked, and its estimates. These take in all of the hosts after it.
type Survey {
  requests: List<Request>,
  estimates: List<Estimates>,
  // The fewest wrapper ends that they allow a whole route.
  wrapper_ends: Size = 0,
}

Survey is Guide {
  fn fewest_wrapper_ends(self) -> Size { @wrapper_ends }
}

// Each host has estimates of its own. If they shared those for their wrappers, a wrapper could seem
// to close in another host than it opened in, and the search would be led astray.
fn Survey.of<K: Key + Copy + Owned>(
  schema: Schema<K>,
  query: Query<K>,
  hosts: [Host<K>],
  edit reader: Reader<K>,
  edit budget: Budget,
) -> Survey fails OverBudget {
  claim if succeeds { result.is_for(schema) } else { budget.is_limited() }

  var survey = Survey { requests: [], estimates: [] }

  // For each host and column, the least that it costs to start there and finish the paste.
  var rests = List<List<Cost?>>.filled(hosts.size, [])
  for id, host in reverse hosts {
    request = host.request(schema, query, rests, edit reader, edit budget)
    estimates = Estimates.of(schema, request, edit budget)
    rests[id] = host.costs_from(schema, estimates, query.pasted.size, edit budget)
    survey.requests.push(request)
    survey.estimates.push(estimates)
  }

  last_entry = query.levels.find_where(gap => gap.has_first()) else query.levels.size - 1
  survey.wrapper_ends =
    rests[..last_entry + 1].filter_map(costs => costs[0]?.wrapper_ends).min() else 0
  survey.requests.reverse()
  survey.estimates.reverse()
  survey
}

spec fn Survey.is_for<K: Key + Copy + Owned>(self, schema: Schema<K>) -> Bool {
  @estimates.size == @requests.size and every id, request in @requests {
    request.is_shared() and @estimates[id].are_for(schema, request)
  }
}

fn Host.request(
  self,
  schema: Schema<K>,
  query: Query<K>,
  rests: [List<Cost?>],
  edit reader: Reader<K>,
  edit budget: Budget,
) -> Request fails OverBudget {
  require not @exits.is_empty()
  claim if succeeds { result.is_shared() and result.suits(schema) } else { budget.is_limited() }

  budget.spend(column_steps * (query.pasted.size + 1) * (1 + @exits.size))
  var request = schema.bare_request(@kind, query.pasted, edit budget)
  request.may_wrap = query.may_wrap
  request.is_probe = query.is_probe
  request.pass = query.pass
  if query.shunned.get(@level) is some(kinds) { request.shunned = kinds }
  for kind in query.runs.value {
    if query.may_wrap {
      schema.cap_wrappers(edit request, query.pasted, kind, edit budget)
    }

    @add_cap(schema, edit request, query.pasted, kind, edit budget)
  }

  for exit in @exits {
    request.handovers.push(Handover {
      finishes: finishes_for(schema, @kind, exit.after, edit reader, edit budget),
      onward: List.filled_by(query.pasted.size + 1, column => {
        toll = try query.toll(exit, column)
        if exit.next is some(next) { toll.plus(try rests[next][column]) } else { toll }
      }),
      tally: exit.tally(schema, request),
    })
  }

  request
}

// Has the estimates keep count of a run in the host itself, if it could overflow a limit unseen.
fn Host.add_cap(
  self,
  schema: Schema<K>,
  edit request: Request,
  pasted: [K],
  kind: K,
  edit budget: Budget,
) {
  budget.count(lookup_steps * (pasted.size + @starts.sum(start => start.rest.part_count())))
  rank = schema.rank(kind) else return
  counted = Set.of([kind])
  if not schema.outline(@kind).may_forget(schema.ranked(@kind).children.most_of(counted)) { return }
  room = @starts.map(start => start.rest.most_of(counted)).max() else return
  size = pasted.count(other => other == kind)
  if @exits.any(exit => room < size + exit.after.size) { request.caps[(none, rank)] = room }
}

// Counts the children after a host's stretch against one of its caps, if any has some.
fn Exit.tally(self, schema: Schema<K>, request: Request) -> Tally? {
  cap = try @after.filter_map(child => request.cap(none, try schema.rank(child))).first()
  Tally { cap, count: @after.count(child => child == schema.ranked_kinds()[cap.kind]) }
}

fn finishes_for<K: Key + Copy + Owned>(
  schema: Schema<K>,
  kind: Rank,
  after: [K],
  edit reader: Reader<K>,
  edit budget: Budget,
) -> List<Cost?> fails OverBudget {
  claim succeeds or budget.is_limited()

  outline = schema.outline(kind)
  List.filled_by(
    outline.size(),
    state => reader.cost_to_finish(kind, outline.remainder(state), after, edit budget),
  )
}

// Returns the least that it could cost to start this host at each column, and finish the paste.
fn Host.costs_from(
  self,
  schema: Schema<K>,
  estimates: Estimates,
  paste_size: Size,
  edit budget: Budget,
) -> List<Cost?> fails OverBudget {
  claim succeeds or budget.is_limited()

  var costs = List<Cost?>.filled(paste_size + 1, none)
  for start in @starts {
    budget.spend(lookup_steps * costs.size)
    state = schema.outline(@kind).state_for(start.rest, edit budget)
    for column in 0..costs.size {
      cost = start.cost.plus(estimates.at(column, none, state) else continue)
      costs[column] = min(cost, costs[column] else cost)
    }
  }

  costs
}
