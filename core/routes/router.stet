// Searches all of a query's hosts for the cheapest route.
//
// Each host has a search of its own, and they're run as one: the next task is always the most
// promising of any. Where one host could stop, the next is told that it could start.

part of routes

// Where a route stops taking pasted nodes into a host.
type Departure { host: HostId, stop: Stop }

// The cheapest way that's known to start a host at a column.
type Arrival { cost: Cost, from: Departure? }

// The second number of `take_exit` is the exit's index in its host.
type Task = resume(HostId) | take_exit(Departure, Size) | finish(Departure)

// A higher lead comes first, whatever the priority. For a probe, it's the column.
type Queued { lead: Size, priority: Cost, column: Size, serial: Int, task: Task }

type Router<K: Key + Copy + Owned> {
  query: read Query<K>,
  hosts: [Host<K>],
  requests: [Request],
  reader: Reader<K>,
  searches: List<StretchSearch<K>>,
  queue: Heap<Queued> = Heap(),
  serial: Int = 0,
  // The serial of each host's latest `resume`. Any earlier one is out of date.
  resumptions: List<Int>,
  arrivals: Map<(HostId, Size), Arrival> = Map(),
  // What it really costs to finish a host's children, by its exit and what's left of its rule.
  finishes: Map<(HostId, Size, Rule<K>), Cost?> = Map(),
}

fn find_route<K: Key + Copy + Owned>(
  schema: Schema<K>,
  query: Query<K>,
  edit budget: Budget,
) -> Route? fails OverBudget {
  claim succeeds or budget.is_limited()

  if holdable_count(schema, query.levels, query.pasted, query.may_wrap, edit budget)
      < query.pasted.size {
    return none
  }

  var reader = Reader<K>.new(schema)
  hosts = hosts_for(schema, query, edit reader, edit budget)
  survey = Survey.of(schema, query, hosts, edit reader, edit budget)
  trial = Trial.of(schema, survey.requests[0], survey)
    else return route_by(schema, query, hosts, survey, reader, edit budget)
  outcome = trial.run(
    schema,
    (survey, reader),
    edit budget,
    search: (first, work) => route_by(schema, query, hosts, first.0, first.1, edit work),
    guide_for: (pass, work) => Survey.of(
      schema,
      Query { ..query, pass },
      hosts,
      edit reader,
      edit work,
    ),
  )

  match take outcome {
    :finished(route) => route
    :start_again(pass, guide) => {
      again = Query { ..query, pass }
      second = guide else Survey.of(schema, again, hosts, edit reader, edit budget)
      route_by(schema, again, hosts, second, reader, edit budget)
    }
  }
}

fn route_by<K: Key + Copy + Owned>(
  schema: Schema<K>,
  query: Query<K>,
  hosts: [Host<K>],
  take survey: Survey,
  take reader: Reader<K>,
  edit budget: Budget,
) -> Route? fails OverBudget {
  proved require survey.is_for(schema)
  claim succeeds or budget.is_limited()

  Survey { requests, estimates, .. } = take survey
  var searches = List<StretchSearch<K>>()
  for id, own in take estimates {
    searches.push(StretchSearch<K>.new(schema, requests[id], own, edit budget))
  }

  resumptions = List.filled(hosts.size, 0)
  var router = Router<K> { query, hosts, requests, reader, searches, resumptions }

  // A route can pass by any node that has no first piece.
  for level, gap in query.levels {
    cost = Cost.of_leaving(is_split: false).times(level)
    router.arrive(level, 0, Arrival { cost, from: none }, edit budget)
    if gap.has_first() { break }
  }

  router.run(edit budget)
}

fn Router.run(edit self, edit budget: Budget) -> Route? fails OverBudget {
  claim succeeds or budget.is_limited()

  loop {
    Queued { priority, serial, task, .. } = try @queue.pop(comes_first)
    if @query.ceiling is some(ceiling) and priority.without_ties() > ceiling { return none }
    budget.spend(task_steps)
    match task {
      :resume(host) => if serial == @resumptions[host] { @resume(host, edit budget) }
      :take_exit(departure, exit) => @take_exit(departure, exit, edit budget)
      :finish(departure) => return @route_to(departure, priority)
    }
  }
}

// A tie goes to the task that has got furthest, and then to the newest.
fn comes_first(a: Queued, b: Queued) -> Bool {
  (b.lead, a.priority, b.column, b.serial) < (a.lead, b.priority, a.column, a.serial)
}

fn Router.enqueue(edit self, priority: Cost, column: Size, task: Task, edit budget: Budget) {
  budget.count(task_steps)
  @serial += 1
  lead = if @query.is_probe { column } else { 0 }
  @queue.push(Queued { lead, priority, column, serial: @serial, task }, comes_first)
}

// Queues a host's next task, if it has one.
fn Router.schedule(edit self, host: HostId, edit budget: Budget) {
  next = @searches[host].prospect() else return
  @enqueue(next.priority, next.column, :resume(host), edit budget)
  @resumptions[host] = @serial
}

fn Router.arrive(edit self, host: HostId, column: Size, arrival: Arrival, edit budget: Budget) {
  if @arrivals.get((host, column)) is some(known)
      and (@query.is_probe or known.cost <= arrival.cost) {
    return
  }

  budget.count(column_steps)
  @arrivals[(host, column)] = arrival
  for start in @hosts[host].starts {
    @searches[host].start_at(column, start.rest, arrival.cost.plus(start.cost), edit budget)
  }

  @schedule(host, edit budget)
}

fn Router.resume(edit self, host: HostId, edit budget: Budget) fails OverBudget {
  claim succeeds or budget.is_limited()

  if @searches[host].step(edit budget) is some(stop) {
    requests = @requests
    for exit, handover in requests[host].handovers {
      finish = handover.finishes[stop.outlined] else continue
      rest = finish.plus(handover.onward[stop.column] else continue)
      task: Task = :take_exit(Departure { host, stop }, exit)
      @enqueue(stop.cost.plus(rest), stop.column, task, edit budget)
    }
  }

  @schedule(host, edit budget)
}

// Finishes a host's children, which its outline may have made look too cheap, and moves on.
fn Router.take_exit(edit self, departure: Departure, index: Size, edit budget: Budget)
    fails OverBudget {
  claim succeeds or budget.is_limited()

  Departure { host, stop } = departure
  hosts = @hosts
  exit = hosts[host].exits[index]
  key = (host, index, @searches[host].rest_at(stop))
  budget.count(lookup_steps * key.2.part_count())
  if not @finishes.has(key) {
    @finishes[key] = @reader.cost_to_finish(hosts[host].kind, key.2, exit.after, edit budget)
  }

  finish = @finishes[key] else return
  cost = stop.cost.plus(finish).plus(@query.toll(exit, stop.column) else return)
  if exit.next is some(next) {
    @arrive(next, stop.column, Arrival { cost, from: departure }, edit budget)
  } else {
    @enqueue(cost, stop.column, :finish(departure), edit budget)
  }
}

// Follows the arrivals back from the end of a route.
fn Router.route_to(self, last: Departure, cost: Cost) -> Route {
  has_split = @query.levels[..cost.nodes_left()].any(gap => gap.is_split())
  var shares = List.filled(cost.nodes_left(), Share {}), departure = last
  loop {
    Departure { host, stop } = departure
    start = @searches[host].start_before(stop)
    if edit shares.get(@hosts[host].level) is some(share) {
      edit size = if @hosts[host].is_second { share.second } else { share.first }
      size = stop.column - start
    }

    departure = @arrivals[(host, start)].from
      else return Route { shares, cost, has_split, pass: @query.pass }
  }
}
