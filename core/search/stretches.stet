// A search of a parent that shares a paste with other nodes. It's told where the parent could start
// taking pasted nodes, and it reports each place that the parent gets to, one task at a time.

part of search

internal type StretchSearch<K: Key + Copy + Owned> { search: Search<K>, paid_for: Int = 0 }
  claim @search.request.is_shared() and @search.is_ready() and @search.has_done_all()

// A task's column, and the least that a whole paste costs by way of it.
internal data Prospect { priority: Cost, column: Size }

// A place among the parent's own children that a search has reached, at this cost.
internal data Stop { item: Size, column: Size, outlined: Size, cost: Cost }

internal fn StretchSearch.new(
  schema: read Schema<K>,
  request: read Request,
  take estimates: Estimates,
  edit budget: Budget,
) -> StretchSearch<K> {
  proved require request.is_shared() and estimates.are_for(schema, request)

  StretchSearch { search: Search<K>.new(schema, request, estimates, edit budget) }
}

// Lets the parent start at this column, with this remainder of its rule.
internal fn StretchSearch.start_at(
  edit self,
  column: Size,
  rule: Rule<K>,
  cost: Cost,
  edit budget: Budget,
) {
  require column <= @search.request.kinds.size

  @search.start_at(column, rule, cost, edit budget)
}

fn Search.start_at(edit self, column: Size, rule: Rule<K>, cost: Cost, edit budget: Budget) {
  proved require @request.is_shared()
    and @is_ready()
    and @has_done_all()
    and column <= @request.kinds.size
  claim @is_same_search(old self) and @is_ready() and @has_done_all()

  state = @automaton.state_of(@request.parent, rule, edit budget)
  proof @stays_sound(old self)
  proof @keeps_answers(old self)
  proof @stays_done(old self)
  spec known = self
  @offer(Item { place: Place { column, frame: parent_frame, state }, cost, link: :start })
  proof @stays_done(known)
}

// Returns none if there's no task to do.
internal fn StretchSearch.prospect(self) -> Prospect? {
  next = try @search.queue.peek()
  Prospect { priority: next.priority, column: next.column }
}

// Does the next task.
internal fn StretchSearch.step(edit self, edit budget: Budget) -> Stop? fails OverBudget {
  claim succeeds or budget.is_limited()

  budget.spend(task_steps * (@search.serial - @paid_for))
  @paid_for = @search.serial
  :in_parent(item) = @search.step(edit budget) else return none
  Item { place, cost, .. } = @search.kept[item]
  Stop { item, column: place.column, outlined: @search.automaton.outlined(place.state), cost }
}

// Returns what the parent's rule still asks for at a stop.
internal fn StretchSearch.rest_at(self, stop: Stop) -> Rule<K> {
  @search.automaton.remainder(@search.kept[stop.item].place.state)
}

// Returns the column at which the parent started, on its way to a stop.
internal fn StretchSearch.start_before(self, stop: Stop) -> Size {
  var at = stop.item
  loop {
    match @search.kept[at].link {
      :start => return @search.kept[at].place.column
      :given(earlier, _) | :filler(earlier, _) | :wrapper(earlier, _, _) => at = earlier
    }
  }
}
