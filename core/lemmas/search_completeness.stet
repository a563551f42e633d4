// Why a search misses no plan, and finds one with the fewest wrappers.
//
// Between tasks, every move from every item that was kept has been offered, and an offer is only
// dropped if it can't be finished or another is as good. So for any plan, the first step of it that
// hasn't been taken is waiting in the queue, with a priority that's at most that plan's price.
// A probe ignores costs, so for one of those, every price is within every bound.

part of search

spec fn Search.is_within(self, price: Int, bound: Int) -> Bool {
  @request.is_probe or price <= bound
}

// A price that's within the floor needs no search to show it.
spec fn Search.none_costs_less(self, wrapper_ends: Int) -> Bool {
  wrapper_ends <= @request.floor.wrapper_ends or every other: List<Part<K>> {
    if @request.is_met_by(@schema, other) { @is_within(wrapper_ends, wrapper_end_count(other)) }
  }
}

spec fn Search.has_no_plan(self) -> Bool {
  every other: List<Part<K>> { not @request.is_met_by(@schema, other) }
}

// The queue and the index of rivals.

spec fn Search.is_in_order(self) -> Bool {
  @estimates.are_for(@schema, @request)
    and is_heap(@queue.items(), comes_first)
    and (every queued in @queue.items() { @has_right_priority(queued) })
    and every key, ids in @rivals {
      every id in ids {
        id < @kept.size and @kept[id].place.column == key.0 and @kept[id].place.frame == key.1
      }
    }
}

spec fn Search.has_right_priority(self, queued: Queued) -> Bool {
  opaque

  @bound_for(queued.column, queued.task) == queued.priority.wrapper_ends
    and (not queued.is_rushed or @request.is_probe or queued.priority <= @request.floor)
}

spec fn Search.bound_for(self, column: Size, task: Task) -> Int? {
  match task {
    :extend(item) => {
      if not @has_place(item.place.frame, item.place.state) { return none }
      item.cost.wrapper_ends
        + (try @estimate(item.place.column, item.place.frame, item.place.state))
    }
    :open(kind, exit) => exit.cost.wrapper_ends + (try @estimates.wrapper_ends_at(column, kind, 0))
  }
}

spec fn Search.has_place(self, frame: Int, state: Int) -> Bool {
  0 <= frame < @frames.size and 0 <= state < @automaton.size()
}

spec fn Search.estimate(self, column: Int, frame: Int, state: Int) -> Int? {
  @estimates.wrapper_ends_at(column, @wrapper_of(frame), @automaton.outlined_state(state))
}

// What has become of an offer.

spec fn Search.is_offered(self, column: Int, frame: Int, state: Int, price: Int) -> Bool {
  opaque

  (@has_place(frame, state)
    and (@estimate(column, frame, state) is none
      or @has_kept(column, frame, state, price)
      or any queued in @queue.items() {
        queued.task is :extend(item)
          and item.place.column == column
          and item.place.frame == frame
          and item.place.state == state
          and @is_within(item.cost.wrapper_ends, price)
      }))
}

spec fn Search.has_kept(self, column: Int, frame: Int, state: Int, price: Int) -> Bool {
  any item in @kept { @stands_in(item, column, frame, state, price) }
}

spec fn Search.stands_in(
  self,
  item: Item,
  column: Int,
  frame: Int,
  state: Int,
  price: Int,
) -> Bool {
  item.place.column == column
    and item.place.frame == frame
    and @is_within(item.cost.wrapper_ends, price)
    and item.place.state < @automaton.size()
    and @automaton.rule(item.place.state).includes(@automaton.rule(state))
}

// The same, for opening a wrapper whose exit is to this frame and state.
spec fn Search.is_opened(
  self,
  column: Int,
  kind: Rank,
  frame: Int,
  state: Int,
  price: Int,
) -> Bool {
  opaque

  @estimates.wrapper_ends_at(column, kind, 0) is none
    or (any inner in 0..@frames.size { @has_joined(inner, column, kind, frame, state, price) })
    or any queued in @queue.items() {
      queued.column == column
        and queued.task is :open(opened, exit)
        and opened == kind
        and exit.is_to(frame, state, price)
    }
}

spec fn Search.has_joined(
  self,
  inner: Int,
  column: Int,
  kind: Rank,
  frame: Int,
  state: Int,
  price: Int,
) -> Bool {
  parent_frame < inner < @frames.size
    and @frames[inner].column == column
    and @frames[inner].kind == kind
    and @is_within(@frames[inner].opening_cost.wrapper_ends, price)
    and any exit in @frames[inner].exits { exit.is_to(frame, state, price) }
}

spec fn Exit.is_to(self, frame: Int, state: Int, price: Int) -> Bool {
  @frame == frame and @state == state and @cost.wrapper_ends == price
}

spec fn Search.is_ready(self) -> Bool {
  @is_sound() and every place, cost in @lowest_offers {
    @is_offered(place.column, place.frame, place.state, cost.wrapper_ends)
  }
}

// No offer is ever forgotten.

spec fn Search.answers_all_of(self, earlier: Search<K>) -> Bool {
  every column: Int {
    every frame: Int {
      every state: Int {
        every price: Int {
          (if earlier.is_offered(column, frame, state, price) {
            @is_offered(column, frame, state, price)
          })
            and every kind: Rank {
              if earlier.is_opened(column, kind, frame, state, price) {
                @is_opened(column, kind, frame, state, price)
              }
            }
        }
      }
    }
  }
}

spec fn Search.has_endings_of(self, earlier: Search<K>) -> Bool {
  earlier.frames.size <= @frames.size and every id, frame in earlier.frames {
    frame.exits.is_prefix_of(@frames[id].exits)
      and frame.closings.is_prefix_of(@frames[id].closings)
  }
}

spec fn Search.advances_from(self, earlier: Search<K>) -> Bool {
  @grows_from(earlier) and @has_endings_of(earlier) and @answers_all_of(earlier)
}

spec fn Search.only_queues(self, earlier: Search<K>) -> Bool {
  @has_same_chart(earlier) and @answers_all_of(earlier)
}

spec fn Search.has_same_tasks(self, earlier: Search<K>) -> Bool {
  identical(@queue, earlier.queue) and identical(@lowest_offers, earlier.lowest_offers)
}

spec fn Search.is_handled(self, queued: Queued) -> Bool {
  match queued.task {
    :extend(item) =>
      @has_kept(item.place.column, item.place.frame, item.place.state, item.cost.wrapper_ends)
    :open(kind, exit) => any inner in 0..@frames.size {
      @has_joined(inner, queued.column, kind, exit.frame, exit.state, exit.cost.wrapper_ends)
    }
  }
}

proof fn Search.keeps_answers(self, earlier: Search<K>) {
  require @grows_from(earlier) and @has_endings_of(earlier)
  require every queued in earlier.queue.items() {
    @queue.items().has(queued) or @is_handled(queued)
  }

  claim @answers_all_of(earlier)
}

// What has been offered by the end of each task.

spec fn Search.has_done_all(self) -> Bool {
  @has_done_frames() and every id in 0..@kept.size { @is_extended(id) and @has_ended(id) }
}

spec fn Search.has_done_frames(self) -> Bool {
  every id, frame in @frames {
    @has_started(id) and every closing in frame.closings {
      every exit in frame.exits { @has_left(id, closing, exit) }
    }
  }
}

spec fn Search.has_started(self, id: Int) -> Bool {
  if id == parent_frame and @request.is_shared() { return true }
  0 <= id < @frames.size
    and @is_offered(
      @frames[id].column,
      id,
      @frames[id].start,
      @frames[id].opening_cost.wrapper_ends,
    )
}

spec fn Search.has_left(self, id: Int, closing: Closing, exit: Exit) -> Bool {
  if not 0 <= id < @frames.size { return false }
  inside = closing.cost.wrapper_ends - @frames[id].opening_cost.wrapper_ends
  last_ends = ends_per_wrapper - @request.ends_at_opening(@frames[id].kind)
  @is_offered(closing.column, exit.frame, exit.state, exit.cost.wrapper_ends + inside + last_ends)
}

spec fn Search.is_extended(self, id: Int) -> Bool {
  opaque

  0 <= id < @kept.size
    and @automaton.is_explored(@kept[id].place.state)
    and every move in @automaton.known_moves(@kept[id].place.state) { @has_tried(id, move) }
}

spec fn Search.has_tried(self, id: Int, move: Move) -> Bool {
  if not 0 <= id < @kept.size { return false }
  Place { column, frame, .. } = @kept[id].place
  price = @kept[id].cost.wrapper_ends
  (if @request.next_kind(column, frame == parent_frame) == move.kind {
    @is_offered(column + 1, frame, move.target, price)
  })
    and (if @request.may_fill(column, move.kind) { @is_offered(column, frame, move.target, price) })
    and if @may_open(column, move.kind) {
      @is_opened(column, move.kind, frame, move.target, price + @request.ends_at_opening(move.kind))
    }
}

// If the item could end its frame, it has. For the parent's, the search would then have returned.
spec fn Search.has_ended(self, id: Int) -> Bool {
  opaque

  if not 0 <= id < @kept.size { return false }
  Place { column, frame, state } = @kept[id].place
  if not @has_place(frame, state) { return false }
  if not @automaton.rule(state).matches([]) { return true }
  if frame == parent_frame { return column != @request.kinds.size or @request.is_shared() }
  column == @frames[frame].column or any closing in @frames[frame].closings {
    closing.column == column and closing.cost.wrapper_ends == @kept[id].cost.wrapper_ends
  }
}

proof fn Search.stays_done(self, earlier: Search<K>) {
  require @advances_from(earlier)
  claim every id in 0..earlier.kept.size {
    if earlier.is_extended(id) { @is_extended(id) }
  }

  claim every id in 0..earlier.kept.size {
    if earlier.has_ended(id) { @has_ended(id) }
  }
}

// Following any plan through the search.

proof fn Search.some_task_is_promising(self) {
  require @is_sound() and @has_done_all()
  claim every other: List<Part<K>> {
    if @request.is_met_by(@schema, other) {
      any queued in @queue.items() {
        @is_within(queued.priority.wrapper_ends, wrapper_end_count(other))
      }
    }
  }

  prove every other: List<Part<K>> {
    if @request.is_met_by(@schema, other) { not @is_stalled(wrapper_end_count(other)) }
  } by {
    if @is_stalled(wrapper_end_count(other)) {
      finish = Finish { wrapper: none, from: 0, to: @request.kinds.size, parts: other, beyond: 0 }
      @walk(finish, parent_frame, @frames[parent_frame].start, 0, finish.price())
    }
  }
}

// Nothing that's waiting has a priority within the limit.
spec fn Search.is_stalled(self, limit: Int) -> Bool {
  @is_sound()
    and @has_done_all()
    and every queued in @queue.items() { not @is_within(queued.priority.wrapper_ends, limit) }
}

// A plan that has spent this much can finish the frame's children within the limit.
spec fn Search.can_walk(self, finish: Finish<K>, frame: Int, spent: Int, limit: Int) -> Bool {
  0 <= frame < @frames.size
    and finish.wrapper == @wrapper_of(frame)
    and @estimates.can_finish(@schema, @request, finish)
    and @is_within(spent + finish.price(), limit)
}

spec fn Search.reaches_end(self, finish: Finish<K>, frame: Int, spent: Int) -> Bool {
  any id in 0..@kept.size {
    @kept[id].place.frame == frame
      and @kept[id].place.column == finish.to
      and @automaton.rule(@kept[id].place.state).matches([])
      and @is_within(@kept[id].cost.wrapper_ends, spent + wrapper_end_count(finish.parts))
  }
}

proof fn Search.walk(self, finish: Finish<K>, frame: Int, state: Int, spent: Int, limit: Int) {
  require @is_stalled(limit) and @can_walk(finish, frame, spent, limit)
  require @automaton.has_state(state, @frames[frame].kind)
    and @automaton.rule(state).matches(kinds_in(finish.parts))
  require @is_offered(finish.from, frame, state, spent)
  claim @reaches_end(finish, frame, spent)
  decreases (wrapper_count(finish.parts), finish.parts.size, 2)

  @estimates.is_low_enough(@schema, @request, finish, @automaton.outlined_state(state))
  prove @has_kept(finish.from, frame, state, spent)
  prove every id in 0..@kept.size {
    if @stands_in(@kept[id], finish.from, frame, state, spent) {
      @reaches_end(finish, frame, spent)
    }
  } by {
    if finish.parts.size > 0 { @walk_from(finish, id, limit) }
  }
}

proof fn Search.walk_from(self, finish: Finish<K>, id: Int, limit: Int) {
  require 0 <= id < @kept.size and finish.parts.size > 0 and @is_stalled(limit)

  spec place = @kept[id].place
  spec spent = @kept[id].cost.wrapper_ends

  require @can_walk(finish, place.frame, spent, limit) and place.column == finish.from
  require @automaton.rule(place.state).matches(kinds_in(finish.parts))
  require if finish.parts[0].origin is :wrapper {
    @schema.rank(finish.parts[0].kind) is some(kind)
      and @estimates.can_finish(@schema, @request, finish.inside(@request, kind))
  }

  claim @reaches_end(finish, place.frame, spent)

  decreases (wrapper_count(finish.parts), finish.parts.size, 1)

  @estimates.can_finish_rest(@schema, @request, finish)
  first = finish.parts[0]
  rest = finish.rest()
  prove @is_extended(id) and @is_sound_item(@kept[id], id) and rest.parts.size <= Size.max_items()
  if @schema.rank(first.kind) is some(kind) {
    @automaton.has_move_for(place.state, kind, kinds_in(rest.parts))
    prove every move in @automaton.known_moves(place.state) {
      if move.kind == kind and @automaton.rule(move.target).matches(kinds_in(rest.parts)) {
        @reaches_end(finish, place.frame, spent)
      }
    } by {
      @automaton.move_is_right(place.state, kind, move.target)
      prove @has_tried(id, move)
      if first.origin is :wrapper {
        @walk_through(finish, kind, place.frame, move.target, spent, limit)
        prove @is_offered(
          rest.from,
          place.frame,
          move.target,
          spent + ends_per_wrapper + wrapper_end_count(first.inside),
        )
        @walk(
          rest,
          place.frame,
          move.target,
          spent + ends_per_wrapper + wrapper_end_count(first.inside),
          limit,
        )
      } else {
        @walk(rest, place.frame, move.target, spent, limit)
      }
    }
  }
}

// The first part is a wrapper, and the search gets to the other side of it.
proof fn Search.walk_through(
  self,
  finish: Finish<K>,
  kind: Rank,
  frame: Int,
  state: Int,
  spent: Int,
  limit: Int,
) {
  require finish.parts.size > 0 and @is_stalled(limit) and @can_walk(finish, frame, spent, limit)

  spec first = finish.parts[0]
  spec opened = spent + @request.ends_at_opening(kind)

  require first.origin is :wrapper and @schema.rank(first.kind) == kind
  require @estimates.can_finish(@schema, @request, finish.inside(@request, kind))
  require @is_opened(first.from, kind, frame, state, opened)

  claim @is_offered(
    first.to,
    frame,
    state,
    spent + ends_per_wrapper + wrapper_end_count(first.inside),
  )

  decreases (wrapper_count(finish.parts), finish.parts.size, 0)

  @estimates.can_finish_rest(@schema, @request, finish)
  inside = finish.inside(@request, kind)
  price = spent + ends_per_wrapper + wrapper_end_count(first.inside)
  prove @schema.rule_at(kind).matches(kinds_in(inside.parts)) and first.from < first.to
  @estimates.is_low_enough(@schema, @request, inside, 0)
  prove any inner in 0..@frames.size { @has_joined(inner, first.from, kind, frame, state, opened) }

  prove every inner in 0..@frames.size {
    if @has_joined(inner, first.from, kind, frame, state, opened) {
      @is_offered(first.to, frame, state, price)
    }
  } by {
    opening = @frames[inner].opening_cost.wrapper_ends
    @walk(inside, inner, @frames[inner].start, opening, limit)
    prove any closing in @frames[inner].closings {
      closing.column == first.to
        and @is_within(closing.cost.wrapper_ends, opening + wrapper_end_count(first.inside))
    }

    @offered_for_more(first.to, frame, state, price)
  }
}

proof fn Search.offered_for_more(self, column: Int, frame: Int, state: Int, price: Int) {
  claim every lower: Int {
    if @is_within(lower, price) and @is_offered(column, frame, state, lower) {
      @is_offered(column, frame, state, price)
    }
  }
}
