// Why the plan that a search finds is one that the request allows. Every item that it holds was
// reached by moves that follow the rules, and its links spell those moves out.

part of search

spec fn Search.is_sound(self) -> Bool {
  @request.suits(@schema)
    and @automaton.is_right()
    and identical(@automaton.schema, @schema)
    and @frames.size > 0
    and @is_in_order()
    and (every frame in 0..@frames.size { @is_sound_frame(frame) })
    and (every id, item in @kept { @is_sound_item(item, id) })
    and (every queued in @queue.items() { @is_sound_task(queued.column, queued.task) })
    and every key, frame in @opened {
      parent_frame < frame < @frames.size and key == (@frames[frame].column, @frames[frame].kind)
    }
}

spec fn Search.is_sound_frame(self, frame: Int) -> Bool {
  if not 0 <= frame < @frames.size { return false }
  Frame { kind, column, opening_cost, start, exits, closings } = @frames[frame]
  is_placed = if frame == parent_frame {
    kind == @request.parent
      and column == 0
      and opening_cost.wrapper_ends == 0
      and closings.size == 0
  } else {
    @may_open(column, kind)
  }

  is_placed
    and @automaton.has_state(start, kind)
    and identical(@automaton.rule(start), @schema.rule_at(kind))
    and (every exit in exits { @is_sound_exit(column, kind, exit) })
    and every closing in closings { @is_ending(frame, closing) and column < closing.column }
}

spec fn Search.may_open(self, column: Size, kind: Rank) -> Bool {
  @request.may_open(column) and kind < @schema.kind_count() and @schema.can_wrap(kind)
}

spec fn Search.is_sound_task(self, column: Size, task: Task) -> Bool {
  match task {
    :extend(item) => @is_sound_item(item, @kept.size)
    :open(kind, exit) => @is_sound_exit(column, kind, exit)
  }
}

spec fn Search.is_sound_exit(self, column: Size, kind: Rank, exit: Exit) -> Bool {
  opaque

  if exit.opener >= @kept.size { return false }
  Item { place, cost, .. } = @kept[exit.opener]
  @may_open(column, kind)
    and place.column == column
    and place.frame == exit.frame
    and @automaton.has_move(place.state, kind, exit.state)
    and exit.cost.wrapper_ends == cost.wrapper_ends + @request.ends_at_opening(kind)
}

// Whether this is a kept item at which the frame's children may end.
spec fn Search.is_ending(self, frame: Int, closing: Closing) -> Bool {
  opaque

  if closing.item >= @kept.size { return false }
  Item { place, cost, .. } = @kept[closing.item]
  place.column == closing.column
    and place.frame == frame
    and place.state < @automaton.size()
    and @automaton.rule(place.state).matches([])
    and closing.cost.wrapper_ends == cost.wrapper_ends
}

// The item's link only leads to the first `limit` of those that were kept.
spec fn Search.is_sound_item(self, item: Item, limit: Int) -> Bool {
  opaque

  Place { column, frame, state } = item.place
  if frame >= @frames.size or limit > @kept.size { return false }
  last_column = if frame == parent_frame { @request.kinds.size } else { @request.paste_end }
  @automaton.has_state(state, @frames[frame].kind)
    and @frames[frame].column <= column <= last_column
    and match item.link {
      :start => (frame == parent_frame and @request.is_shared())
        or (column == @frames[frame].column
          and state == @frames[frame].start
          and item.cost.wrapper_ends == @frames[frame].opening_cost.wrapper_ends)
      :given(earlier, kind) => earlier < limit
        and @leads(@kept[earlier], kind, item)
        and @request.next_kind(@kept[earlier].place.column, frame == parent_frame) == kind
        and column == @kept[earlier].place.column + 1
        and item.cost.wrapper_ends == @kept[earlier].cost.wrapper_ends
      :filler(earlier, kind) => earlier < limit
        and @leads(@kept[earlier], kind, item)
        and @request.may_fill(column, kind)
        and column == @kept[earlier].place.column
        and item.cost.wrapper_ends == @kept[earlier].cost.wrapper_ends
      :wrapper(earlier, kind, inside) => earlier < limit
        and inside < limit
        and @leads(@kept[earlier], kind, item)
        and @wraps(@kept[earlier], kind, @kept[inside], item)
    }
}

spec fn Search.leads(self, earlier: Item, kind: Rank, item: Item) -> Bool {
  earlier.place.frame == item.place.frame
    and kind < @schema.kind_count()
    and @automaton.has_move(earlier.place.state, kind, item.place.state)
}

spec fn Search.wraps(self, earlier: Item, kind: Rank, inside: Item, item: Item) -> Bool {
  if not parent_frame < inside.place.frame < @frames.size { return false }
  wrapper = @frames[inside.place.frame]
  wrapper.kind == kind
    and wrapper.column == earlier.place.column
    and wrapper.column < inside.place.column
    and item.place.column == inside.place.column
    and inside.place.state < @automaton.size()
    and @automaton.rule(inside.place.state).matches([])
    and item.cost.wrapper_ends
      == earlier.cost.wrapper_ends
        + ends_per_wrapper
        + inside.cost.wrapper_ends
        - wrapper.opening_cost.wrapper_ends
}

spec fn Search.is_same_search(self, earlier: Search<K>) -> Bool {
  identical(@schema, earlier.schema)
    and identical(@request, earlier.request)
    and identical(@estimates, earlier.estimates)
}

// States, items and frames are only ever added.
spec fn Search.grows_from(self, earlier: Search<K>) -> Bool {
  @is_same_search(earlier)
    and @automaton.extends(earlier.automaton)
    and earlier.kept.size <= @kept.size
    and (every id, item in earlier.kept { identical(@kept[id], item) })
    and earlier.frames.size <= @frames.size
    and every id, frame in earlier.frames {
      @frames[id].kind == frame.kind
        and @frames[id].column == frame.column
        and @frames[id].opening_cost == frame.opening_cost
        and @frames[id].start == frame.start
    }
}

spec fn Search.has_same_chart(self, earlier: Search<K>) -> Bool {
  @is_same_search(earlier)
    and identical(@automaton, earlier.automaton)
    and identical(@kept, earlier.kept)
    and identical(@frames, earlier.frames)
}

proof fn Search.stays_sound(self, earlier: Search<K>) {
  require @grows_from(earlier)
  claim every queued: Queued {
    if earlier.has_right_priority(queued) { @has_right_priority(queued) }
  }

  claim every item: Item {
    every limit in 0..earlier.kept.size + 1 {
      if earlier.is_sound_item(item, limit) {
        @is_sound_item(item, limit) and @is_sound_item(item, @kept.size)
      }
    }
  }

  claim every column: Size {
    every kind: Rank {
      every exit: Exit {
        if earlier.is_sound_exit(column, kind, exit) { @is_sound_exit(column, kind, exit) }
      }
    }
  }

  claim every frame in 0..earlier.frames.size {
    every closing: Closing {
      if earlier.is_ending(frame, closing) { @is_ending(frame, closing) }
    }
  }
}

// The children that a kept item's frame has so far.
spec fn Search.parts_to(self, id: Int) -> [Part<K>] {
  claim result.size <= max(id, 0) and result.size <= @kept.size
  decreases max(id, 0)

  if not 0 <= id < @kept.size { return [] }
  kinds = @schema.ranked_kinds()
  to = @kept[id].place.column
  match @kept[id].link {
    :given(earlier, kind) if earlier < id and kind < kinds.size => @parts_to(earlier)
      + [Part { kind: kinds[kind], origin: :given, from: @kept[earlier].place.column, to }]
    :filler(earlier, kind) if earlier < id and kind < kinds.size =>
      @parts_to(earlier) + [Part { kind: kinds[kind], origin: :filler, from: to, to }]
    :wrapper(earlier, kind, inside) if earlier < id and inside < id and kind < kinds.size => {
      from = @kept[earlier].place.column
      @parts_to(earlier)
        + [Part { kind: kinds[kind], origin: :wrapper, from, to, inside: @parts_to(inside) }]
    }
    else => []
  }
}

proof fn Search.last_steps(self, id: Int) {
  require 0 <= id < @kept.size and @is_sound_item(@kept[id], id)

  spec steps = steps_for(@parts_to(id))
  spec kinds = @schema.ranked_kinds()

  claim match @kept[id].link {
    :start => steps.size == 0
    :given(earlier, _) =>
      earlier < id and identical(steps, steps_for(@parts_to(earlier)) + [Step<K>.take_given])
    :filler(earlier, kind) => earlier < id
      and kind < kinds.size
      and identical(steps, steps_for(@parts_to(earlier)) + [Step<K>.fill(kinds[kind])])
    :wrapper(earlier, kind, inside) => earlier < id
      and inside < id
      and kind < kinds.size
      and identical(
        steps,
        steps_for(@parts_to(earlier))
          + [Step<K>.open(kinds[kind])]
          + steps_for(@parts_to(inside))
          + [Step<K>.close],
      )
  }
}

// `rest` is any kinds that the item's state allows next.
proof fn Search.parts_are_allowed(self, id: Int, rest: [K]) {
  require @is_sound() and 0 <= id < @kept.size and rest.size + id <= @kept.size
  require @automaton.rule(@kept[id].place.state).matches(rest) and not @request.is_shared()

  spec place = @kept[id].place
  spec so_far = @parts_to(id)

  claim place.frame < @frames.size
    and spans(so_far, @frames[place.frame].column, place.column)
    and @schema.rule_at(@frames[place.frame].kind).matches(kinds_in(so_far) + rest)
    and @kept[id].cost.wrapper_ends
      == @frames[place.frame].opening_cost.wrapper_ends + wrapper_end_count(so_far)
  claim every part in so_far { @request.allows(@schema, part, place.frame == parent_frame) }

  decreases id

  prove @is_sound_item(@kept[id], id) and @is_sound_frame(place.frame)
  kinds = @schema.ranked_kinds()
  match @kept[id].link {
    :start => { prove identical(kinds_in(so_far) + rest, rest) }
    :given(earlier, kind) | :filler(earlier, kind) | :wrapper(earlier, kind, _) => {
      @automaton.move_is_right(@kept[earlier].place.state, kind, place.state)
      @parts_are_allowed(earlier, [kinds[kind]] + rest)
      last = so_far[so_far.size - 1]
      prove identical(so_far, @parts_to(earlier) + [last]) and last.kind == kinds[kind]
      prove @schema.rank(last.kind) == kind
      prove identical(
        kinds_in(so_far) + rest,
        kinds_in(@parts_to(earlier)) + ([kinds[kind]] + rest),
      )
      if @kept[id].link is :wrapper(_, _, inside) {
        prove @is_sound_item(@kept[inside], inside) and @is_sound_frame(@kept[inside].place.frame)
        @parts_are_allowed(inside, [])
        prove identical(kinds_in(last.inside), kinds_in(@parts_to(inside)) + [])
      }

      prove @request.allows(@schema, last, place.frame == parent_frame)
      prove wrapper_count(so_far) == wrapper_count(@parts_to(earlier)) + parts.wrappers_in(last)
    }
  }
}
