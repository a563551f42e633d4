// Finds the cheapest way to fit a paste among a parent's children.
//
// Pasted nodes can share wrappers, and wrappers can nest, so this is parsing with a cost for each
// invented node. The search is an Earley parser, run as A*: it always works on the task whose cost
// so far plus its estimate is lowest, so the first plan that it completes is the best. Where the
// estimates are exact it takes linear time, and at worst it's cubic in the size of the paste.

part soundness

import ./automata { Automaton, Move, StateId }
import ./costs { Cost }
import ./estimates { Estimates }
import ./parts { Part, kinds_in, spans, wrapper_count }
import ./plans { Plan, Step, steps_for }
import ./requests { Request }
import ./schemas { Rank, Schema }

type FrameId = Size

// An item's position among those that were kept.
type ItemId = Size

// The parent that the paste goes into.
const parent_frame: FrameId = 0

// A frame is a node whose children are being chosen: the parent, or a wrapper of one kind that
// opens at one column. All the items that could open that wrapper there share its frame.
type Frame {
  kind: Rank,
  column: Size,
  // The cost of the cheapest way to open it, which its items' costs include.
  opening_cost: Cost,
  start: StateId,
  exits: List<Exit> = [],
  closings: List<Closing> = [],
}

// Where to carry on when a wrapper closes, in an item that opened it.
type Exit {
  frame: FrameId,
  state: StateId,
  opener: ItemId,
  // The cost just after opening the wrapper from there.
  cost: Cost,
}

// An item that completes a wrapper's children.
type Closing { column: Size, cost: Cost, item: ItemId }

// An item's latest step within its frame, which leads back to the item before.
type Link =
  | start
  | given(ItemId, Rank)
  | filler(ItemId, Rank)
  // The second item is the last one inside the wrapper.
  | wrapper(ItemId, Rank, ItemId)

type Place { column: Size, frame: FrameId, state: StateId }

// A way to reach a place. Its cost is of everything so far, outside the frame as well as in it.
type Item { place: Place, cost: Cost, link: Link }

type Task = extend(Item) | open(Rank, Exit)
type Queued { priority: Cost, column: Size, serial: Int, task: Task }

type Search<K: Key + Copy + Owned> {
  schema: read Schema<K>,
  request: read Request,
  automaton: Automaton<K>,
  estimates: Estimates,
  frames: List<Frame>,
  // The frame of each kind that opens at each column.
  opened: Map<(Size, Rank), FrameId> = Map(),
  kept: List<Item> = [],
  queue: Heap<Queued> = Heap(),
  serial: Int = 0,
  lowest_offers: Map<Place, Cost> = Map(),
  // The items that were kept, by their column, frame and family.
  rivals: Map<(Size, FrameId, Size), List<ItemId>> = Map(),
}

// Returns a plan, if there is one. It's the cheapest, unless the request is a probe.
pub fn find_plan<K: Key + Copy + Owned>(schema: Schema<K>, request: Request) -> Plan<K>? {
  proved require request.suits(schema)
  claim if result is some(plan) {
    plan.is_spelled_out() and request.is_met_by(schema, plan.parts)
  }

  estimates = Estimates.of(schema, request)
  var automaton = Automaton<K>.new(schema)
  start = automaton.start_of(request.parent)
  parent = Frame { kind: request.parent, column: 0, opening_cost: Cost {}, start }
  var search = Search<K> { schema, request, automaton, estimates, frames: [parent] }
  search.start_frame(parent_frame)
  search.run()
}

fn Search.run(edit self) -> Plan<K>? {
  proved require @is_sound()
  claim @is_same_search(old self)
  claim if result is some(plan) {
    plan.is_spelled_out() and @request.is_met_by(@schema, plan.parts)
  }

  loop {
    invariant @is_sound() and @is_same_search(old self)

    spec before = self
    queued = @queue.pop(comes_first) else return none
    proof @stays_sound(before)
    match queued.task {
      :open(kind, exit) => @open(queued.column, kind, exit)
      :extend(item) => {
        id = @keep(item) else continue
        if @automaton.may_end(item.place.state) {
          if item.place.frame != parent_frame {
            @close(item.place.frame, Closing {
              column: item.place.column,
              cost: item.cost,
              item: id,
            })
          } else if item.place.column == @request.kinds.size {
            proof @parts_are_allowed(id, [])
            return Plan { steps: @steps_to(id), parts: proof_only(@parts_to(id)) }
          }
        }

        @extend(id)
      }
    }
  }
}

// A tie goes to the task that has got furthest. That puts a filler after a pasted node, where it
// could as well go before it.
fn comes_first(a: Queued, b: Queued) -> Bool {
  (a.priority, b.column, b.serial) < (b.priority, a.column, a.serial)
}

fn Search.enqueue(edit self, bound: Cost, column: Size, task: Task) {
  proved require @is_sound() and @is_sound_task(column, task)
  claim @is_sound() and @only_queues(old self)

  // With nothing but ties, a probe heads for the end as fast as it can.
  priority = if @request.is_probe { Cost {} } else { bound }
  @serial += 1
  @queue.push(Queued { priority, column, serial: @serial, task }, comes_first)
  proof @stays_sound(old self)
}

fn Search.offer(edit self, item: Item) {
  proved require @is_sound() and @is_sound_item(item, @kept.size)
  claim @is_sound() and @only_queues(old self)

  Place { column, frame, state } = item.place
  wrapper = if frame == parent_frame { none } else { some(@frames[frame].kind) }
  estimate = @estimates.at(column, wrapper, @automaton.outlined(state)) else return
  if @lowest_offers.get(item.place) is some(lowest) and lowest <= item.cost { return }
  @lowest_offers[item.place] = item.cost
  proof @stays_sound(old self)
  @enqueue(item.cost.plus(estimate), column, :extend(item))
}

// Any cost is good enough for a probe.
fn Search.is_as_good(self, cost: Cost, other: Cost) -> Bool { @request.is_probe or cost <= other }

// Keeps an item, unless one that cost no more can do all that it can. That also stops the search
// from filling in more repeats than a rule requires.
fn Search.keep(edit self, item: Item) -> ItemId? {
  proved require @is_sound() and @is_sound_item(item, @kept.size)
  claim @is_sound() and @grows_from(old self)
  claim identical(@kept, if result is none { old @kept } else { old @kept + [item] })
  claim if result is some(id) { id == (old @kept).size }

  Place { column, frame, state } = item.place
  key = (column, frame, @automaton.family(state))
  at = @rivals.position_or_insert(key, [])
  proof @stays_sound(old self)
  if @rivals.value_at(at).any(rival => @beats(@kept[rival], item)) { return none }
  @rivals.value_at(at).push(@kept.size)
  @kept.push(item)
  proof @stays_sound(old self)
  @kept.size - 1
}

fn Search.beats(self, rival: Item, item: Item) -> Bool {
  @automaton.covers(rival.place.state, item.place.state) and @is_as_good(rival.cost, item.cost)
}

fn Search.extend(edit self, id: ItemId) {
  proved require @is_sound() and id < @kept.size
  claim @is_sound() and @grows_from(old self)

  moves = @automaton.moves(@kept[id].place.state)
  proof @stays_sound(old self)
  spec explored = self
  for move in moves.value {
    invariant @is_sound() and @only_queues(explored)

    @try_move(id, move)
  }
}

// Tries each way to add a child of one kind: the next given node, a filler or a wrapper.
fn Search.try_move(edit self, id: ItemId, move: Move) {
  proved require @is_sound() and id < @kept.size
  proved require @automaton.has_move(@kept[id].place.state, move.kind, move.target)
  claim @is_sound() and @only_queues(old self)

  Item { place: Place { column, frame, .. }, cost, .. } = @kept[id]
  Move { kind, target } = move
  proof @automaton.move_is_right(@kept[id].place.state, kind, target)
  if @request.next_kind(column, frame == parent_frame) == kind {
    place = Place { column: column + 1, frame, state: target }
    @offer(Item { place, cost, link: :given(id, kind) })
  }

  if @request.filler_cost(column, kind) is some(filler) {
    place = Place { column, frame, state: target }
    @offer(Item { place, cost: cost.plus(filler), link: :filler(id, kind) })
  }

  if @request.may_open(column) and @schema.can_wrap(kind) {
    estimate = @estimates.at(column, kind, 0) else return
    opening_cost = cost.plus(Cost.of_wrapper_end(kind, frame == parent_frame))
    exit = Exit { frame, state: target, opener: id, cost: opening_cost }
    @enqueue(opening_cost.plus(estimate), column, :open(kind, exit))
  }
}

fn Search.start_frame(edit self, frame: FrameId) {
  proved require @is_sound() and frame < @frames.size
  claim @is_sound() and @only_queues(old self)

  Frame { column, opening_cost, start, .. } = @frames[frame]
  @offer(Item { place: Place { column, frame, state: start }, cost: opening_cost, link: :start })
}

fn Search.open(edit self, column: Size, kind: Rank, exit: Exit) {
  proved require @is_sound() and @is_sound_exit(column, kind, exit)
  claim @is_sound() and @grows_from(old self)

  frame_count = @frames.size
  frame = @join_frame(column, kind, exit)
  spec joined = self
  if frame == frame_count { @start_frame(frame) }
  for index in 0..@frames[frame].closings.size {
    invariant @is_sound() and @only_queues(joined)

    @leave(frame, @frames[frame].closings[index], exit)
  }
}

// Adds an exit to its wrapper's frame, which may be a new one. The cheapest opening normally comes
// first. If a rough estimate has held it back, it can't share a frame that would overcharge it.
fn Search.join_frame(edit self, column: Size, kind: Rank, exit: Exit) -> FrameId {
  proved require @is_sound() and @is_sound_exit(column, kind, exit)
  claim @is_sound() and @grows_from(old self)
  claim parent_frame < result < @frames.size and @frames[result].exits.has(exit)

  var frame = @frames.size
  if @opened.get((column, kind)) is some(known)
      and @is_as_good(@frames[known].opening_cost, exit.cost) {
    frame = known
  } else {
    start = @automaton.start_of(kind)
    @frames.push(Frame { kind, column, opening_cost: exit.cost, start })
    @opened[(column, kind)] = frame
  }

  @frames[frame].exits.push(exit)
  proof @stays_sound(old self)
  frame
}

fn Search.close(edit self, frame: FrameId, closing: Closing) {
  proved require @is_sound() and parent_frame < frame < @frames.size and @is_ending(frame, closing)
  claim @is_sound() and @grows_from(old self)

  // A wrapper that holds no pasted node would be a filler.
  if closing.column == @frames[frame].column { return }
  @frames[frame].closings.push(closing)
  proof @stays_sound(old self)
  spec closed = self
  for index in 0..@frames[frame].exits.size {
    invariant @is_sound() and @only_queues(closed)

    @leave(frame, closing, @frames[frame].exits[index])
  }
}

// Carries on outside a wrapper that's complete.
fn Search.leave(edit self, frame: FrameId, closing: Closing, exit: Exit) {
  proved require @is_sound() and frame < @frames.size
  proved require @frames[frame].closings.has(closing) and @frames[frame].exits.has(exit)
  claim @is_sound() and @only_queues(old self)

  Frame { kind, opening_cost, .. } = @frames[frame]
  proof @automaton.move_is_right(@kept[exit.opener].place.state, kind, exit.state)
  inside = closing.cost.minus(opening_cost)
  @offer(Item {
    place: Place { column: closing.column, frame: exit.frame, state: exit.state },
    cost: exit.cost.plus(inside).plus(Cost.of_wrapper_end(kind, exit.frame == parent_frame)),
    link: :wrapper(exit.opener, kind, closing.item),
  })
}

// Follows the links back from a finished item.
fn Search.steps_to(self, last: ItemId) -> List<Step<K>> {
  proved require @is_sound() and last < @kept.size
  claim identical(result, steps_for(@parts_to(last)))

  kinds = @schema.ranked_kinds()
  var steps = List<Step<K>>(), at = last
  var enclosing = List<(K, ItemId)>()
  loop {
    invariant at < @kept.size and every outer in enclosing { outer.1 < @kept.size }
    invariant identical(
      steps_for(@parts_to(last)),
      enclosing.flat_map(outer => steps_for(@parts_to(outer.1)) + [Step<K>.open(outer.0)])
        + steps_for(@parts_to(at))
        + steps.reversed(),
    )

    proof @last_steps(at)
    match @kept[at].link {
      :start => {
        (kind, earlier) = enclosing.pop() else return steps.reversed()
        steps.push(:open(kind))
        at = earlier
      }
      :given(earlier, _) => {
        steps.push(:take_given)
        at = earlier
      }
      :filler(earlier, kind) => {
        steps.push(:fill(kinds[kind]))
        at = earlier
      }
      :wrapper(earlier, kind, inside) => {
        steps.push(:close)
        enclosing.push((kinds[kind], earlier))
        at = inside
      }
    }
  }
}
