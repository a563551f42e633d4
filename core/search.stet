// Finds the cheapest way to fit a paste among a parent's children.
//
// Pasted nodes can share wrappers, and wrappers can nest, so this is parsing with a cost for each
// invented node. The search is an Earley parser, run as A*: it always works on the task whose cost
// so far plus its estimate is lowest, so the first plan that it completes is the best. Where the
// estimates are exact it takes linear time, and at worst it's cubic in the size of the paste.

import ./automata { Automaton, Move, StateId }
import ./costs { Cost }
import ./estimates { Estimates }
import ./requests { Request }
import ./schemas { Rank, Schema }

// A plan is a list of steps, which build the parent's new children from left to right.
pub type Step = take_given | fill(Rank) | open(Rank) | close

type FrameId = Size
type LinkId = Size

// The parent that the paste goes into.
const parent_frame: FrameId = 0

// A frame is a node whose children are being chosen: the parent, or a wrapper of one kind that
// opens at one column. All the items that could open that wrapper there share its frame.
type Frame {
  kind: Rank,
  column: Size,
  // The cost of the cheapest way to open it, which its items' costs include.
  opening_cost: Cost,
  exits: List<Exit> = [],
  closings: List<Closing> = [],
}

// Where to carry on when a wrapper closes, in an item that opened it.
type Exit {
  frame: FrameId,
  state: StateId,
  link: LinkId,
  // The cost just after opening the wrapper from there.
  cost: Cost,
}

// A way to complete a wrapper's children.
type Closing { column: Size, cost: Cost, link: LinkId }

// An item's latest step within its frame, which leads back to the one before.
type Link =
  | start
  | given(LinkId)
  | filler(LinkId, Rank)
  // The second link is the last step inside the wrapper.
  | wrapper(LinkId, Rank, LinkId)

type Place { column: Size, frame: FrameId, state: StateId }

// A way to reach a place. Its cost is of everything so far, outside the frame as well as in it.
type Item { place: Place, cost: Cost, link: Link }

type Task = extend(Item) | open(Rank, Exit)
type Queued { priority: Cost, column: Size, serial: Int, task: Task }

type Search<K: Key + Copy + Owned> {
  schema: read Schema<K>,
  request: read Request,
  automaton: Automaton<K>,
  estimates: Estimates,
  frames: List<Frame>,
  // The frame of each kind that opens at each column.
  opened: Map<(Size, Rank), FrameId> = Map(),
  links: List<Link> = [],
  queue: Heap<Queued> = Heap(),
  serial: Int = 0,
  lowest_offers: Map<Place, Cost> = Map(),
  // The states that have been extended, by their column, frame and family.
  extended: Map<(Size, FrameId, Size), List<StateId>> = Map(),
}

// Returns a plan, if there is one. It's the cheapest, unless the request is a probe.
pub fn find_plan<K: Key + Copy + Owned>(schema: Schema<K>, request: Request) -> List<Step>? {
  parent = Frame { kind: request.parent, column: 0, opening_cost: Cost {} }
  estimates = Estimates.of(schema, request)
  var search = Search<K> {
    schema,
    request,
    automaton: Automaton<K>.new(schema),
    estimates,
    frames: [parent],
  }

  search.start_frame(parent_frame)
  search.run()
}

fn Search.run(edit self) -> List<Step>? {
  while @queue.pop(comes_first) is some(Queued { column, task, .. }) {
    match task {
      :open(kind, exit) => @open(column, kind, exit)
      :extend(item) => {
        link = @keep(item) else continue
        if @automaton.may_end(item.place.state) {
          if item.place.frame != parent_frame {
            @close(item.place.frame, Closing { column, cost: item.cost, link })
          } else if column == @request.kinds.size {
            return @steps_to(link)
          }
        }

        @extend(item, link)
      }
    }
  }

  none
}

// A tie goes to the task that has got furthest. That puts a filler after a pasted node, where it
// could as well go before it.
fn comes_first(a: Queued, b: Queued) -> Bool {
  (a.priority, b.column, b.serial) < (b.priority, a.column, a.serial)
}

fn Search.enqueue(edit self, bound: Cost, column: Size, task: Task) {
  // With nothing but ties, a probe heads for the end as fast as it can.
  priority = if @request.is_probe { Cost {} } else { bound }
  @serial += 1
  @queue.push(Queued { priority, column, serial: @serial, task }, comes_first)
}

fn Search.offer(edit self, item: Item) {
  Place { column, frame, state } = item.place
  wrapper = if frame == parent_frame { none } else { some(@frames[frame].kind) }
  estimate = @estimates.at(column, wrapper, @automaton.outlined(state)) else return
  if @lowest_offers.get(item.place) is some(lowest) and lowest <= item.cost { return }
  @lowest_offers[item.place] = item.cost
  @enqueue(item.cost.plus(estimate), column, :extend(item))
}

// Keeps an item, unless one that cost no more can do all that it can. That also stops the search
// from filling in more repeats than a rule requires. A family shares its estimates, so its items
// come up in order of their cost.
fn Search.keep(edit self, item: Item) -> LinkId? {
  Place { column, frame, state } = item.place
  edit rivals = @extended.get_or_insert((column, frame, @automaton.family(state)), [])
  if rivals.any(rival => @automaton.covers(rival, state)) { return none }
  rivals.push(state)
  @links.push(item.link)
  @links.size - 1
}

// Tries each way to add a child: the next given node, a filler or a wrapper.
fn Search.extend(edit self, item: Item, link: LinkId) {
  Place { column, frame, state } = item.place
  in_parent = frame == parent_frame
  for Move { kind, target } in @automaton.moves(state).value {
    if @request.next_kind(column, in_parent) == kind {
      place = Place { column: column + 1, frame, state: target }
      @offer(Item { place, cost: item.cost, link: :given(link) })
    }

    if @request.filler_cost(column, kind) is some(cost) {
      place = Place { column, frame, state: target }
      @offer(Item { place, cost: item.cost.plus(cost), link: :filler(link, kind) })
    }

    if @request.may_open(column) and @schema.can_wrap(kind) {
      estimate = @estimates.at(column, kind, 0) else continue
      cost = item.cost.plus(Cost.of_wrapper_end(kind, in_parent))
      @enqueue(cost.plus(estimate), column, :open(kind, Exit { frame, state: target, link, cost }))
    }
  }
}

fn Search.start_frame(edit self, frame: FrameId) {
  Frame { kind, column, opening_cost, .. } = @frames[frame]
  place = Place { column, frame, state: @automaton.start_of(kind) }
  @offer(Item { place, cost: opening_cost, link: :start })
}

fn Search.open(edit self, column: Size, kind: Rank, exit: Exit) {
  frame = @opened.get_or_insert((column, kind), @frames.size)
  if frame == @frames.size {
    @frames.push(Frame { kind, column, opening_cost: exit.cost })
    @start_frame(frame)
  }

  @frames[frame].exits.push(exit)
  for index in 0..@frames[frame].closings.size {
    @leave(frame, @frames[frame].closings[index], exit)
  }
}

fn Search.close(edit self, frame: FrameId, closing: Closing) {
  // A wrapper that holds no pasted node would be a filler.
  if closing.column == @frames[frame].column { return }
  @frames[frame].closings.push(closing)
  for index in 0..@frames[frame].exits.size { @leave(frame, closing, @frames[frame].exits[index]) }
}

// Carries on outside a wrapper that's complete.
fn Search.leave(edit self, frame: FrameId, closing: Closing, exit: Exit) {
  Frame { kind, opening_cost, .. } = @frames[frame]
  inside = closing.cost.minus(opening_cost)
  @offer(Item {
    place: Place { column: closing.column, frame: exit.frame, state: exit.state },
    cost: exit.cost.plus(inside).plus(Cost.of_wrapper_end(kind, exit.frame == parent_frame)),
    link: :wrapper(exit.link, kind, closing.link),
  })
}

// Follows the links back from a finished item.
fn Search.steps_to(self, last: LinkId) -> List<Step> {
  var steps = List<Step>(), at = last
  var enclosing = List<(Rank, LinkId)>()
  loop {
    match @links[at] {
      :start => {
        (kind, earlier) = enclosing.pop() else return steps.reversed()
        steps.push(:open(kind))
        at = earlier
      }
      :given(earlier) => {
        steps.push(:take_given)
        at = earlier
      }
      :filler(earlier, kind) => {
        steps.push(:fill(kind))
        at = earlier
      }
      :wrapper(earlier, kind, inside) => {
        steps.push(:close)
        enclosing.push((kind, earlier))
        at = inside
      }
    }
  }
}
