// Finds the cheapest way to fit a paste among a parent's children.
//
// Pasted nodes can share wrappers, and wrappers can nest, so this is parsing with a cost for each
// invented node. The search is an Earley parser, run as A*: it always works on the task whose cost
// so far plus its estimate is lowest, so the first plan that it completes is the best. Where the
// estimates or the request's floor are exact it takes linear time, and at worst it's cubic in the
// size of the paste.
//
// Among tasks that tie, it follows the furthest. But the estimates can't see a high limit, so that
// may be a way that has wasted its room, as by starting a new page for each paragraph. The search
// would back up to a slightly better way, and redo its work, again and again. So after enough such
// setbacks it sweeps: it takes a column at a time, roomiest first, and a wasteful way is beaten at
// once.

part lemmas/search_completeness, lemmas/search_soundness, search/stretches

import ./automata { Automaton, Move, StateId }
import ./budgets { Budget, OverBudget }
import ./costs { Cost, ends_per_wrapper, no_cost }
import ./estimates { Estimates, Finish }
import ./plans { Plan, Step, steps_for }
import ./requests { Request, wrapper_end_count }
import ./restarts { Trial }
import ./rules { Rule }
import ./schemas { Rank, Schema }
import ./terms/parts { Part, kinds_in, spans, wrapper_count }

// The work to queue a task and to keep what comes of it, to try a move, to leave a wrapper by one
// exit, and to compare one part of two rivals' rules.
const task_steps = 300
const move_steps = 20
const exit_steps = 40
const rival_steps = 5

// A search sweeps the parent's own children after this many setbacks, and one more for each column.
// It waits for several such allowances before it sweeps the paste, which has more ways that tie.
const allowed_setbacks = 1000
const paste_allowances = 4

type FrameId = Size

// An item's position among those that were kept.
type ItemId = Size

// The parent that the paste goes into.
const parent_frame: FrameId = 0

// A frame is a node whose children are being chosen: the parent, or a wrapper of one kind that
// opens at one column. All the items that could open that wrapper there share its frame.
type Frame {
  kind: Rank,
  column: Size,
  // The cost of the cheapest way to open it, which its items' costs include.
  opening_cost: Cost,
  start: StateId,
  exits: List<Exit> = [],
  closings: List<Closing> = [],
}

// Where to carry on when a wrapper closes, in an item that opened it.
type Exit {
  frame: FrameId,
  state: StateId,
  opener: ItemId,
  // The cost just after opening the wrapper from there.
  cost: Cost,
}

// An item that completes a wrapper's children.
type Closing { column: Size, cost: Cost, item: ItemId }

// An item's latest step within its frame, which leads back to the item before.
type Link =
  | start
  | given(ItemId, Rank)
  | filler(ItemId, Rank)
  // The second item is the last one inside the wrapper.
  | wrapper(ItemId, Rank, ItemId)

type Place { column: Size, frame: FrameId, state: StateId }

// A way to reach a place. Its cost is of everything so far, outside the frame as well as in it.
type Item { place: Place, cost: Cost, link: Link }

type Task = extend(Item) | open(Rank, Exit)

// Any plan will do for a probe, and so will any that costs no more than the floor. A task that
// could lead to one is rushed: it comes before the rest, and among such tasks the furthest comes
// first.
type Queued { priority: Cost, is_rushed: Bool, column: Size, turn: Turn, task: Task }

// Of the tasks that tie, the one with the lowest of these comes first.
type Turn = (Int, Int)

// What came of a task: an item that completes a plan, another in the parent's frame, or neither.
type Outcome = finished(ItemId) | in_parent(ItemId) | elsewhere | out_of_tasks

type Search<K: Key + Copy + Owned> {
  schema: read Schema<K>,
  request: read Request,
  automaton: Automaton<K>,
  estimates: Estimates,
  frames: List<Frame>,
  // The frame of each kind that opens at each column.
  opened: Map<(Size, Rank), FrameId> = Map(),
  kept: List<Item> = [],
  queue: Heap<Queued> = Heap(),
  serial: Int = 0,
  lowest_offers: Map<Place, Cost> = Map(),
  // The items that were kept, by their column, frame and family, and outside a sweep by their state
  // in the outline.
  rivals: Map<(Size, FrameId, Size, Size?), List<ItemId>> = Map(),
  // How many items have beaten one that was kept before them.
  setbacks: Int = 0,
}

// Returns a plan, if there is one. It's the cheapest, unless the request is a probe or its floor is
// too high.
// allow(may-not-terminate): a second pass is never given up.
internal fn find_plan<K: Key + Copy + Owned>(
  schema: Schema<K>,
  request: Request,
  edit budget: Budget,
) -> Plan<K>? fails OverBudget {
  proved require request.suits(schema) and not request.is_shared()
  claim succeeds or budget.is_limited()
  claim if succeeds and result is some(plan) {
    plan.is_spelled_out() and request.is_met_by(schema, plan.parts)
  }

  claim every other: List<Part<K>> {
    if succeeds and request.is_met_by(schema, other) {
      result is some(plan)
        and (request.is_probe
          or wrapper_end_count(plan.parts)
            <= max(wrapper_end_count(other), request.floor.wrapper_ends))
    }
  }

  estimates = Estimates.of(schema, request, edit budget)
  var search = Search<K>.new(schema, request, estimates, edit budget)
  search.start_frame(parent_frame)
  trial = Trial.of(schema, request, search.estimates) else return search.run(edit budget)
  outcome = trial.run(
    schema,
    search,
    edit budget,
    search: (first, work) => first.run(edit work),
    guide_for: (pass, work) => Estimates.of(schema, Request { ..request, pass }, edit work),
  )

  match take outcome {
    :finished(plan) => plan
    :start_again(pass, _) => {
      // This makes its estimates afresh. Keeping the guide would change which calls are too costly.
      again = Request { ..request, pass }
      proof request.has_same_plans(schema, again)
      find_plan(schema, again, edit budget)
    }
  }
}

fn Search.new(
  schema: read Schema<K>,
  request: read Request,
  take estimates: Estimates,
  edit budget: Budget,
) -> Search<K> {
  proved require request.suits(schema) and estimates.are_for(schema, request)
  claim result.is_ready()
    and identical(result.schema, schema)
    and identical(result.request, request)
  claim result.frames.size == 1 and result.frames[0].closings.size == 0 and result.kept.size == 0

  var automaton = Automaton<K>.new(schema)
  start = automaton.start_of(request.parent, edit budget)
  parent = Frame { kind: request.parent, column: 0, opening_cost: no_cost, start }
  Search<K> { schema, request, automaton, estimates, frames: [parent] }
}

fn Search.run(edit self, edit budget: Budget) -> Plan<K>? fails OverBudget {
  proved require @is_ready() and @has_done_all()
  claim @is_same_search(old self)
  claim if fails {
    budget.is_limited()
  } else if result is some(plan) {
    plan.is_spelled_out()
      and @request.is_met_by(@schema, plan.parts)
      and @none_costs_less(wrapper_end_count(plan.parts))
  } else {
    @has_no_plan()
  }

  var paid_for = 0
  loop {
    budget.spend(task_steps * (@serial - paid_for))
    paid_for = @serial
    match @step(edit budget) {
      :out_of_tasks => return none
      :finished(id) => return Plan { steps: @steps_to(id), parts: proof_only(@parts_to(id)) }
      :in_parent(_) | :elsewhere => {}
    }
  }
}

// Does the next task.
fn Search.step(edit self, edit budget: Budget) -> Outcome {
  proved require @is_ready() and @has_done_all()
  claim @is_same_search(old self)
  claim match result {
    :out_of_tasks => @has_no_plan() and @is_ready() and @has_done_all()
    :finished(id) => @is_sound()
      and not @request.is_shared()
      and id < @kept.size
      and @request.is_met_by(@schema, @parts_to(id))
      and @none_costs_less(wrapper_end_count(@parts_to(id)))
    :in_parent(_) | :elsewhere => @is_ready() and @has_done_all()
  }

  Queued { priority, column, task, .. } = @next_task() else return :out_of_tasks
  match task {
    :open(kind, exit) => {
      frame = @join_frame(column, kind, exit, edit budget)
      proof @keeps_answers(old self)
      budget.count(exit_steps * @frames[frame].closings.size)
      @enter(frame, exit)
      proof @stays_done(old self)
      :elsewhere
    }
    :extend(item) => {
      kept = @keep(item, edit budget)
      proof @keeps_answers(old self)
      proof @stays_done(old self)
      id = kept else return :elsewhere
      if @automaton.may_end(item.place.state) {
        if item.place.frame != parent_frame {
          budget.count(exit_steps * @frames[item.place.frame].exits.size)
          @close(item.place.frame, Closing { column: item.place.column, cost: item.cost, item: id })
        } else if item.place.column == @request.kinds.size and not @request.is_shared() {
          proof @parts_are_allowed(id, [])
          prove @request.is_probe or wrapper_end_count(@parts_to(id)) <= priority.wrapper_ends
          return :finished(id)
        }
      }

      prove @has_ended(id)
      spec ended = self
      @extend(id, edit budget)
      proof @stays_done(old self)
      proof @stays_done(ended)
      if item.place.frame == parent_frame { :in_parent(id) } else { :elsewhere }
    }
  }
}

fn Search.next_task(edit self) -> Queued? {
  proved require @is_sound() and @has_done_all()
  claim @is_sound() and @has_same_chart(old self) and identical(@lowest_offers, old @lowest_offers)
  claim if result is some(next) {
    @is_sound_task(next.column, next.task)
      and @has_right_priority(next)
      and @none_costs_less(next.priority.wrapper_ends)
      and every queued in old @queue.items() { queued == next or @queue.items().has(queued) }
  } else {
    @has_no_plan()
  }

  proof @some_task_is_promising()
  next = @queue.pop(comes_first)
  proof @stays_sound(old self)
  next
}

fn comes_first(a: Queued, b: Queued) -> Bool {
  (b.lead(), a.priority, a.turn) < (a.lead(), b.priority, b.turn)
}

fn Search.has_used_setbacks(self, allowances: Int = 1) -> Bool {
  @setbacks > allowances * (allowed_setbacks + @request.kinds.size)
}

fn Search.sweeps(self, column: Size) -> Bool {
  is_at_paste = @request.paste_start <= column <= @request.paste_end
  @has_used_setbacks(if is_at_paste { paste_allowances } else { 1 })
}

// Outside a sweep, a tie goes to the task that has got furthest, and then to the newest. That puts
// a filler after a pasted node, where it could as well go before it. A sweep comes after the tasks
// that were already waiting, so that it only has to be made once, and before any new ones.
fn Search.turn_for(self, column: Size, task: Task) -> Turn {
  if not @sweeps(column) {
    delay = if @has_used_setbacks() { 2 * @request.kinds.size + 1 } else { 0 }
    return (delay - column, -@serial)
  }

  state = match task {
    :extend(item) => item.place.state
    :open(_, exit) => exit.state
  }

  (column, -@automaton.room(state))
}

// A higher lead comes first, whatever the priority.
fn Queued.lead(self) -> Int {
  if @is_rushed { @column } else { -1 }
}

// Nesting can look cheap to the estimates, which needn't close all that they open. So a task that's
// already more nested than the floor allows would lead a rush astray.
fn Search.may_meet_floor(self, bound: Cost, task: Task) -> Bool {
  so_far = match task {
    :extend(item) => item.cost
    :open(_, exit) => exit.cost
  }

  bound <= @request.floor and so_far.nested_ends() <= @request.floor.nested_ends()
}

fn Search.enqueue(edit self, bound: Cost, column: Size, task: Task) {
  proved require @is_sound()
    and @is_sound_task(column, task)
    and @bound_for(column, task) == bound.wrapper_ends
  claim @is_sound() and @only_queues(old self) and identical(@lowest_offers, old @lowest_offers)
  claim any queued in @queue.items() { queued.column == column and queued.task == task }

  is_rushed = (@request.is_probe or @may_meet_floor(bound, task)) and not @sweeps(column)
  @serial += 1
  queued = Queued { priority: bound, is_rushed, column, turn: @turn_for(column, task), task }
  @queue.push(queued, comes_first)
  proof @stays_sound(old self)
  proof @keeps_answers(old self)
}

// Returns none for the parent's frame.
fn Search.wrapper_of(self, frame: Int) -> Rank? {
  if parent_frame < frame < @frames.size { @frames[frame].kind } else { none }
}

fn Search.offer(edit self, item: Item) {
  proved require @is_ready() and @is_sound_item(item, @kept.size)
  claim @is_ready() and @only_queues(old self)
  claim @is_offered(item.place.column, item.place.frame, item.place.state, item.cost.wrapper_ends)

  Place { column, frame, state } = item.place
  estimate = @estimates.at(column, @wrapper_of(frame), @automaton.outlined(state)) else return
  if @lowest_offers.get(item.place) is some(lowest) and lowest <= item.cost { return }
  @enqueue(item.cost.plus(estimate), column, :extend(item))
  spec queued = self
  prove @is_offered(column, frame, state, item.cost.wrapper_ends)
  @lowest_offers[item.place] = item.cost
  proof @stays_sound(queued)
  proof @keeps_answers(queued)
}

// Any cost is good enough for a probe.
fn Search.is_as_good(self, cost: Cost, other: Cost) -> Bool { @request.is_probe or cost <= other }

// Keeps an item, unless one that cost no more can do all that it can. That also stops the search
// from filling in more repeats than a rule requires.
fn Search.keep(edit self, item: Item, edit budget: Budget) -> ItemId? {
  proved require @is_sound() and @is_sound_item(item, @kept.size)
  claim @is_sound() and @grows_from(old self)
  claim identical(@kept, if result is none { old @kept } else { old @kept + [item] })
  claim if result is some(id) { id == (old @kept).size }
  claim identical(@frames, old @frames) and @has_same_tasks(old self)
  claim @has_kept(item.place.column, item.place.frame, item.place.state, item.cost.wrapper_ends)

  Place { column, frame, state } = item.place
  outlined = if @sweeps(column) { none } else { some(@automaton.outlined(state)) }
  key = (column, frame, @automaton.family(state), outlined)
  at = @rivals.position_or_insert(key, [])
  budget.count(rival_steps * @rivals.value_at(at).size * @automaton.part_count(state))
  if @rivals.value_at(at).any(rival => @beats(@kept[rival], item)) { return none }
  if @rivals.value_at(at).any(rival => @beats(item, @kept[rival])) { @setbacks += 1 }
  @rivals.value_at(at).push(@kept.size)
  @kept.push(item)
  proof @stays_sound(old self)
  @kept.size - 1
}

fn Search.beats(self, rival: Item, item: Item) -> Bool {
  @automaton.covers(rival.place.state, item.place.state) and @is_as_good(rival.cost, item.cost)
}

fn Search.extend(edit self, id: ItemId, edit budget: Budget) {
  proved require @is_ready() and id < @kept.size
  claim @is_ready() and @advances_from(old self) and @is_extended(id)
  claim identical(@kept, old @kept) and identical(@frames, old @frames)

  moves = @automaton.moves(@kept[id].place.state, edit budget)
  budget.count(move_steps * moves.size)
  proof @stays_sound(old self)
  proof @keeps_answers(old self)
  for at, move in moves.value {
    invariant every done in moves.value[..at] { @has_tried(id, done) }

    @try_move(id, move)
  }
}

// Tries each way to add a child of one kind: the next given node, a filler or a wrapper.
fn Search.try_move(edit self, id: ItemId, move: Move) {
  proved require @is_ready() and id < @kept.size
  proved require @automaton.has_move(@kept[id].place.state, move.kind, move.target)
  claim @is_ready() and @only_queues(old self) and @has_tried(id, move)

  Item { place: Place { column, frame, .. }, cost, .. } = @kept[id]
  Move { kind, target } = move
  if @request.next_kind(column, frame == parent_frame) == kind {
    place = Place { column: column + 1, frame, state: target }
    @offer(Item { place, cost, link: :given(id, kind) })
  }

  if @request.filler_cost(column, kind) is some(filler) {
    place = Place { column, frame, state: target }
    @offer(Item { place, cost: cost.plus(filler), link: :filler(id, kind) })
  }

  if @request.may_open(column) and @schema.can_wrap(kind) {
    estimate = @estimates.at(column, kind, 0) else return
    opening_cost = cost.plus(@request.opening_cost(@wrapper_of(frame), kind))
    exit = Exit { frame, state: target, opener: id, cost: opening_cost }
    @enqueue(opening_cost.plus(estimate), column, :open(kind, exit))
    prove @is_opened(
      column,
      kind,
      frame,
      target,
      cost.wrapper_ends + @request.ends_at_opening(kind),
    )
  }
}

fn Search.start_frame(edit self, frame: FrameId) {
  proved require @is_ready() and frame < @frames.size
  claim @is_ready() and @only_queues(old self) and @has_started(frame)

  Frame { column, opening_cost, start, .. } = @frames[frame]
  @offer(Item { place: Place { column, frame, state: start }, cost: opening_cost, link: :start })
}

// Starts a wrapper's frame if that's new, and leaves by this exit from each closing that it has.
fn Search.enter(edit self, frame: FrameId, exit: Exit) {
  proved require @is_ready() and frame < @frames.size and @frames[frame].exits.has(exit)
  claim @is_ready() and @only_queues(old self) and @has_started(frame)
  claim every closing in @frames[frame].closings { @has_left(frame, closing, exit) }

  @start_frame(frame)
  for index in 0..@frames[frame].closings.size {
    @leave(frame, @frames[frame].closings[index], exit)
  }
}

// Adds an exit to its wrapper's frame, which may be a new one. The cheapest opening normally comes
// first. If a rough estimate has held it back, it can't share a frame that would overcharge it.
fn Search.join_frame(
  edit self,
  column: Size,
  kind: Rank,
  exit: Exit,
  edit budget: Budget,
) -> FrameId {
  proved require @is_sound() and @is_sound_exit(column, kind, exit)
  claim @is_sound()
    and @grows_from(old self)
    and @has_same_tasks(old self)
    and identical(@kept, old @kept)
  claim result < @frames.size and @frames[result].exits.has(exit)
  claim @has_joined(result, column, kind, exit.frame, exit.state, exit.cost.wrapper_ends)
  claim every id, frame in @frames {
    if id < (old @frames).size {
      identical(frame.closings, (old @frames)[id].closings)
        and identical(frame.exits, (old @frames)[id].exits + if id == result { [exit] } else { [] })
    } else {
      id == result and frame.closings.size == 0
    }
  }

  var frame = @frames.size
  if @opened.get((column, kind)) is some(known)
      and @is_as_good(@frames[known].opening_cost, exit.cost) {
    frame = known
  } else {
    start = @automaton.start_of(kind, edit budget)
    @frames.push(Frame { kind, column, opening_cost: exit.cost, start })
    @opened[(column, kind)] = frame
  }

  @frames[frame].exits.push(exit)
  proof @stays_sound(old self)
  frame
}

fn Search.close(edit self, frame: FrameId, closing: Closing) {
  proved require @is_ready() and @has_done_frames()
  proved require parent_frame < frame < @frames.size and @is_ending(frame, closing)
  claim @is_ready() and @has_done_frames() and @advances_from(old self)
  claim identical(@kept, old @kept) and @has_ended(closing.item)

  // A wrapper that holds no pasted node would be a filler.
  if closing.column == @frames[frame].column { return }
  @frames[frame].closings.push(closing)
  proof @stays_sound(old self)
  proof @keeps_answers(old self)
  spec closed = self
  for index in 0..@frames[frame].exits.size {
    invariant @is_ready() and @only_queues(closed)
    invariant every done in 0..index { @has_left(frame, closing, @frames[frame].exits[done]) }

    @leave(frame, closing, @frames[frame].exits[index])
  }
}

// Carries on outside a wrapper that's complete.
fn Search.leave(edit self, frame: FrameId, closing: Closing, exit: Exit) {
  proved require @is_ready() and frame < @frames.size
  proved require @frames[frame].closings.has(closing) and @frames[frame].exits.has(exit)
  claim @is_ready() and @only_queues(old self) and @has_left(frame, closing, exit)

  Frame { kind, opening_cost, .. } = @frames[frame]
  proof @automaton.move_is_right(@kept[exit.opener].place.state, kind, exit.state)
  inside = closing.cost.minus(opening_cost)
  @offer(Item {
    place: Place { column: closing.column, frame: exit.frame, state: exit.state },
    cost: exit.cost.plus(inside).plus(@request.closing_cost(@wrapper_of(exit.frame), kind)),
    link: :wrapper(exit.opener, kind, closing.item),
  })
}

// Follows the links back from a finished item.
fn Search.steps_to(self, last: ItemId) -> List<Step<K>> {
  proved require @is_sound() and last < @kept.size
  claim identical(result, steps_for(@parts_to(last)))

  kinds = @schema.ranked_kinds()
  var steps = List<Step<K>>(), at = last
  var enclosing = List<(K, ItemId)>()
  loop {
    invariant at < @kept.size and every outer in enclosing { outer.1 < @kept.size }
    invariant identical(
      steps_for(@parts_to(last)),
      enclosing.flat_map(outer => steps_for(@parts_to(outer.1)) + [Step<K>.open(outer.0)])
        + steps_for(@parts_to(at))
        + steps.reversed(),
    )

    proof @last_steps(at)
    match @kept[at].link {
      :start => {
        (kind, earlier) = enclosing.pop() else return steps.reversed()
        steps.push(:open(kind))
        at = earlier
      }
      :given(earlier, _) => {
        steps.push(:take_given)
        at = earlier
      }
      :filler(earlier, kind) => {
        steps.push(:fill(kinds[kind]))
        at = earlier
      }
      :wrapper(earlier, kind, inside) => {
        steps.push(:close)
        enclosing.push((kinds[kind], earlier))
        at = inside
      }
    }
  }
}
