// Finds the cheapest way to fit a paste among a parent's children.
//
// Pasted nodes can share wrappers, and wrappers can nest, so this is parsing with a cost for each
// invented node, and the search is a weighted Earley parser. It reads the given nodes from left to
// right: the children before the position, the pasted nodes, and the children after it. Each gap
// between them is a column. It keeps items, which are the ways to have reached the current column,
// and extends them cheapest first.

import ./automata { Automaton, Move, StateId }
import ./costs { Cost }
import ./rules { Rule }
import ./schemas { Rank, Schema }

pub data Request<K: Key + Copy + Owned> {
  rule: Rule<K>,
  // The given nodes' kinds, with none for a kind that isn't defined.
  kinds: List<Rank?>,
  paste_start: Size,
  paste_end: Size,
}

// A plan is a list of steps, which build the parent's new children from left to right.
pub type Step = take_given | fill(Rank) | open(Rank) | close

type FrameId = Size
type LinkId = Size

// The parent that the paste goes into.
const parent_frame: FrameId = 0

// A frame is a node whose children are being chosen: the parent, or a wrapper of one kind that
// opens at one column. All the items that could open that wrapper there share its frame.
type Frame {
  // This is none for the parent.
  kind: Rank?,
  column: Size,
  // The cost of the cheapest way to open it, which its items' costs include.
  opening_cost: Cost,
  exits: List<Exit> = [],
}

// A way to carry on when a wrapper closes, in the item that opened it.
type Exit {
  frame: FrameId,
  state: StateId,
  // How much more than `opening_cost` it took to open the wrapper from there.
  surcharge: Cost,
  link: LinkId,
}

// An item's latest step within its frame, which leads back to the one before.
type Link =
  | start
  | given(LinkId)
  | filler(LinkId, Rank)
  // The second link is the last step inside the wrapper.
  | wrapper(LinkId, Rank, LinkId)

// The cost is of everything so far, outside the frame as well as in it.
type Item { frame: FrameId, state: StateId, cost: Cost, link: Link }

// An item that nothing cheaper made useless.
type Kept { frame: FrameId, state: StateId, cost: Cost, link: LinkId }

type Queued { item: Item, serial: Int }

type Search<K: Key + Copy + Owned> {
  request: read Request<K>,
  may_wrap: Bool,
  automaton: Automaton<K>,
  frames: List<Frame>,
  links: List<Link> = [],
  column: Size = 0,
  // These are about the current column.
  queue: Heap<Queued> = Heap(),
  serial: Int = 0,
  kept: List<Kept> = [],
  rivals: Map<(FrameId, Size), List<Size>> = Map(),
  opened: Map<Rank, FrameId> = Map(),
  // The items that have read this column's node, and so start the next column.
  advanced: List<Item> = [],
}

// Returns the cheapest plan, if there is one.
pub fn find_plan<K: Key + Copy + Owned>(schema: Schema<K>, request: Request<K>) -> List<Step>? {
  // Most pastes need no wrapper, and it's much quicker to search without them.
  Search<K>.new(schema, request, may_wrap: false).finish()
    else Search<K>.new(schema, request, may_wrap: true).finish()
}

// Returns a search that has found the first column's items.
fn Search.new(schema: read Schema<K>, request: read Request<K>, may_wrap: Bool) -> Search<K> {
  parent = Frame { kind: none, column: 0, opening_cost: Cost {} }
  var search = Search<K> {
    request,
    may_wrap,
    automaton: Automaton<K>.new(schema),
    frames: [parent],
  }

  state = search.automaton.state_of(request.rule)
  search.offer(Item { frame: parent_frame, state, cost: Cost {}, link: :start })
  search.settle()
  search
}

fn Search.finish(take self) -> List<Step>? {
  var search = take self
  while search.column < search.request.kinds.size {
    if search.advanced.is_empty() { return none }
    search.next_column()
  }

  best = try search.kept.first_where(
    item => item.frame == parent_frame and search.automaton.may_end(item.state)
  )
  search.steps_to(best.link)
}

fn Search.next_column(edit self) {
  @column += 1
  @kept.clear()
  @rivals.clear()
  @opened.clear()
  while @advanced.pop() is some(item) { @offer(item) }
  @settle()
}

fn Search.offer(edit self, item: Item) {
  @serial += 1
  @queue.push(Queued { item, serial: @serial }, comes_first)
}

// A tie goes to the newest frame, and then to the item that was offered last. That puts a filler
// after a pasted node, where it could as well go before it.
fn comes_first(a: Queued, b: Queued) -> Bool {
  (a.item.cost, b.item.frame, b.serial) < (b.item.cost, a.item.frame, a.serial)
}

// Finds all of this column's items, cheapest first.
fn Search.settle(edit self) {
  while @queue.pop(comes_first) is some(Queued { item, .. }) {
    kept = @keep(item) else continue
    @extend(kept)
    @close(kept)
  }
}

// Keeps an item, unless one that costs no more can do all that it can. That also stops the search
// from filling in more repeats than a rule requires.
fn Search.keep(edit self, item: Item) -> Kept? {
  edit rivals = @rivals.get_or_insert((item.frame, @automaton.family(item.state)), [])
  if rivals.any(rival => @automaton.covers(@kept[rival].state, item.state)) { return none }

  kept = Kept { frame: item.frame, state: item.state, cost: item.cost, link: @links.size }
  rivals.push(@kept.size)
  @kept.push(kept)
  @links.push(item.link)
  kept
}

// Tries each way to add a child: the next given node, a filler or a wrapper.
fn Search.extend(edit self, item: Kept) {
  // A wrapper never takes in the parent's own children.
  is_pasted = @request.paste_start <= @column < @request.paste_end
  next_kind = if is_pasted or item.frame == parent_frame {
    @request.kinds.get(@column) else none
  } else {
    none
  }

  for move in @automaton.moves(item.state).value {
    if move.kind == next_kind {
      @advanced.push(Item {
        frame: item.frame,
        state: move.target,
        cost: item.cost,
        link: :given(item.link),
      })
    }

    if move.filler_cost is some(filler_cost) {
      cost = item.cost.plus(filler_cost).plus(Cost { distance: @distance_from_paste() })
      @offer(Item {
        frame: item.frame,
        state: move.target,
        cost,
        link: :filler(item.link, move.kind),
      })
    }

    if @may_wrap and is_pasted and move.can_wrap { @open(item, move) }
  }
}

fn Search.distance_from_paste(self) -> Size {
  max(0, max(@request.paste_start - @column, @column - @request.paste_end))
}

fn Search.open(edit self, item: Kept, move: Move) {
  nested = if item.frame == parent_frame { 0 } else { 1 }
  cost = item.cost.plus(Cost { wrappers: 1, nested, ranks: move.kind })
  if not @opened.has(move.kind) {
    frame = @frames.size
    @opened[move.kind] = frame
    @frames.push(Frame { kind: move.kind, column: @column, opening_cost: cost })
    @offer(Item { frame, state: @automaton.start_of(move.kind), cost, link: :start })
  }

  edit frame = @frames[@opened[move.kind]]
  surcharge = cost.minus(frame.opening_cost)
  frame.exits.push(Exit { frame: item.frame, state: move.target, surcharge, link: item.link })
}

// Closes the item's wrapper, if it's complete. One that holds no pasted node would be a filler.
fn Search.close(edit self, item: Kept) {
  kind = @frames[item.frame].kind else return
  if @frames[item.frame].column == @column or not @automaton.may_end(item.state) { return }
  for index in 0..@frames[item.frame].exits.size {
    exit = @frames[item.frame].exits[index]
    link: Link = :wrapper(exit.link, kind, item.link)
    @offer(Item {
      frame: exit.frame,
      state: exit.state,
      cost: item.cost.plus(exit.surcharge),
      link,
    })
  }
}

// Follows the links back from a finished item.
fn Search.steps_to(self, last: LinkId) -> List<Step> {
  var steps = List<Step>(), at = last
  var enclosing = List<(Rank, LinkId)>()
  loop {
    match @links[at] {
      :start => {
        (kind, earlier) = enclosing.pop() else return steps.reversed()
        steps.push(:open(kind))
        at = earlier
      }
      :given(earlier) => {
        steps.push(:take_given)
        at = earlier
      }
      :filler(earlier, kind) => {
        steps.push(:fill(kind))
        at = earlier
      }
      :wrapper(earlier, kind, inside) => {
        steps.push(:close)
        enclosing.push((kind, earlier))
        at = inside
      }
    }
  }
}
