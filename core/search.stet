// Finds the cheapest way to fit a paste among a parent's children.
//
// The search reads the given nodes from left to right: the children before the position, the pasted
// nodes, and the children after it. Each gap between them is a column. It keeps items, which are
// the ways to have reached the current column, and extends them cheapest first.

import ./automata { Automaton, Move, StateId }
import ./costs { Cost }
import ./rules { Rule }
import ./schemas { Rank, Schema }

pub data Request<K: Key + Copy + Owned> {
  rule: Rule<K>,
  // The given nodes' kinds, with none for a kind that isn't defined.
  kinds: List<Rank?>,
  paste_start: Size,
  paste_end: Size,
}

// A plan is a list of steps, which build the parent's new children from left to right.
pub type Step = take_given | fill(Rank)

// An item's latest step, with the position in `Search.links` of the one before.
type Link = start | given(Size) | filler(Size, Rank)

type Item { state: StateId, cost: Cost, link: Link }

// An item that nothing cheaper made useless. `link` is its position in `Search.links`.
type Kept { state: StateId, cost: Cost, link: Size }

type Queued { item: Item, serial: Int }

type Search<K: Key + Copy + Owned> {
  request: read Request<K>,
  automaton: Automaton<K>,
  links: List<Link> = [],
  column: Size = 0,
  // These are about the current column.
  queue: Heap<Queued> = Heap(),
  serial: Int = 0,
  kept: List<Kept> = [],
  kept_by_family: Map<Size, List<Size>> = Map(),
  // The items that have read this column's node, and so start the next column.
  advanced: List<Item> = [],
}

// Returns the cheapest plan, if there is one.
pub fn find_plan<K: Key + Copy + Owned>(schema: Schema<K>, request: Request<K>) -> List<Step>? {
  var search = Search<K> { request, automaton: Automaton<K>.new(schema) }
  search.offer(Item { state: search.automaton.state_of(request.rule), cost: Cost {}, link: :start })
  search.settle()
  while search.column < request.kinds.size {
    if search.advanced.is_empty() { return none }
    search.next_column()
  }

  best = try search.kept.first_where(item => search.automaton.may_end(item.state))
  search.steps_to(best.link)
}

fn Search.next_column(edit self) {
  @column += 1
  @kept.clear()
  @kept_by_family.clear()
  while @advanced.pop() is some(item) { @offer(item) }
  @settle()
}

fn Search.offer(edit self, item: Item) {
  @serial += 1
  @queue.push(Queued { item, serial: @serial }, comes_first)
}

// A tie goes to the item that was offered last. That puts a filler after a pasted node, where it
// could as well go before it.
fn comes_first(a: Queued, b: Queued) -> Bool { (a.item.cost, b.serial) < (b.item.cost, a.serial) }

// Finds all of this column's items, cheapest first.
fn Search.settle(edit self) {
  while @queue.pop(comes_first) is some(Queued { item, .. }) {
    if @keep(item) is some(kept) { @extend(kept) }
  }
}

// Keeps an item, unless one that costs no more can do all that it can. That also stops the search
// from filling in more repeats than a rule requires.
fn Search.keep(edit self, item: Item) -> Kept? {
  edit rivals = @kept_by_family.get_or_insert(@automaton.family(item.state), [])
  if rivals.any(rival => @automaton.covers(@kept[rival].state, item.state)) { return none }

  kept = Kept { state: item.state, cost: item.cost, link: @links.size }
  rivals.push(@kept.size)
  @kept.push(kept)
  @links.push(item.link)
  kept
}

fn Search.extend(edit self, item: Kept) {
  next_kind = @request.kinds.get(@column) else none
  for move in @automaton.moves(item.state).value {
    if move.kind == next_kind {
      @advanced.push(Item { state: move.target, cost: item.cost, link: :given(item.link) })
    }

    if move.filler_cost is some(filler_cost) {
      cost = item.cost.plus(filler_cost).plus(Cost { distance: @distance_from_paste() })
      @offer(Item { state: move.target, cost, link: :filler(item.link, move.kind) })
    }
  }
}

fn Search.distance_from_paste(self) -> Size {
  max(0, max(@request.paste_start - @column, @column - @request.paste_end))
}

// Follows the links back from a finished item.
fn Search.steps_to(self, last: Size) -> List<Step> {
  var steps = List<Step>(), at = last
  loop {
    match @links[at] {
      :start => return steps.reversed()
      :given(earlier) => {
        steps.push(:take_given)
        at = earlier
      }
      :filler(earlier, kind) => {
        steps.push(:fill(kind))
        at = earlier
      }
    }
  }
}
