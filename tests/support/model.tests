// A slow, plain version of the package, written from the spec. It shares no code with the real one.

import allowed { Definition, Node, Rule, Schema }
import random { Rng }

pub type Shape = one(Int) | sequence(List<Shape>) | choice(List<Shape>) | repeat(Shape, Int, Int?)

// Says the same thing with the package's own functions.
pub fn to_rule(shape: Shape) -> Rule<Int> {
  match shape {
    :one(kind) => Rule.one(kind)
    :sequence(parts) => Rule.sequence(parts.map(to_rule))
    :choice(options) => Rule.choice(options.map(to_rule))
    :repeat(body, least, most) => to_rule(body).repeat(least, most)
  }
}

pub fn random_shape(edit rng: Rng, kinds: [Int], depth: Int) -> Shape {
  form = if depth == 0 { 0 } else { rng.below(7) }
  match form {
    0 => :one(kinds[rng.below(kinds.size)])
    1 | 2 => :sequence(List.filled_by(rng.below(4), _ => random_shape(edit rng, kinds, depth - 1)))
    3 | 4 =>
      :choice(List.filled_by(1 + rng.below(3), _ => random_shape(edit rng, kinds, depth - 1)))
    else => {
      least = rng.below(3)

      // A high limit makes the search estimate without the rule's counts.
      spare = if rng.chance(0.2) { 1000 } else { rng.below(4) }
      most = if rng.chance(0.4) { none } else { some(least + spare) }
      :repeat(random_shape(edit rng, kinds, depth - 1), least, most)
    }
  }
}

pub fn follows(shape: Shape, kinds: [Int]) -> Bool {
  ends(shape, kinds, Set.of([0])).has(kinds.size)
}

// Whether more kinds could come after these, so that they'd follow the shape.
pub fn could_follow(shape: Shape, kinds: [Int]) -> Bool {
  ends(shape, kinds + [anything], Set.of([0])).has(kinds.size)
}

// This stands for any number of children, of any kinds.
const anything = -1

// Returns where a match of the shape can end, if it begins at one of `starts`.
fn ends(shape: Shape, kinds: [Int], starts: Set<Int>) -> Set<Int> {
  var found = Set<Int>()
  match shape {
    :one(kind) => for at in starts {
      if kinds.get(at) == kind { found.add(at + 1) }
      if kinds.get(at) == anything { found.add(at) }
    }
    :sequence(parts) => {
      found = starts
      for part in parts { found = ends(part, kinds, found) }
    }
    :choice(options) => for option in options { found.add_all(ends(option, kinds, starts)) }
    :repeat(body, least, most) => {
      var reached = starts
      enough = least + kinds.size
      for count in 0..=min(most else enough, enough) {
        if count >= least { found.add_all(reached) }
        reached = ends(body, kinds, reached)
      }
    }
  }

  found
}

// Returns every list of at most `longest` kinds.
pub fn all_lists(kind_count: Int, longest: Int) -> List<List<Int>> {
  var lists: List<List<Int>> = [[]]
  if longest == 0 { return lists }
  for rest in all_lists(kind_count, longest - 1) {
    for kind in 0..kind_count { lists.push(rest + [kind]) }
  }

  lists
}

// A schema whose kinds are the indexes of its first two lists.
pub data World {
  shapes: List<Shape>,
  needs_content: List<Bool>,
  never_split: List<Int> = [],
  gives_way: List<Int> = [],
}

pub type Tree = Node<Int, Int>

pub fn kinds_of(nodes: [Tree]) -> List<Int> { nodes.map(node => node.kind) }

pub fn random_world(edit rng: Rng, kind_count: Int) -> World {
  World {
    shapes: List.filled_by(kind_count, kind => random_layer(edit rng, kind, kind_count)),
    needs_content: List.filled_by(kind_count, _ => rng.chance(0.15)),
  }
}

// A kind mostly holds the next two, as in a real schema, so that a paste may need several wrappers.
// The last two are leaves.
fn random_layer(edit rng: Rng, kind: Int, kind_count: Int) -> Shape {
  if kind >= kind_count - 2 { return :sequence([]) }
  kinds = [kind + 1, kind + 1, kind + 2, rng.below(kind_count)]
  if rng.chance(0.4) { return random_shape(edit rng, kinds, 2) }
  :repeat(random_shape(edit rng, kinds, rng.below(3)), rng.below(2), none)
}

// The same, where kind 1 can directly hold its own kind, as a section can.
pub fn nesting_world(edit rng: Rng, kind_count: Int) -> World {
  var world = random_world(edit rng, kind_count)
  others = List.filled_by(kind_count - 2, at => at + 2)
  (first, last) = (random_shape(edit rng, others, 1), random_shape(edit rng, others, 1))
  held = if rng.chance(0.5) { Shape.one(1) } else { :choice([:one(1), last]) }
  inner = Shape.repeat(held, 0, if rng.chance(0.8) { none } else { some(2) })
  world.shapes[1] = :sequence(match rng.below(5) {
    0 => [inner, first]
    1 => [first, inner, last]
    else => [first, inner]
  })

  if rng.chance(0.5) { world.shapes[0] = :repeat(:one(1), 0, none) }
  world
}

pub fn World.to_schema(self) -> Schema<Int> {
  Schema<Int>.new(List.filled_by(@shapes.size, kind => Definition {
    kind,
    children: to_rule(@shapes[kind]),
    needs_content: @needs_content[kind],
    never_split: @never_split.has(kind),
    gives_way: @gives_way.has(kind),
  }))
}

pub fn World.is_valid(self, tree: Tree) -> Bool {
  follows(@shapes[tree.kind], tree.children.map(child => child.kind))
    and tree.children.all(child => @is_valid(child))
}

// Returns a valid node of each kind, with content in every node, or none if some kind has none.
pub fn World.samples(self, edit rng: Rng) -> List<Tree>? {
  var samples = Map<Int, Tree>()
  for _ in @shapes {
    for kind, shape in @shapes {
      if samples.has(kind) { continue }
      children = sample_children(edit rng, shape, samples, extra: 0) else continue
      samples[kind] = Tree { kind, content: 0, children }
    }
  }

  if samples.size < @shapes.size { return none }
  List.filled_by(@shapes.size, kind => samples[kind])
}

// Returns children that follow a shape, taking each repeat up to `extra` more times than it needs.
pub fn sample_children(
  edit rng: Rng,
  shape: Shape,
  samples: Map<Int, Tree>,
  extra: Int,
) -> List<Tree>? {
  var children = List<Tree>()
  match shape {
    :one(kind) => children.push(try samples.get(kind))
    :sequence(parts) => for part in parts {
      children += try sample_children(edit rng, part, samples, extra)
    }
    :choice(options) => {
      possible = options.filter_map(option => sample_children(edit rng, option, samples, extra))
      children = try rng.choice(possible)
    }
    :repeat(body, least, most) => {
      count = rng.between(least, min(least + extra, most else least + extra))
      for _ in 0..count {
        children += try sample_children(edit rng, body, samples, extra)
      }
    }
  }

  children
}

pub fn valid_children(edit rng: Rng, world: World, samples: [Tree], kind: Int) -> List<Tree> {
  by_kind = Map.of(samples, node => (node.kind, node))
  sample_children(edit rng, world.shapes[kind], by_kind, extra: 2)
    else panic("every kind has a sample")
}

// Returns valid children with some left out and some unwrapped, which often need wrappers to fit.
pub fn unwrapped(
  edit rng: Rng,
  world: World,
  samples: [Tree],
  kind: Int,
  depth: Int,
) -> List<Tree> {
  var nodes = List<Tree>()
  for child in valid_children(edit rng, world, samples, kind).first_items(4) {
    if depth > 0 and not child.children.is_empty() and rng.chance(0.7) {
      nodes += unwrapped(edit rng, world, samples, child.kind, depth - 1)
    } else if rng.chance(0.8) {
      nodes.push(child)
    }
  }

  nodes
}

// What a way of fitting adds. The fields are in the order that NOTES.md compares them in.
pub data Bill {
  wrappers: Int = 0,
  fillers: Int = 0,
  nested: Int = 0,
  distance: Int = 0,
  ranks: Int = 0,
  // The wrappers that are directly inside a parent of their own kind, if the paste left it. This
  // comes last, so it has no part in how that parent gets its share.
  in_own_kind: Int = 0,
}

pub Bill is Ordered

fn Bill.plus(self, more: Bill) -> Bill {
  Bill {
    wrappers: @wrappers + more.wrappers,
    fillers: @fillers + more.fillers,
    nested: @nested + more.nested,
    distance: @distance + more.distance,
    ranks: @ranks + more.ranks,
    in_own_kind: @in_own_kind + more.in_own_kind,
  }
}

// This is none if there's no way.
pub type Price = Bill?

// `table[kind][from][to]` is the price of one node of that kind that holds given nodes from..to.
type PriceTable = List<List<List<Price>>>

// Returns the lowest price of making the given kinds into a parent's children. It works out the
// price of every kind over every stretch of them, again and again until none gets lower. The bias
// is added to the distance for each wrapper that counts as `in_own_kind`.
pub fn World.lowest_price(
  self,
  parent: Int,
  given: [Int],
  paste_start: Int,
  paste_end: Int,
  open_end: Bool = false,
  is_left: Bool = false,
  own_kind_bias: Int = 0,
) -> Price {
  var table: PriceTable =
    List.filled(@shapes.size, List.filled(given.size + 1, no_prices(given.size)))
  for at, kind in given { table[kind][at][at + 1] = Bill {} }
  if open_end {
    for edit prices in table { prices[paste_end][paste_end] = Bill {} }
  }

  loop {
    earlier = copy table
    for kind, shape in @shapes {
      if @needs_content[kind] { continue }
      for start in 0..=given.size {
        for end, inside in prices_after(shape, free_at(start, given.size), table) {
          bill = inside else continue
          edit price = table[kind][start][end]
          if start == end {
            price = lower(price, bill.plus(Bill { fillers: 1, ranks: kind }))
          } else if paste_start <= start and end <= paste_end {
            price = lower(price, bill.plus(Bill { wrappers: 1, nested: 1, ranks: 2 * kind }))
          }
        }
      }
    }

    if table == earlier { break }
  }

  // Among the parent's own children, a wrapper isn't nested, and a filler may be far from the
  // paste.
  for kind, edit prices in table {
    for start in 0..=given.size {
      for end in start..=given.size {
        edit bill = prices[start][end] else continue
        if bill.wrappers > 0 { bill.nested -= 1 }
        if bill.wrappers > 0 and is_left and kind == parent {
          bill.in_own_kind = 1
          bill.distance = own_kind_bias
        }

        if end < paste_start and start == end { bill.distance = paste_start - end }
        if start > paste_end and start == end { bill.distance = start - paste_end }
      }
    }
  }

  prices_after(@shapes[parent], free_at(0, given.size), table)[given.size]
}

// Given the price of reaching each gap, returns the price of reaching each after one more shape.
fn prices_after(shape: Shape, prices: [Price], table: PriceTable) -> List<Price> {
  var best = no_prices(prices.size - 1)
  match shape {
    :one(kind) => for start, so_far in prices {
      before = so_far else continue
      for end, price in table[kind][start] {
        if price is some(more) { best[end] = lower(best[end], before.plus(more)) }
      }
    }
    :sequence(parts) => {
      best = prices
      for part in parts { best = prices_after(part, best, table) }
    }
    :choice(options) => for option in options {
      lower_each(edit best, prices_after(option, prices, table))
    }
    :repeat(body, least, most) => {
      var reached = copy prices
      for count in 0..=(most else least + prices.size) {
        earlier = copy best
        if count >= least { lower_each(edit best, reached) }
        if count > least and best == earlier { break }
        reached = prices_after(body, reached, table)
      }
    }
  }

  best
}

fn no_prices(size: Int) -> List<Price> { List<Price>.filled(size + 1, none) }

fn free_at(start: Int, size: Int) -> List<Price> {
  var prices = no_prices(size)
  prices[start] = Bill {}
  prices
}

fn lower(a: Price, b: Price) -> Price {
  if a is some(x) and b is some(y) { min(x, y) } else { a else b }
}

fn lower_each(edit best: List<Price>, others: [Price]) {
  for at, other in others { best[at] = lower(best[at], other) }
}
