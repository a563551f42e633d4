// A slow, plain version of a paste at a caret. It tries every way to leave the nodes around the
// caret, and every way to share the paste among them.

import allowed { CaretInsertion, Removal, Split }
import ./model { Tree, World }

// The fields are in the order that README.md and NOTES.md compare them in.
pub data Score {
  wrappers: Int = 0,
  splits: Int = 0,
  fillers: Int = 0,
  nodes_left: Int = 0,
  in_second_halves: Int = 0,
  nested: Int = 0,
  in_own_kind: Int = 0,
  lateness: Int = 0,
}

pub Score is Ordered

// A node that can take pasted nodes, between children of these kinds. Its depth is its path's size.
pub data Slot { kind: Int, depth: Int, before: List<Int> = [], after: List<Int> = [] }

// The slots are in document order, and the caret ends up in the one at `top`.
pub data Way { slots: List<Slot>, top: Int, splits: Int }

// Returns the way that leaves no node, then the one that leaves one, and so on.
pub fn ways_at(world: World, tree: Tree, position: [Int]) -> List<Way> {
  var ways = List<Way>(), earlier = List<Slot>(), later = List<Slot>(), splits = 0
  var behind = List<Int>(), ahead = List<Int>()
  for depth in reverse 0..position.size {
    node = tree.at(position[..depth]) else panic("the position exists")
    kind = node.kind
    kinds = node.children.map(child => child.kind)
    index = position[depth]
    before = kinds[..index] + behind
    after = ahead + kinds[if ways.is_empty() { index } else { index + 1 }..]
    slots = earlier + [Slot { kind, depth, before, after }] + later
    ways.push(Way { slots, top: earlier.size, splits })

    behind = [kind]
    ahead = [kind]
    if after.is_empty() {
      ahead = []
    } else if before.is_empty() {
      behind = []
    } else if world.needs_content[kind] or world.never_split.has(kind) {
      break
    } else {
      splits += 1
    }

    if not behind.is_empty() { earlier.push(Slot { kind, depth, before }) }
    if not ahead.is_empty() { later.insert(0, Slot { kind, depth, after }) }
  }

  ways
}

// Returns the best score of any way. With an open end, nodes of any kinds may follow the paste.
pub fn best_score(world: World, ways: [Way], pasted: [Int], open_end: Bool = false) -> Score? {
  var prices = Map<(Slot, Bool, Int, Int), model.Price>(), scores = List<Score>()
  for nodes_left, way in ways {
    for cuts in all_cuts(way.slots.size, pasted.size) {
      var score = Score { splits: way.splits, nodes_left }, fits = true
      for number, slot in way.slots {
        (from, to) = (cuts[number], cuts[number + 1])
        price = prices.get_or_insert_by(
          (slot, number != way.top, from, to),
          () => world.lowest_price(
            slot.kind,
            slot.before + pasted[from..to] + slot.after,
            slot.before.size,
            slot.before.size + to - from,
            open_end and to == pasted.size,
            is_left: number != way.top,
          ),
        )

        bill = price else {
          fits = false
          break
        }

        score.wrappers += bill.wrappers
        score.fillers += bill.fillers
        score.nested += bill.nested
        score.in_own_kind += bill.in_own_kind
        score.lateness += number * (to - from)

        // The outermost node that's left is split if any is, and it holds all that are after it.
        if number > way.top and way.splits > 0 { score.in_second_halves += to - from }
      }

      if fits { scores.push(score) }
    }
  }

  scores.min()
}

// Whether a node that's left could take some stretch of the paste with more wrappers of its own
// kind or with fewer, and add as much either way.
pub fn has_stand_in(world: World, way: Way, pasted: [Int]) -> Bool {
  for number, slot in way.slots {
    for cuts in all_cuts(3, pasted.size) {
      stretch = pasted[cuts[1]..cuts[2]]
      counts = [1000, -1000].map(
        bias => world.lowest_price(
          slot.kind,
          slot.before + stretch + slot.after,
          slot.before.size,
          slot.before.size + stretch.size,
          is_left: number != way.top,
          own_kind_bias: bias,
        )?.in_own_kind
      )

      if counts[0] != counts[1] { return true }
    }
  }

  false
}

// Returns each way to cut 0..size into this many stretches, as a list of their ends that starts
// with 0.
fn all_cuts(count: Int, size: Int) -> List<List<Int>> {
  if count == 1 { return [[0, size]] }
  var all = List<List<Int>>()
  for last in 0..=size {
    for cuts in all_cuts(count - 1, last) { all.push(cuts + [size]) }
  }

  all
}

pub type Pasting = CaretInsertion<Int, Int>

// Returns what the marks make of the answer without them. The caret's parent has to have content of
// its own, by which it's found again.
pub fn with_marks(world: World, tree: Tree, position: [Int], plain: Pasting) -> Pasting {
  old_path = position[..position.size - 1]
  parent = tree.at(old_path) else panic("the position exists")
  if not world.gives_way.has(parent.kind) or not parent.children.is_empty() { return plain }
  if plain.pasted.is_empty() { return plain }

  // It isn't found if something went into it.
  plain_paths = all_paths(plain.tree)
  place = plain_paths.first_where(path => plain.tree.at(path) == parent) else return plain
  rest = without(plain.tree, parent)
  if not world.is_valid(rest) or rest.at(place[..place.size - 1])?.children.size == 0 {
    return plain
  }

  // The other nodes keep their order.
  var moved = Map<List<Int>, List<Int>>()
  new_paths = all_paths(rest)
  for at, path in plain_paths.filter(other => other != place) { moved[path] = new_paths[at] }
  Pasting {
    tree: rest,
    pasted: plain.pasted.map(path => moved[path]),
    wrappers: plain.wrappers.map(path => moved[path]),
    fillers: plain.fillers.map(path => moved[path]),
    splits: plain.splits.map(split => Split {
      first: moved[split.first],
      second: moved[split.second],
    }),
    removed: Removal { node: parent, old_path, position: place },
  }
}

// Returns each node's path, in document order.
fn all_paths(node: Tree) -> List<List<Int>> {
  var paths: List<List<Int>> = [[]]
  for index, child in node.children { paths += all_paths(child).map(path => [index] + path) }
  paths
}

fn without(node: Tree, unwanted: Tree) -> Tree {
  others = node.children.filter(child => child != unwanted)
  Tree { ..node, children: others.map(child => without(child, unwanted)) }
}
