// Compares the package with the model, on random schemas, parents and pastes.

import allowed { Insertion, Mismatch, Schema, WorkLimit }
import random { Rng }
import ./support/answers { Answer, answer_of, check_obstacle, check_rising_limits }
import ./support/model { Bill, Tree, World, kinds_of, unwrapped, valid_children }

const kind_count = 6

type Case {
  world: World,
  schema: Schema<Int>,
  samples: List<Tree>,
  parent: Tree,
  index: Int,
  pasted: List<Tree>,
}

// Calls `visit` on cases in which the given nodes are numbered from 1, in the order that they
// should end up in. Most of the parents are valid.
fn each_case<E>(seed: Int, world_count: Int, longest_paste: Int, visit: fn(Case) fails E) {
  var rng = random.new(seed)
  for _ in 0..world_count {
    world = model.random_world(edit rng, kind_count)
    samples = world.samples(edit rng) else {
      expect world.to_schema() fails :impossible(_)
      continue
    }

    schema = world.to_schema()
    for kind in 0..kind_count {
      var children = valid_children(edit rng, world, samples, kind)
      if rng.chance(0.3) { children.retain(_ => rng.chance(0.5)) }
      if rng.chance(0.1) { children.push(samples[rng.below(kind_count)]) }
      children.truncate(5)

      index = rng.between(0, children.size)
      var pasted = unwrapped(edit rng, world, samples, kind, depth: 3)
      if rng.chance(0.5) {
        pasted.insert(rng.between(0, pasted.size), samples[rng.below(kind_count)])
      }

      pasted.truncate(longest_paste)

      for at in 0..children.size {
        children[at].content = at + 1 + if at < index { 0 } else { pasted.size }
      }

      for at in 0..pasted.size { pasted[at].content = index + at + 1 }
      visit(Case {
        world,
        schema,
        samples,
        parent: Tree { kind, content: 0, children },
        index,
        pasted,
      })
    }
  }
}

fn Case.given(self, pasted: [Tree]) -> List<Tree> {
  @parent.children[..@index] + pasted + @parent.children[@index..]
}

fn Case.lowest_price(self, pasted: [Tree]) -> model.Price {
  @world.lowest_price(@parent.kind, kinds_of(@given(pasted)), @index, @index + pasted.size)
}

// Counts the parent's own children between the paste and the gap after this many given nodes.
fn Case.children_between(self, gap: Int) -> Int {
  if gap < @index { @index - gap } else { max(gap - @index - @pasted.size, 0) }
}

// What was added to a parent's children, judged from the tree alone: invented nodes have no
// content.
type Additions {
  given: List<Tree> = [],
  bill: Bill = Bill {},
  pasted: List<List<Int>> = [],
  wrappers: List<List<Int>> = [],
  // This leaves out those inside other fillers.
  fillers: List<List<Int>> = [],
}

fn holds_given(node: Tree) -> Bool { node.content is not none or node.children.any(holds_given) }

fn Additions.read(edit self, case: Case, parent: Tree, parent_path: [Int]) {
  is_wrapped = not parent_path.is_empty()
  for index, node in parent.children {
    path = parent_path + [index]
    if node.content is some(number) {
      is_pasted = case.index < number <= case.index + case.pasted.size
      expect is_pasted or not is_wrapped
      if is_pasted { @pasted.push(path) }
      @given.push(node)
      continue
    }

    expect not case.world.needs_content[node.kind]
    if holds_given(node) {
      @wrappers.push(path)
      @bill.wrappers += 1
      @bill.ranks += 2 * node.kind
      if is_wrapped { @bill.nested += 1 }
    } else {
      if holds_given(parent) { @fillers.push(path) }
      @bill.fillers += 1
      @bill.ranks += node.kind
      if not is_wrapped { @bill.distance += case.children_between(@given.size) }
    }

    @read(case, node, path)
  }
}

// Returns the number of wrappers, or none if the paste is refused.
fn check_insertion(case: Case) -> Int? {
  lowest = case.lowest_price(case.pasted)
  insertion = case.schema.insert(case.parent, [case.index], case.pasted) catch _ {
    expect lowest is none
    return none
  }

  var added = Additions {}
  added.read(case, insertion.tree, [])
  expect case.world.is_valid(insertion.tree)
  expect added.given == case.given(case.pasted)
  expect lowest == added.bill

  expect insertion.pasted.filter_map(path => copy insertion.tree.at(path)) == case.pasted
  expect insertion.pasted == added.pasted
  expect insertion.wrappers == added.wrappers
  expect insertion.fillers == added.fillers
  added.bill.wrappers
}

test "a paste is accepted exactly when it can fit, with the fewest additions and the best of any tie" {
  set_time_limit(120s)
  var refused = 0, wrapped = 0
  each_case(seed: 1, world_count: 6000, longest_paste: 8, case => {
    wrappers = check_insertion(case)
    if wrappers is none { refused += 1 }
    if wrappers is some(count) and count >= 2 { wrapped += 1 }
  })

  expect refused > 1000 and wrapped > 1000
}

// `stet test --for` gives this new seeds.
test "so is a paste in any other world" (seed: Int) {
  each_case(seed, world_count: 2, longest_paste: 8, case => { _ = check_insertion(case) })
}

fn Case.answer(self, work_limit: WorkLimit?) -> Answer<Insertion<Int, Int>> {
  answer_of(() => @schema.insert(@parent, [@index], @pasted, work_limit))
}

test "raising the limit only ever turns too costly into the answer that no limit gives" {
  var stopped = 0
  each_case(seed: 6, world_count: 300, longest_paste: 8, case => {
    shape = case.world.shapes[case.parent.kind]
    fits_as_is = model.follows(shape, kinds_of(case.given(case.pasted)))
    too_low = check_rising_limits([case.index], fits_as_is, limit => case.answer(limit))
    if too_low > 10_000 { stopped += 1 }
  })

  expect stopped > 300
}

// Whether some paste that starts with these nodes would fit. The model answers that by treating
// every kind as a filler at the end of the paste.
fn Case.could_start(self, start: [Tree]) -> model.Price {
  end = @index + start.size
  @world.lowest_price(@parent.kind, kinds_of(@given(start)), @index, end, open_end: true)
}

test "a refusal names the first node that can't fit, and what could have" {
  var obstacles = 0
  each_case(seed: 3, world_count: 1000, longest_paste: 5, case => {
    _ = case.schema.insert(case.parent, [case.index], case.pasted) catch refusal {
      if refusal is :no_fit(obstacle) {
        check_obstacle(
          obstacle,
          [case.index],
          case.pasted,
          case.samples,
          start => case.could_start(start)?.wrappers,
        )
        obstacles += 1
      } else {
        expect refusal is :invalid_tree(_) and case.could_start([]) is none
      }
    }
  })

  expect obstacles > 500
}

test "the check and the listed kinds agree with the model" {
  each_case(seed: 2, world_count: 1000, longest_paste: 2, case => {
    var tree = case.parent
    tree.children = case.given(case.pasted)
    expect (case.schema.check(tree) succeeds) == case.world.is_valid(tree)

    shape = case.world.shapes[tree.kind]
    fitting = case.samples.filter(node => model.follows(shape, kinds_of(case.given([node]))))
    expect case.schema.allowed_at(case.parent, [case.index]) == kinds_of(fitting)

    insertable = case.samples.filter(node => case.lowest_price([node]) is not none)
    expect case.schema.insertable_at(case.parent, [case.index]) == kinds_of(insertable)
  })
}

test "a filler is the smallest valid node, made of the kinds that are defined earliest" {
  var made = 0
  each_case(seed: 4, world_count: 500, longest_paste: 0, case => {
    kind = case.parent.kind
    lowest = if case.world.needs_content[kind] {
      none
    } else {
      case.world.lowest_price(kind, [], 0, 0)
    }

    filler = case.schema.filler<Int>(kind) else {
      expect lowest is none
      return
    }

    var added = Additions {}
    added.read(case, filler, [0])
    expect case.world.is_valid(filler) and lowest == added.bill
    if added.bill.fillers >= 2 { made += 1 }
  })

  expect made > 100
}

// Returns the mismatch that's due, looking at a node's children before anything inside them.
fn first_mismatch(world: World, node: Tree, path: [Int]) -> Mismatch<Int>? {
  shape = world.shapes[node.kind]
  kinds = kinds_of(node.children)
  if not model.follows(shape, kinds) {
    var index = 0
    while index < kinds.size and model.could_follow(shape, kinds[..index + 1]) { index += 1 }
    expected = List
      .filled_by(kind_count, kind => kind)
      .filter(kind => model.could_follow(shape, kinds[..index] + [kind]))
    return Mismatch { path: path + [index], found: kinds.get(index), expected }
  }

  for index, child in node.children {
    if first_mismatch(world, child, path + [index]) is some(mismatch) { return mismatch }
  }

  none
}

// Adds or removes a child, at any depth.
fn damage(edit rng: Rng, edit node: Tree, samples: [Tree]) {
  size = node.children.size
  if size > 0 and rng.chance(0.6) {
    damage(edit rng, edit node.children[rng.below(size)], samples)
  } else if size > 0 and rng.chance(0.5) {
    node.children.remove(rng.below(size))
  } else {
    node.children.insert(rng.between(0, size), samples[rng.below(kind_count)])
  }
}

test "a mismatch says where a tree first goes wrong, and what was expected" {
  var rng = random.new(5), deep = 0
  each_case(seed: 5, world_count: 500, longest_paste: 0, case => {
    var tree = copy case.parent
    for _ in 0..2 { damage(edit rng, edit tree, case.samples) }
    if first_mismatch(case.world, tree, []) is some(due) {
      expect case.schema.check(tree) fails Mismatch {
        path: due.path,
        found: due.found,
        expected: due.expected,
      }

      if due.path.size > 1 { deep += 1 }
    } else {
      expect case.schema.check(tree) succeeds
    }
  })

  expect deep > 200
}
