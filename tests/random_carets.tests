// Compares pastes at a caret with the model, on random schemas, trees, carets and pastes.

import allowed { Schema, WorkLimit }
import random { Rng }
import ./support/answers { Answer, answer_of, check_obstacle, check_rising_limits }
import ./support/caret_model { Pasting, Score, Way }
import ./support/model { Tree, World, kinds_of, unwrapped, valid_children }

const kind_count = 6

type Case {
  world: World,
  schema: Schema<Int>,
  samples: List<Tree>,
  tree: Tree,
  position: List<Int>,
  pasted: List<Tree>,
  ways: List<Way>,
}

// Calls `visit` on cases in which every node has content of its own. Most of the trees are valid,
// and the rest are only wrong in the caret's parent.
fn each_case<E>(
  seed: Int,
  world_count: Int,
  longest_paste: Int,
  is_nesting: Bool = false,
  visit: fn(Case) fails E,
) {
  var rng = random.new(seed)
  for _ in 0..world_count {
    var world = if is_nesting {
      model.nesting_world(edit rng, kind_count)
    } else {
      model.random_world(edit rng, kind_count)
    }

    for kind in 0..kind_count {
      if rng.chance(0.15) { world.never_split.push(kind) }
    }

    samples = world.samples(edit rng) else continue
    schema = world.to_schema()
    for _ in 0..3 {
      var position = List<Int>(), pasted = List<Tree>(), count = 0
      var tree = grow(edit rng, world, samples, rng.below(2), edit position, edit pasted)
      if rng.chance(0.3) { pasted.push(samples[rng.below(kind_count)]) }
      rng.shuffle(edit pasted)
      pasted.truncate(longest_paste)
      number(edit tree, edit count)
      for edit node in pasted { number(edit node, edit count) }
      ways = caret_model.ways_at(world, tree, position)
      visit(Case { world, schema, samples, tree, position, pasted, ways })
    }
  }
}

// Returns a node with a caret somewhere inside it. Each node on the way there adds to the paste.
fn grow(
  edit rng: Rng,
  world: World,
  samples: [Tree],
  kind: Int,
  edit position: List<Int>,
  edit pasted: List<Tree>,
) -> Tree {
  var children = valid_children(edit rng, world, samples, kind)
  if children.size > 6 { children = samples[kind].children }
  pasted += unwrapped(edit rng, world, samples, kind, depth: rng.below(3)).first_items(2)
  if position.size < 3 and not children.is_empty() {
    index = rng.below(children.size)
    inner = children[index].kind
    if inner < kind_count - 2 or rng.chance(0.2) {
      position.push(index)
      children[index] = grow(edit rng, world, samples, inner, edit position, edit pasted)
      return Tree { kind, children }
    }
  }

  if rng.chance(0.15) { children.retain(_ => rng.chance(0.5)) }
  if rng.chance(0.1) { children.push(samples[rng.below(kind_count)]) }
  position.push(rng.between(0, children.size))
  Tree { kind, children }
}

fn number(edit node: Tree, edit count: Int) {
  count += 1
  node.content = count
  for edit child in node.children { number(edit child, edit count) }
}

fn Case.best_score(self, pasted: [Tree], open_end: Bool = false) -> Score? {
  caret_model.best_score(@world, @ways, kinds_of(pasted), open_end)
}

fn is_inside(path: [Int], outer: [Int]) -> Bool {
  outer.size < path.size and path[..outer.size] == outer
}

// Takes out what was pasted or added, and joins the halves again.
fn undone(result: Pasting) -> Tree { joined(stripped(result, result.tree, [])) }

fn stripped(result: Pasting, node: Tree, path: [Int]) -> Tree {
  var children = List<Tree>()
  for index, child in node.children {
    inner = path + [index]
    if not [result.pasted, result.wrappers, result.fillers].any(paths => paths.has(inner)) {
      children.push(stripped(result, child, inner))
    }
  }

  expect (node.content is none) == result.splits.any(split => split.second == path)
  Tree { ..node, children }
}

fn joined(node: Tree) -> Tree {
  var children = List<Tree>()
  for child in node.children {
    if child.content is not none {
      children.push(child)
    } else {
      expect children.last()?.kind == child.kind
      children[children.size - 1].children += child.children
    }
  }

  Tree { ..node, children: children.map(joined) }
}

fn node_at(result: Pasting, path: [Int]) -> Tree {
  result.tree.at(path) else panic("a path leads to a node")
}

// Returns how many nodes a filler has.
fn Case.check_filler(self, node: Tree) -> Int {
  expect node.content is none and not @world.needs_content[node.kind]
  1 + node.children.sum(child => @check_filler(child))
}

// Checks an answer's paths, and works out its score from them.
fn Case.score_of(self, result: Pasting) -> Score {
  added = result.pasted + result.wrappers + result.fillers
  expect result.pasted.map(path => node_at(result, path)) == @pasted
  expect [result.pasted, result.wrappers, result.fillers].all(paths => paths.is_sorted())
  for path in result.wrappers {
    wrapper = node_at(result, path)
    expect wrapper.content is none and not @world.needs_content[wrapper.kind]
    expect result.pasted.any(inner => is_inside(inner, path))
    for index in 0..wrapper.children.size { expect added.has(path + [index]) }
  }

  for at, split in result.splits {
    (first, second) = (node_at(result, split.first), node_at(result, split.second))
    expect first.content == @tree.at(@position[..split.first.size])?.content
    expect first.kind == second.kind and not split.first.is_empty()
    expect not @world.needs_content[first.kind] and not @world.never_split.has(first.kind)
    expect at == 0 or is_inside(split.first, result.splits[at - 1].first)
  }

  changed = added + result.splits.map(split => split.first)
  nodes_left = @position.size - (changed.map(path => path.size).min() else @position.size)
  var score = Score {
    wrappers: result.wrappers.size,
    splits: result.splits.size,
    fillers: result.fillers.sum(path => @check_filler(node_at(result, path))),
    nodes_left,
    nested: result.wrappers.count(path => result.wrappers.any(outer => is_inside(path, outer))),
  }

  for path in result.wrappers {
    holder = path[..path.size - 1]
    is_left = holder.size >= @position.size - nodes_left
      and not result.wrappers.any(outer => is_inside(path, outer))
    if is_left and node_at(result, holder).kind == node_at(result, path).kind {
      score.in_own_kind += 1
    }
  }

  for path in result.pasted {
    depth = (result.wrappers.first_where(outer => is_inside(path, outer)) else path).size - 1
    is_in_second = result.splits.any(split => is_inside(path, split.second))
    slots = @ways[nodes_left].slots
    number = if is_in_second {
      slots.find_last_where(slot => slot.depth == depth)
    } else {
      slots.find_where(slot => slot.depth == depth)
    }

    score.lateness += number else panic("a pasted node is in a slot")
    score.in_second_halves += Int(is_in_second)
  }

  score
}

// Returns the answer's score, or none if the paste is refused.
fn check_paste(case: Case) -> Score? {
  best = case.best_score(case.pasted)
  result = case.schema.paste_at_caret(case.tree, case.position, case.pasted) catch _ {
    expect best is none
    return none
  }

  expect case.world.is_valid(result.tree)
  expect undone(result) == case.tree
  score = case.score_of(result)
  due = best else panic("a paste was accepted that no way can take")

  // As NOTES.md says, the last two ties may be left if another kind of wrapper could stand in.
  if score != due {
    expect Score { ..score, in_own_kind: due.in_own_kind, lateness: due.lateness } == due
    expect caret_model.has_stand_in(case.world, case.ways[due.nodes_left], kinds_of(case.pasted))
  }

  if best?.nodes_left == 0 {
    plain = case.schema.insert(case.tree, case.position, case.pasted)
    expect (result.tree, result.pasted, result.wrappers, result.fillers)
      == (plain.tree, plain.pasted, plain.wrappers, plain.fillers)
  }

  score
}

test "a paste at a caret is accepted exactly when some way works, and takes the best" {
  set_time_limit(120s)
  var scores = List<Score>(), refused = 0
  each_case(seed: 1, world_count: 3000, longest_paste: 5, case => {
    if check_paste(case) is some(score) { scores.push(score) } else { refused += 1 }
  })

  expect refused > 300
  expect scores.count(score => score.splits >= 2) > 100
  expect scores.count(score => score.nodes_left > score.splits) > 100
  expect scores.count(score => score.in_second_halves > 0) > 100
  expect scores.count(score => score.nodes_left > 0 and score.wrappers > 0) > 100
}

// `stet test --for` gives this new seeds.
test "so is one in any other world" (seed: Int) {
  each_case(seed, world_count: 1, longest_paste: 5, case => { _ = check_paste(case) })
}

test "so is one where a kind can directly hold its own kind" {
  set_time_limit(120s)
  var inside = 0, unsettled = 0
  each_case(seed: 7, world_count: 700, longest_paste: 6, is_nesting: true, case => {
    score = check_paste(case) else return
    if score.in_own_kind > 0 { inside += 1 }
    if score != case.best_score(case.pasted) { unsettled += 1 }
  })

  expect inside > 5 and unsettled == 0
}

fn Case.could_start(self, start: [Tree]) -> Score? { @best_score(start, open_end: true) }

test "a refusal names the first node that no way can take, and what some way could have" {
  set_time_limit(120s)
  var obstacles = 0, invalid = 0
  each_case(seed: 2, world_count: 700, longest_paste: 4, case => {
    _ = case.schema.paste_at_caret(case.tree, case.position, case.pasted) catch refusal {
      if refusal is :no_fit(obstacle) {
        check_obstacle(
          obstacle,
          case.position,
          case.pasted,
          case.samples,
          start => case.could_start(start)?.wrappers,
        )
        if obstacle.index > 0 and case.ways.size > 1 { obstacles += 1 }
      } else {
        expect refusal is :invalid_tree(_) and case.could_start([]) is none
        invalid += 1
      }
    }
  })

  expect obstacles > 100 and invalid > 20
}

test "the kinds that are listed for a caret are those that can be pasted there" {
  set_time_limit(120s)
  each_case(seed: 3, world_count: 700, longest_paste: 0, case => {
    listed = case.schema.pasteable_at(case.tree, case.position)
    expect listed == kinds_of(case.samples.filter(node => case.best_score([node]) is not none))
    for node in case.samples {
      expect (case.schema.paste_at_caret(case.tree, case.position, [node], none) succeeds)
        == listed.has(node.kind)
    }
  })
}

fn Case.answer(self, work_limit: WorkLimit?) -> Answer<Pasting> {
  answer_of(() => @schema.paste_at_caret(@tree, @position, @pasted, work_limit))
}

test "raising the limit only ever turns too costly into the answer that no limit gives" {
  var stopped = 0
  each_case(seed: 4, world_count: 300, longest_paste: 6, case => {
    parent = case.ways[0].slots[0]
    kinds = parent.before + kinds_of(case.pasted) + parent.after
    fits_as_is = model.follows(case.world.shapes[parent.kind], kinds)
    too_low = check_rising_limits(case.position, fits_as_is, limit => case.answer(limit))
    if too_low > 50_000 { stopped += 1 }
  })

  expect stopped > 100
}

// The same case, with these kinds marked as giving way.
fn Case.marking(self, kinds: [Int]) -> Case {
  world = World { ..@world, gives_way: kinds }
  Case { ..self, world, schema: world.to_schema() }
}

// The same case, with the caret in a parent that has no children.
fn Case.blanked(self) -> Case {
  path = @position[..@position.size - 1]
  tree = changed_at(@tree, path, [])
  Case { ..self, tree, position: path + [0], ways: caret_model.ways_at(@world, tree, path + [0]) }
}

fn changed_at(node: Tree, path: [Int], children: [Tree]) -> Tree {
  index = path.first() else return Tree { ..node, children }
  var changed = copy node
  changed.children[index] = changed_at(node.children[index], path[1..], children)
  changed
}

fn put_back(tree: Tree, position: [Int], node: Tree) -> Tree {
  path = position[..position.size - 1]
  var children = copy (tree.at(path) else panic("the position exists")).children
  children.insert(position[position.size - 1], node)
  changed_at(tree, path, children)
}

// Returns the answer with the marks, unless the paste is refused.
fn check_marks(case: Case, kinds: [Int], work_limit: WorkLimit?) -> Pasting? {
  marked = case.marking(kinds)
  answer = marked.answer(work_limit)
  :accepted(plain) = case.answer(work_limit) else {
    expect answer == case.answer(work_limit)
    return none
  }

  result = caret_model.with_marks(marked.world, case.tree, case.position, plain)
  expect answer == :accepted(result) and plain.removed is none
  if result.removed is some(removal) {
    expect put_back(result.tree, removal.position, removal.node) == plain.tree
    expect put_back(undone(result), removal.old_path, removal.node) == case.tree
  }

  result
}

// The same case, where a node may also end with some kind if it starts with another. A paste can
// then need a filler before the caret, which random rules hardly ever ask for.
fn Case.bracketed(self, edit rng: Rng) -> Case {
  var world = copy @world
  for edit shape in world.shapes {
    (first, last) = (rng.below(kind_count), rng.below(kind_count))
    shape = :choice([shape, :sequence([:one(first), shape, :one(last)])])
  }

  ways = caret_model.ways_at(world, @tree, @position)
  Case { ..self, world, schema: world.to_schema(), ways }
}

test "a mark only ever takes the caret's blank parent out of the answer without it" {
  set_time_limit(120s)
  var rng = random.new(5), removals = List<Pasting>(), needed = 0
  each_case(seed: 5, world_count: 2000, longest_paste: 3, case => {
    kinds = case.schema.kinds().filter(_ => rng.chance(0.8))
    _ = check_marks(case, kinds, none)
    _ = check_marks(case.blanked(), kinds, rng.below(20_000))
    for blank in [case.blanked(), case.blanked().bracketed(edit rng)] {
      result = check_marks(blank, kinds, none) else continue
      path = blank.position[..blank.position.size - 1]
      parent = blank.tree.at(path) else panic("the position exists")
      is_unused = result.tree.at(path) == parent and not case.pasted.is_empty()

      // The blank stayed because its parent needs it.
      if is_unused and kinds.has(parent.kind) { needed += 1 }
      if result.removed is not none { removals.push(result) }
    }
  })

  expect needed > 100 and removals.size > 500
  expect removals.count(result => not result.splits.is_empty()) > 50
  expect removals.count(result => not result.wrappers.is_empty()) > 50
  expect removals.count(result => not result.fillers.is_empty()) > 50
  expect removals.count(result => result.removed?.position != result.removed?.old_path) > 20
}

test "the other calls ignore the mark" {
  each_case(seed: 6, world_count: 300, longest_paste: 4, case => {
    Case { schema, tree, position, pasted, .. } = case.blanked()
    marked = case.marking(schema.kinds()).schema
    expect marked.pasteable_at(tree, position) == schema.pasteable_at(tree, position)
    expect marked.insertable_at(tree, position) == schema.insertable_at(tree, position)
    expect marked.allowed_at(tree, position) == schema.allowed_at(tree, position)
    insertion = schema.insert(tree, position, pasted) catch refusal {
      expect marked.insert(tree, position, pasted) fails refusal
      return
    }

    expect marked.insert(tree, position, pasted) == insertion
  })
}
