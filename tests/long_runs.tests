// Long runs of one kind, which have to be shared out among several containers.

import allowed { Definition, Rule, Schema }
import random { Rng }
import ./support/editor { capped_schema }
import ./support/model
import ./support/notation { Tree, define, many, nodes, one, tree }

// A paste is quick if its work is in proportion to its size.
const steps_per_node = 20_000

// Returns the size of each block that a paste adds to a new document.
fn sizes_for(pasted: [Tree]) -> List<Int> {
  limit = steps_per_node * pasted.size
  insertion = capped_schema().insert(tree("doc(paragraph)"), [1], pasted, limit)
  expect insertion.fillers.is_empty()
  insertion.tree.children[1..].map(child => child.children.size)
}

test "5,000 rows become five full tables" {
  expect sizes_for(many(5000, "row(cell(paragraph))")) == List.filled(5, 1000)
}

test "items fill each list before they start the next" {
  expect sizes_for(many(1000, "item(paragraph)")) == List.filled(3, 300) + [100]
  expect sizes_for(many(10_000, "item(paragraph)")) == List.filled(33, 300) + [100]
}

test "cells fill rows, and the rows fill tables" {
  expect sizes_for(many(8001, "cell(paragraph)")) == [1000, 1]
}

test "each of several runs is shared out, among other nodes that need wrapping" {
  rows = many(1500, "row(cell(paragraph))")
  pasted = many(2, "text:1") + rows + many(1, "paragraph") + rows + many(700, "item(paragraph)")
  expect sizes_for(pasted) == [2, 1000, 500, 0, 1000, 500, 300, 300, 100]
}

test "so is a run whose containers need a wrapper themselves" {
  pasted = many(1000, "item(paragraph)")
  limit = steps_per_node * pasted.size
  insertion = capped_schema().insert(tree("row(cell(paragraph))"), [1], pasted, limit)
  expect insertion.wrappers == [[1], [1, 0], [1, 1], [1, 2], [1, 3]]
}

test "any mix of runs is quick to share out, in any parent" {
  var rng = random.new(1)
  schema = capped_schema()
  samples = nodes("item(paragraph) row(cell(paragraph))")
  others = nodes("text:1 paragraph list(item(paragraph))")
  for parent in nodes("doc(paragraph) list(item(paragraph)) row(cell(paragraph))") {
    runs = samples.filter(node => node.kind != parent.children[0].kind)
    for _ in 0..3 {
      var pasted = List<Tree>()
      for _ in 0..rng.between(1, 3) {
        pasted += List.filled(rng.between(1000, 2500), runs[rng.below(runs.size)])
        pasted.push(others[rng.below(others.size)])
      }

      expect schema.insert(parent, [1], pasted, steps_per_node * pasted.size) succeeds
    }
  }
}

test "a run isn't slowed by the chance to nest its containers instead of filling them" {
  schema = Schema<Text>.new([
    define("doc", one("table").zero_or_more()),
    define("table", one("header").then(one("row"))),
    define("row", one("table").zero_or_more()),
    define("header"),
  ])

  insertion = schema.insert(tree("doc"), [0], many(1000, "header"), steps_per_node * 1000)
  expect insertion.wrappers.size == 1000 and insertion.fillers.size == 1000
}

// Kind 0 is the root, and the kinds after these are the layers of containers, innermost first.
const leaf = 1
const heading = 2

// A container for these kinds, which may need a heading or a second child.
fn random_container(edit rng: Rng, kind: Int, held: [Int], most: Int) -> Definition<Int> {
  headings = Rule.one(heading).repeat(rng.below(2), 1)
  children = Rule<Int>.one_of(held).repeat(rng.between(1, 2), most)
  Definition { kind, children: headings.then(children) }
}

test "a run of any length is quick to share out, among containers of any size and depth" {
  var rng = random.new(1)
  for _ in 0..40 {
    size = rng.between(1000, 2000)
    var containers = List<Definition<Int>>(), outermost = leaf, count = size, wrappers = 0
    last = rng.between(3, 5)
    for kind in 3..=last {
      held: List<Int> = if kind == last and rng.chance(0.3) {
        [outermost, kind]
      } else {
        [outermost]
      }

      most = if rng.chance(0.5) { rng.between(3, 20) } else { rng.between(256, 600) }
      containers.push(random_container(edit rng, kind, held, most))
      outermost = kind
      count = count.ceil_div(most)
      wrappers += count
    }

    // A leaf could hold more containers, as a cell can hold a table.
    blocks = Rule.one(outermost).zero_or_more()
    schema = Schema<Int>.new(
      [
        Definition { kind: 0, children: blocks },
        Definition { kind: leaf, children: blocks },
        Definition { kind: heading },
      ] + containers
    )

    pasted = List.filled(size, model.Tree { kind: leaf })
    insertion = schema.insert(model.Tree { kind: 0 }, [0], pasted, steps_per_node * size)
    expect insertion.wrappers.size == wrappers
  }
}
