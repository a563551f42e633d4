// Long runs of one kind, which have to be shared out among several containers.

import ./editor { Tree, tree }
import ./work_limit { capped_schema }

// A paste is quick if its work is in proportion to its size.
const steps_per_node = 20_000

fn many(count: Size, node: Str) -> List<Tree> { List.filled(count, tree(node)) }

// Returns the size of each block that a paste adds to a new document.
fn sizes_for(pasted: [Tree]) -> List<Int> {
  limit = steps_per_node * pasted.size
  insertion = capped_schema().insert(tree("doc(paragraph)"), [1], pasted, limit)
  expect insertion.fillers.is_empty()
  insertion.tree.children[1..].map(child => child.children.size)
}

test "5,000 rows become five full tables" {
  expect sizes_for(many(5000, "row(cell(paragraph))")) == List.filled(5, 1000)
}

test "items fill each list before they start the next" {
  expect sizes_for(many(1000, "item(paragraph)")) == List.filled(3, 300) + [100]
  expect sizes_for(many(10_000, "item(paragraph)")) == List.filled(33, 300) + [100]
}

test "cells fill rows, and the rows fill tables" {
  expect sizes_for(many(8001, "cell(paragraph)")) == [1000, 1]
}
