// Long pastes and large trees at a caret. A limit stands in for the time that each may take.

import allowed { CaretInsertion, Definition, Obstacle, Rule, Schema }
import ./support/editor { capped_schema }
import ./support/notation { Tree, define, many, nodes, one, tree }
import ./support/writer { page, with_blocks }

const item = "item(paragraph(text:x))"

const row = "row(cell(paragraph))"

fn in_table(row_count: Size) -> Tree { with_blocks("table({"{row} ".repeat(row_count)})") }

// Returns the size of each block in the first section, after its heading.
fn sizes(result: CaretInsertion<Text, Text>) -> List<Int> {
  result.tree.children[0].children[1..].map(block => block.children.size)
}

test "rows that overflow a table split it, and stay out of its second half" {
  result = writer.schema().paste_at_caret(in_table(95), [0, 1, 50], many(6, row))
  expect sizes(result) == [56, 45] and result.splits.size == 1 and result.wrappers.is_empty()
}

test "more of them fill new tables between the halves" {
  result = writer.schema().paste_at_caret(in_table(95), [0, 1, 50], many(250, row), 50_000_000)
  expect sizes(result) == [100, 100, 100, 45]
  expect result.splits.size == 1 and result.wrappers == [[0, 2], [0, 3]]
}

test "the second half takes just enough of them to save a wrapper" {
  most = each(100, 1000)
  pasted = many(3 * most - 30, row)
  result = writer.schema(most).paste_at_caret(in_table(95), [0, 1, 50], pasted, 300_000_000)
  expect sizes(result) == [most, most, most, 65]
}

test "cells fill rows, and the rows fill tables, between the halves of a paragraph" {
  before = tree("doc(quote(paragraph(text:a text:b)))")
  pasted = many(8001, "cell(paragraph)")
  result = capped_schema().paste_at_caret(before, [0, 0, 1], pasted, 200_000_000)
  expect result.tree.children[0].children.map(block => block.children.size) == [1, 1000, 1, 1]
}

test "a run whose containers would overflow the nearest node goes to one that has room" {
  block = Rule<Text>.one_of(["paragraph", "figure", "list"])
  schema = Schema<Text>.new([
    define("doc", block.one_or_more()),
    define("list", one("item").one_or_more()),
    define("item", block.repeat(1, 3)),
    define("figure", one("image")),
    define("paragraph"),
    Definition { kind: "image", needs_content: true },
  ])

  before = tree("doc(list(item(paragraph)))")
  result = schema.paste_at_caret(before, [0, 0, 1], many(500, "image:i"), 50_000_000)
  expect result.wrappers.size == 500 and result.splits.is_empty()
}

test "items overflow a list with a high limit" {
  before = tree("doc(list({"{item} ".repeat(299)}))")
  result = capped_schema().paste_at_caret(before, [0, 10], many(400, item), 50_000_000)
  expect result.tree.children.map(list => list.children.size) == [300, 110, 289]
}

test "10,000 items and paragraphs in turn take a list for each item" {
  pasted = many(5000, "{item} paragraph(text:y)")
  result = writer.schema().paste_at_caret(page(), [0, 1, 1], pasted)
  expect result.wrappers.size == 5000 and result.splits.size == 1 and result.fillers.is_empty()
  expect writer.schema().paste_at_caret(page(), [0, 1, 1], pasted, 0) fails :too_costly([0, 1, 1])
}

test "a long paste doesn't pay at every level for a limit that it can't reach" {
  pasted = many(1000, "{item} paragraph")
  result = writer.schema().paste_at_caret(page(), [0, 2, 0, 0, 1], pasted, 120_000_000)
  expect result.wrappers.size == 998 and result.splits.size == 3
}

test "a long paste is explained without a search for each of its nodes and each level" {
  pasted = many(500, "{item} paragraph text:x") + [page()]
  expect writer.schema().paste_at_caret(page(), [0, 2, 0, 0, 1], pasted, 200_000_000) fails :no_fit(
    Obstacle { index: 1500, .. }
  )
}

test "a paste that's at home nearby doesn't pay for the rest of a large document" {
  var large = page()
  large.children += many(10_000, "section(heading paragraph)")
  result = writer.schema().paste_at_caret(large, [0, 1, 1], nodes("paragraph"), 100_000)
  expect result.pasted == [[0, 2]]
}

test "nor for all of a deep one" {
  var deep = tree("paragraph(text:a text:b)")
  for _ in 0..2000 { deep = Tree { kind: "quote", children: [deep] } }
  caret = List.filled(2000, 0) + [1]
  result = editor.schema().paste_at_caret(deep, caret, nodes(item), 10_000_000)
  expect result.wrappers.size == 1 and result.splits.size == 1
}

test "but it goes far out if that saves a wrapper or a filler" {
  schema = Schema<Text>.new([
    define("root", Rule<Text>.one_of(["nest", "a", "b"]).zero_or_more()),
    define(
      "nest",
      Rule<Text>.choice([one("nest"), one("bag"), one("b").then(one("c"))]).zero_or_more(),
    ),
    define("bag", one("a")),
    define("a"),
    define("b"),
    define("c"),
  ])

  var deep = tree("nest")
  for _ in 0..40 { deep = Tree { kind: "nest", children: [deep] } }
  root = Tree { kind: "root", children: [deep] }
  expect schema.paste_at_caret(root, List.filled(42, 0), nodes(each("a", "b"))).pasted == [[1]]
}

test "a long paste is refused at once if there's no room for its first node" {
  schema = Schema<Text>.new([
    define("box", one("bag").repeat(1, 300)),
    define("bag", one("pouch").one_or_more()),
    define("pouch", Rule<Text>.one_of(["a", "pouch"]).repeat(1, 2)),
    define("a"),
  ])

  full = Tree { kind: "box", children: many(300, "bag(pouch(a))") }
  expect schema.paste_at_caret(full, [0, 1], many(1000, "bag(pouch(a))"), 10_000_000) fails :no_fit(
    Obstacle { index: 0, .. }
  )
}
