// Pastes at a caret, which may leave the nodes around it and split them.

import allowed { CaretInsertion, Obstacle, Split }
import ./support/notation { Tree, nodes, show, tree }
import ./support/writer { one_cell, one_link, page, with_blocks }

fn paste(into: Tree, position: [Int], pasted: Str) -> CaretInsertion<Text, Text> {
  writer.schema().paste_at_caret(into, position, nodes(pasted))
}

// How many wrappers, splits and fillers a paste took.
fn counts(result: CaretInsertion<Text, Text>) -> (Size, Size, Size) {
  (result.wrappers.size, result.splits.size, result.fillers.size)
}

const the_list = "list(item(paragraph(text:c text:d)))"

test "a block splits a paragraph, and the texts around it join the halves" {
  before = with_blocks("paragraph:p(text:a text:b) {the_list}")
  result = paste(before, [0, 1, 1], "text:x paragraph(text:y) text:z")
  expect result.tree == with_blocks(
    "paragraph:p(text:a text:x) paragraph(text:y) paragraph(text:z text:b) {the_list}"
  )
  expect result.pasted == [[0, 1, 1], [0, 2], [0, 3, 0]]
  expect result.splits == [Split { first: [0, 1], second: [0, 3] }]
  expect result.wrappers.is_empty() and result.fillers.is_empty()
}

test "a paste that fits as it is splits nothing, even under the smallest limit" {
  result = writer.schema().paste_at_caret(page(), [0, 1, 1], nodes("text:x"), work_limit: 0)
  expect result.tree == with_blocks("paragraph(text:a text:x text:b) {the_list}")
  expect result.pasted == [[0, 1, 1]] and counts(result) == (0, 0, 0)
}

test "an image is wrapped between the halves of a paragraph" {
  result = paste(page(), [0, 1, 1], "image:i")
  expect result.tree
    == with_blocks("paragraph(text:a) figure(image:i) paragraph(text:b) {the_list}")
  expect result.wrappers == [[0, 2]] and counts(result) == (1, 1, 0)
}

test "at either end a paragraph stays whole, and keeps its content" {
  whole = "paragraph:p(text:a text:b)"
  at_start = paste(with_blocks("{whole} {the_list}"), [0, 1, 0], "image:i")
  expect at_start.tree == with_blocks("figure(image:i) {whole} {the_list}")
  at_end = paste(with_blocks("{whole} {the_list}"), [0, 1, 2], "image:i")
  expect at_end.tree == with_blocks("{whole} figure(image:i) {the_list}")
  expect counts(at_start) == (1, 0, 0) and counts(at_end) == (1, 0, 0)
}

test "an empty paragraph stays before the caret" {
  result = paste(with_blocks("paragraph"), [0, 1, 0], "image:i")
  expect result.tree == with_blocks("paragraph figure(image:i)") and counts(result) == (1, 0, 0)
}

test "a heading starts the second half of a section" {
  result = paste(page(), [0, 1, 1], "heading(text:x) paragraph(text:y)")
  expect show(result.tree)
    == "doc(section(heading(text:h) paragraph(text:a)) "
      + "section(heading(text:x) paragraph(text:y) paragraph(text:b) {the_list}))"
  expect result.splits
    == [Split { first: [0], second: [1] }, Split { first: [0, 1], second: [1, 2] }]
  expect counts(result) == (0, 2, 0)
}

test "a section goes between the halves of another, and the second gets a heading" {
  section = "section(heading(text:x) paragraph(text:y))"
  result = paste(page(), [0, 1, 1], section)
  expect show(result.tree)
    == "doc(section(heading(text:h) paragraph(text:a)) {section} "
      + "section(heading paragraph(text:b) {the_list}))"
  expect result.fillers == [[2, 0]] and counts(result) == (0, 2, 1)
}

// The page, with these items in its list.
fn with_items(items: Str) -> Tree { with_blocks("paragraph(text:a text:b) list({items})") }

test "an item splits another, or follows it" {
  item = "item(paragraph(text:x))"
  inside = paste(page(), [0, 2, 0, 0, 1], item)
  expect inside.tree == with_items("item(paragraph(text:c)) {item} item(paragraph(text:d))")
  expect counts(inside) == (0, 2, 0)

  at_end = paste(page(), [0, 2, 0, 0, 2], item)
  expect at_end.tree == with_items("item(paragraph(text:c text:d)) {item}")
  expect counts(at_end) == (0, 0, 0)
}

test "a paste leaves as few nodes as it can" {
  expect paste(page(), [0, 2, 0, 0, 2], "paragraph(text:x)").tree
    == with_items("item(paragraph(text:c text:d) paragraph(text:x))")
}

test "if all else ties, a pasted node goes as early as it can" {
  result = paste(page(), [0, 2, 0, 0, 2], "paragraph(text:x) section(heading paragraph)")
  expect result.pasted == [[0, 2, 0, 1], [1]]
}

test "an empty paste changes nothing, unless a split would mend its parent" {
  expect paste(page(), [0, 1, 1], "").tree == page()
  overfull = with_blocks("table({"row(cell(paragraph)) ".repeat(101)})")
  expect paste(overfull, [0, 1, 50], "").splits == [Split { first: [0, 1], second: [0, 2] }]
  expect paste(overfull, [0, 1, 0], "") fails :invalid_tree(_)
}

const row = "row(cell(paragraph(text:x)))"

test "a cell is never split, so a row goes in a new table inside it" {
  result = paste(one_cell(), [0, 1, 0, 0, 0, 1], row)
  expect result.tree
    == with_blocks("table(row(cell(paragraph(text:a) table({row}) paragraph(text:b))))")
  expect counts(result) == (1, 1, 0)
}

test "but a cell and a row can be left where they stay whole" {
  result = paste(one_cell(), [0, 1, 0, 0, 0, 2], row)
  expect result.tree == with_blocks("table(row(cell(paragraph(text:a text:b))) {row})")
  expect counts(result) == (0, 0, 0)
}

test "a refusal counts every way to leave the nodes around the caret" {
  expect paste(page(), [0, 1, 1], "paragraph(text:x) {show(page())}") fails :no_fit(Obstacle {
    position: [0, 1, 1],
    index: 1,
    found: "doc",
    expected: ["section", "heading", "paragraph", "list", "table", "figure", "link", "text"],
  })
}

test "but none that splits a cell or a link" {
  expect paste(one_cell(), [0, 1, 0, 0, 0, 1], "section(heading paragraph)") fails :no_fit(
    Obstacle {
      position: [0, 1, 0, 0, 0, 1],
      index: 0,
      found: "section",
      expected: ["paragraph", "list", "table", "figure", "link", "text"],
    }
  )

  expect paste(one_link(), [0, 1, 0, 1], "paragraph") fails :no_fit(Obstacle {
    position: [0, 1, 0, 1],
    index: 0,
    found: "paragraph",
    expected: ["text"],
  })
}

test "the root is never split" {
  expect paste(tree("paragraph(text:a text:b)"), [1], "paragraph") fails :no_fit(_)
}

test "the smallest limit doesn't hide a bad position, an invalid paste or an invalid tree" {
  schema = writer.schema()
  image = nodes("image:i")
  expect schema.paste_at_caret(page(), [0, 1, 3], image, 0) fails :bad_position(_)
  expect schema.paste_at_caret(page(), [0, 1, 1], nodes("list"), 0) fails :invalid_paste(_)
  expect schema.paste_at_caret(
    with_blocks("paragraph list"),
    [0, 1, 0],
    image,
    0,
  ) fails :invalid_tree(_)
  expect schema.paste_at_caret(page(), [0, 1, 1], image, 0) fails :too_costly([0, 1, 1])
}
