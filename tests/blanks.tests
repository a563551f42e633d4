// Pastes at a caret in a blank node, which gives way if its kind is marked.

import allowed { CaretInsertion, Definition, Obstacle, Removal, Rule, Schema, Split }
import ./support/notation { Tree, define, nodes, one, show, tree }
import ./support/writer { with_blocks }

fn marked() -> Schema<Text> { writer.schema(paragraph_gives_way: true) }

// The blocks between two paragraphs.
fn between(blocks: Str) -> Tree { with_blocks("paragraph(text:a) {blocks} paragraph(text:b)") }

fn page() -> Tree { between("paragraph:centered") }

fn paste(into: Tree, position: [Int], pasted: Str) -> CaretInsertion<Text, Text> {
  marked().paste_at_caret(into, position, nodes(pasted))
}

fn on_blank(pasted: Str) -> CaretInsertion<Text, Text> { paste(page(), [0, 2, 0], pasted) }

fn removal(node: Str, path: [Int]) -> Removal<Text, Text> {
  Removal { node: tree(node), old_path: path, position: path }
}

test "a blank gives way to blocks, and is handed back with its content" {
  result = on_blank("paragraph(text:x) paragraph(text:y)")
  expect result.tree == between("paragraph(text:x) paragraph(text:y)")
  expect result.pasted == [[0, 2], [0, 3]]
  expect result.removed == removal("paragraph:centered", [0, 2])
}

test "a wrapper takes the blank's place, but only if its kind is marked" {
  result = on_blank("image:i")
  expect result.tree == between("figure(image:i)")
  expect result.wrappers == [[0, 2]] and result.pasted == [[0, 2, 0]]

  plain = writer.schema().paste_at_caret(page(), [0, 2, 0], nodes("image:i"))
  expect plain.tree == between("paragraph:centered figure(image:i)") and plain.removed is none
}

test "a blank stays if something goes into it, or nothing is pasted" {
  typed = on_blank("text:x")
  expect typed.tree == between("paragraph:centered(text:x)") and typed.removed is none

  mixed = on_blank("text:x paragraph(text:y) text:z")
  expect mixed.tree == between("paragraph:centered(text:x) paragraph(text:y) paragraph(text:z)")
  expect mixed.wrappers == [[0, 4]] and mixed.removed is none

  empty = on_blank("")
  expect empty.tree == page() and empty.removed is none
}

test "a blank is removed from the first half of a section" {
  section = "section(heading(text:x) paragraph(text:y))"
  result = on_blank(section)
  expect show(result.tree)
    == "doc(section(heading(text:h) paragraph(text:a)) {section} "
      + "section(heading paragraph(text:b)))"
  expect result.pasted == [[1]] and result.fillers == [[2, 0]]
  expect result.splits == [Split { first: [0], second: [2] }]
  expect result.removed == removal("paragraph:centered", [0, 2])
}

test "only the blank that the caret is in gives way" {
  blanks = with_blocks("paragraph:1 paragraph:2 paragraph:3")
  inside = paste(blanks, [0, 2, 0], "image:i")
  expect inside.tree == with_blocks("paragraph:1 figure(image:i) paragraph:3")
  expect inside.removed == removal("paragraph:2", [0, 2])

  beside = paste(blanks, [0, 2], "image:i")
  expect beside.tree == with_blocks("paragraph:1 figure(image:i) paragraph:2 paragraph:3")
  expect beside.removed is none

  expect on_blank("paragraph paragraph:p").tree == between("paragraph paragraph:p")
}

test "a blank gives way to a paste that lands outside the node around it" {
  before = with_blocks("list(item(paragraph(text:a) paragraph))")
  result = paste(before, [0, 1, 0, 1, 0], "item(paragraph(text:x))")
  expect result.tree == with_blocks("list(item(paragraph(text:a)) item(paragraph(text:x)))")
  expect result.pasted == [[0, 1, 1]] and result.removed == removal("paragraph", [0, 1, 0, 1])
}

test "a cell's only block gives way to another" {
  before = with_blocks("table(row(cell(paragraph)))")
  result = paste(before, [0, 1, 0, 0, 0, 0], "paragraph(text:x)")
  expect result.tree == with_blocks("table(row(cell(paragraph(text:x))))")
  expect result.pasted == [[0, 1, 0, 0, 0]]
  expect result.removed == removal("paragraph", [0, 1, 0, 0, 0])
}

test "the mark changes no refusal, and `insert` ignores it" {
  schema = each(marked(), writer.schema())
  expect schema.paste_at_caret(page(), [0, 2, 0], [page()]) fails :no_fit(Obstacle {
    position: [0, 2, 0],
    index: 0,
    found: "doc",
    expected: ["section", "heading", "paragraph", "list", "table", "figure", "link", "text"],
  })

  block = nodes("paragraph(text:x)")
  expect schema.paste_at_caret(page(), [0, 2, 0], block, 0) fails :too_costly([0, 2, 0])
  expect schema.insert(page(), [0, 2, 0], nodes("image:i")) fails :no_fit(Obstacle {
    position: [0, 2, 0],
    index: 0,
    found: "image",
    expected: ["link", "text"],
  })
}

fn expect_stays(blocks: Str, position: [Int], pasted: Str) {
  result = paste(with_blocks(blocks), position, pasted)
  expect result == writer.schema().paste_at_caret(with_blocks(blocks), position, nodes(pasted))
  expect marked().check(result.tree) succeeds
}

test "a blank stays if the tree would be invalid without it" {
  expect_stays("list(item(paragraph))", [0, 1, 0, 0, 0], each("image:i", "item(paragraph(text:x))"))
  expect_stays("table(row(cell(paragraph)))", [0, 1, 0, 0, 0, 0], "row(cell(paragraph(text:x)))")
  expect_stays("paragraph", [0, 1, 0], "section(heading paragraph)")
  expect_stays("paragraph paragraph(text:b)", [0, 1, 0], "section(heading paragraph)")
}

// A page holds boxes and notes, and a box holds these children.
fn boxes(children: Rule<Text>, in_line: Rule<Text> = Rule<Text>.empty()) -> Schema<Text> {
  Schema<Text>.new([
    define("page", Rule<Text>.one_of(["box", "note"]).zero_or_more()),
    Definition { kind: "box", children, gives_way: true },
    Definition { kind: "line", children: in_line, gives_way: true },
    define("title"),
    define("note"),
  ])
}

test "a filler before the blank moves where it goes back, and not its old path" {
  titled = one("title").then(one("line").optional()).then(one("note"))
  schema = boxes(Rule<Text>.choice([one("line"), titled]))
  result = schema.paste_at_caret(tree("box(line:l)"), [0, 0], nodes("note:n"))
  expect show(result.tree) == "box(title note:n)"
  expect result.fillers == [[0]] and result.pasted == [[1]]
  expect result.removed == Removal { node: tree("line:l"), old_path: [0], position: [1] }
}

test "a blank that's given a filler stays" {
  schema = boxes(one("line").zero_or_more(), in_line: one("title"))
  result = schema.paste_at_caret(tree("page(box(line:l))"), [0, 0, 0], nodes("note:n"))
  expect show(result.tree) == "page(box(line:l(title)) note:n)" and result.removed is none
}

test "a blank stays if it's all that an ancestor or a first half holds, even one that's marked" {
  schema = boxes(one("line").zero_or_more())
  note = nodes("note:n")
  expect show(schema.paste_at_caret(tree("page(box:b(line:1))"), [0, 0, 0], note).tree)
    == "page(box:b(line:1) note:n)"
  expect show(schema.paste_at_caret(tree("page(box:b(line:1 line:2))"), [0, 0, 0], note).tree)
    == "page(box:b(line:1) note:n box(line:2))"
}

test "the root never gives way" {
  expect paste(tree("paragraph"), [0], "text:x").tree == tree("paragraph(text:x)")
  expect paste(tree("paragraph"), [0], "paragraph") fails :no_fit(_)
}

test "a bullet keeps its blank line if it would have no other" {
  schema = Schema<Text>.new([
    define("doc", Rule<Text>.one_of(["paragraph", "list"]).one_or_more()),
    Definition { kind: "paragraph", children: one("text").zero_or_more(), gives_way: true },
    define("list", one("item").one_or_more()),
    define("item", one("paragraph").zero_or_more()),
    Definition { kind: "text", needs_content: true },
  ])

  before = tree("doc(list(item(paragraph(text:a)) item(paragraph)))")
  item = schema.paste_at_caret(before, [0, 1, 0, 0], nodes("item(paragraph(text:x))"))
  expect show(item.tree)
    == "doc(list(item(paragraph(text:a)) item(paragraph) item(paragraph(text:x))))"
  expect item.pasted == [[0, 2]] and item.removed is none

  line = schema.paste_at_caret(before, [0, 1, 0, 0], nodes("paragraph(text:x)"))
  expect show(line.tree) == "doc(list(item(paragraph(text:a)) item(paragraph(text:x))))"
  expect line.removed == removal("paragraph", [0, 1, 0])
}

test "a blank gives way even if its kind needs content and is never split" {
  schema = Schema<Text>.new([
    define("doc", Rule<Text>.one_of(["slot", "image"]).one_or_more()),
    Definition {
      kind: "slot",
      children: one("text").zero_or_more(),
      needs_content: true,
      never_split: true,
      gives_way: true,
    },
    Definition { kind: "image", needs_content: true },
    Definition { kind: "text", needs_content: true },
  ])

  result = schema.paste_at_caret(tree("doc(slot:s)"), [0, 0], nodes("image:i"))
  expect show(result.tree) == "doc(image:i)" and result.removed == removal("slot:s", [0])
}
