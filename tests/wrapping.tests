import allowed { Definition, Rule, Schema }
import ./support/editor
import ./support/notation { define, nodes, one, paste, show, tree }

// Pastes after a document's only paragraph, and returns what follows that paragraph.
fn wrapped(pasted: Str) -> Text {
  doc = editor.schema().insert(tree("doc(paragraph)"), [1], nodes(pasted)).tree
  doc.children[1..].map(show).join(" ")
}

test "a node is wrapped by the shortest route" {
  expect wrapped("text:1") == "paragraph(text:1)"
  expect wrapped("item(paragraph:1)") == "list(item(paragraph:1))"
}

test "neighbors share a wrapper" {
  expect wrapped("text:1 link:2(text:3) text:4") == "paragraph(text:1 link:2(text:3) text:4)"
}

test "wrappers get the fillers that they require" {
  expect wrapped("image:1") == "figure(image:1 caption)"
  expect wrapped("cell:1(paragraph)") == "table(row(cell:1(paragraph) cell(paragraph)))"
}

test "each part of a mixed paste is wrapped as it needs" {
  expect wrapped("text:1 paragraph:2 item:3(paragraph) heading:4 paragraph:5")
    == "paragraph(text:1) paragraph:2 list(item:3(paragraph)) section(heading:4 paragraph:5)"
}

test "a paragraph between two items isn't drawn into their list" {
  expect wrapped("item:1(paragraph) paragraph:2 item:3(paragraph)")
    == "list(item:1(paragraph)) paragraph:2 list(item:3(paragraph))"
}

test "rows are split so that none needs a filler" {
  cell = "cell(paragraph)"
  expect wrapped("{cell} ".repeat(4).trim()) == "table(row({cell} {cell}) row({cell} {cell}))"
}

test "a wrapper that needs content, or a sibling that does, is never invented" {
  expect wrapped("caption") fails :no_fit(_)
  schema = Schema<Text>.new([
    define("box", Rule<Text>.one_of(["link", "outer"]).zero_or_more()),
    Definition { kind: "link", children: one("a"), needs_content: true },
    define("outer", one("inner")),
    define("inner", one("a")),
    define("a"),
  ])

  expect paste(schema, "box", [0], "a") == "box(outer(inner(a)))"
}

test "a wrapper may hold another of its own kind" {
  schema = Schema<Text>.new([
    define("box", one("group").optional()),
    define("group", Rule<Text>.sequence([one("a"), one("group").optional(), one("b")])),
    define("a"),
    define("b"),
  ])

  expect paste(schema, "box", [0], "a:1 a:2 b:3") == "box(group(a:1 group(a:2 b:3) b))"
}

test "an insertion says where its wrappers are" {
  insertion =
    editor.schema().insert(tree("doc(quote(paragraph))"), [0, 0], nodes("cell(paragraph) text:1"))
  expect show(insertion.tree)
    == "doc(quote(table(row(cell(paragraph) cell(paragraph))) paragraph(text:1) paragraph))"
  expect insertion.wrappers == [[0, 0], [0, 0, 0], [0, 1]]
  expect insertion.pasted == [[0, 0, 0, 0], [0, 1, 0]] and insertion.fillers == [[0, 0, 0, 1]]
}

test "a long paste that needs many wrappers is quick" {
  pasted = nodes("text:1 paragraph item(paragraph) paragraph ".repeat(1000).trim())
  expect editor.schema().insert(tree("doc(paragraph)"), [1], pasted).wrappers.size == 2000
}

test "a long run that shares a wrapper is quick" {
  insertion =
    editor.schema().insert(tree("doc(paragraph)"), [1], List.filled(5000, tree("item(paragraph)")))
  expect insertion.wrappers == [[1]]
}
