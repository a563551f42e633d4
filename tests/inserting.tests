import allowed { Mismatch, NoSuchPosition, Rule, Schema }
import ./support/editor
import ./support/notation { box_of, nodes, one, tree }

fn paste(text: Str, position: [Int], pasted: Str) -> Text {
  notation.paste(editor.schema(), text, position, pasted)
}

test "nodes that fit are inserted as they are" {
  expect paste("doc(paragraph:1 quote(paragraph:2 paragraph:5))", [1, 1], "paragraph:3 paragraph:4")
    == "doc(paragraph:1 quote(paragraph:2 paragraph:3 paragraph:4 paragraph:5))"
}

test "required siblings are added before, between and after the pasted nodes" {
  expect paste("terms(term:1 meaning:2)", [2], "meaning:3 meaning:4 term:5")
    == "terms(term:1 meaning:2 term meaning:3 term meaning:4 term:5 meaning)"
}

test "a required sibling may be away from the paste" {
  schema =
    box_of(Rule<Text>.choice([one("b"), Rule<Text>.sequence([one("a"), one("b"), one("c")])]))
  expect notation.paste(schema, "box(b:2)", [0], "a:1") == "box(a:1 b:2 c)"
}

test "a filler that could go anywhere goes just after the paste" {
  pairs = box_of(one("a").exactly(2).zero_or_more())
  expect notation.paste(pairs, "box(a:1 a:2 a:4 a:5)", [2], "a:3") == "box(a:1 a:2 a:3 a a:4 a:5)"
}

test "a parent that's short of children is completed" {
  expect paste("section", [0], "paragraph:1") == "section(heading paragraph:1)"
  expect paste("doc(table)", [0, 0], "") == "doc(table(row(cell(paragraph) cell(paragraph))))"
}

test "a sibling that needs content is never invented" {
  expect paste("figure", [0], "image:1") == "figure(image:1 caption)"
  expect paste("figure", [0], "caption:1") fails :no_fit(_)
}

test "a huge upper limit isn't searched" {
  schema = box_of(one("a").repeat(0, Int.max_value()).then(one("b")))
  expect notation.paste(schema, "box", [0], "a:1") == "box(a:1 b)"
  expect notation.paste(schema, "box(b)", [0], "c") fails :no_fit(_)
}

test "nor is a huge count of something that may be empty" {
  schema = box_of(one("a").optional().exactly(Int.max_value()).then(one("b").repeat(1, 2)))
  expect notation.paste(schema, "box(b)", [1], "b b") fails :no_fit(_)
}

test "an insertion says where the pasted nodes and the fillers are" {
  insertion =
    editor.schema().insert(tree("doc(terms(term meaning))"), [0, 2], nodes("meaning term"))
  expect insertion.pasted == [[0, 3], [0, 4]] and insertion.fillers == [[0, 2], [0, 5]]
}

test "a pasted node has to be valid itself" {
  expect paste("doc(paragraph)", [1], "paragraph quote(list)") fails :invalid_paste(Mismatch {
    path: [1, 0, 0],
    found: none,
    expected: ["item"],
  })
}

test "so does the rest of the tree" {
  expect paste("doc(paragraph list)", [each(0..=2)], "paragraph") fails :invalid_tree(Mismatch {
    path: [1, 0],
    found: none,
    expected: ["item"],
  })

  expect paste("video", [0], "paragraph") fails :invalid_tree(Mismatch {
    path: [],
    found: "video",
    ..,
  })
}

test "a parent whose kind isn't defined is reported before anything in it or in the paste" {
  expect paste(each("video", "video(list)"), [0], each("paragraph", "list")) fails :invalid_tree(
    Mismatch { path: [], found: "video", .. }
  )
}

test "only the parent is excused, and not its ancestors, its children or its siblings" {
  expect paste("list(quote)", [0, 0], "paragraph") fails :invalid_tree(Mismatch { path: [0], .. })
  expect paste("quote(list)", [0], "paragraph") fails :invalid_tree(Mismatch { path: [0, 0], .. })
  expect paste("doc(quote(list) quote(list))", [0, 0, 0], "text") fails :invalid_tree(Mismatch {
    path: [1, 0, 0],
    ..,
  })
}

test "the position has to be in the tree" {
  expect paste("doc(paragraph)", [2], "paragraph") fails :bad_position(NoSuchPosition {
    position: [2],
  })
}
