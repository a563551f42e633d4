import allowed { NoSuchPosition }
import ./support/editor
import ./support/notation { tree }

fn allowed_at(text: Str, position: [Int]) -> Text {
  editor.schema().allowed_at(tree(text), position).join(" ")
}

test "what's allowed depends on the children before the position" {
  expect allowed_at("section", [0]) == "heading"
  expect allowed_at("doc(paragraph section(heading))", [1, 1]) == "paragraph list"
  expect allowed_at("doc(paragraph section(heading))", [2]) == "section"
}

test "and on those after it" {
  expect allowed_at("section(heading)", [0]) == ""
  expect allowed_at("doc(paragraph paragraph)", [1]) == "paragraph list quote figure table terms"
  expect allowed_at("doc(paragraph paragraph)", [2])
    == "paragraph section list quote figure table terms"
}

test "a full parent allows nothing, at any position" {
  expect allowed_at("row(cell cell)", [each(0..=2)]) == "cell"
  expect allowed_at("row(cell cell cell)", [each(0..=3)]) == ""
}

test "a kind that would need a sibling isn't allowed as it is" {
  expect allowed_at("terms(term meaning)", [each(0..=2)]) == ""
}

test "a leaf or an unknown kind allows nothing" {
  expect allowed_at(each("text:a", "video"), [0]) == ""
}

test "a position has to be in the tree" {
  positions: List<List<Int>> = [
    [],
    [-1],
    [2],
    [1, 0],
    [0, 1],
    [Int.min_value()],
    [Int.max_value(), 0],
  ]
  for position in positions {
    expect allowed_at("doc(paragraph)", position) fails NoSuchPosition { position }
  }
}

fn insertable_at(text: Str, position: [Int]) -> Text {
  editor.schema().insertable_at(tree(text), position).join(" ")
}

test "more kinds can be inserted with the help of fillers and wrappers" {
  expect insertable_at("terms(term meaning)", [2]) == "term meaning link text"
  expect insertable_at("section(heading)", [0]) == ""
  expect insertable_at("video", [0]) == ""
  expect insertable_at("doc(paragraph)", [2]) fails NoSuchPosition { position: [2] }
}

test "a kind isn't offered if it would need content that's missing" {
  offered = editor.schema().insertable_at(tree("figure"), [0])
  expect offered == ["image"]
}
