import allowed { Definition, Rule, Schema }
import ./support/editor
import ./support/notation { define, one, show }

fn filler(schema: Schema<Text>, kind: Str) -> Text? {
  node = try schema.filler<Text>(kind)
  schema.check(node)
  show(node)
}

test "a filler has just what its rule requires" {
  expect filler(editor.schema(), "doc") == "doc(paragraph)"
  expect filler(editor.schema(), "table") == "table(row(cell(paragraph) cell(paragraph)))"
}

test "there's no filler for a kind that needs content, or has to hold one that does" {
  expect filler(editor.schema(), each("image", "link", "figure", "video")) is none
}

test "a choice is filled by its smallest option, and then by the kind that's defined first" {
  schema = Schema<Text>.new([
    define("box", Rule<Text>.one_of(["box", "picture", "pair", "second", "first"])),
    Definition { kind: "picture", needs_content: true },
    define("pair", one("first").exactly(2)),
    define("first"),
    define("second"),
  ])

  expect filler(schema, "box") == "box(first)"
}

test "a huge count of something optional is filled by nothing" {
  schema = Schema<Text>.new([define("box", one("box").optional().exactly(Int.max_value()))])
  expect filler(schema, "box") == "box"
}

test "a kind whose required children never end is refused" {
  expect Schema<Text>.new([
    define("egg", one("hen")),
    define("hen", one("egg").one_or_more()),
  ]) fails :impossible("egg")
}

test "so is one that no memory could hold" {
  doubling = List.filled_by(70, level => define("k{level}", one("k{level + 1}").exactly(2)))
  expect Schema<Text>.new(doubling + [define("k70")]) fails :impossible("k0")
  expect Schema<Text>.new([
    define("box", one("a").exactly(Int.max_value())),
    define("a"),
  ]) fails :impossible("box")
}
