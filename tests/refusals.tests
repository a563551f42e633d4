import allowed { Definition, Obstacle, Rule, Schema }
import ./support/editor
import ./support/notation { define, one, paste }

fn refusal(text: Str, position: [Int], pasted: Str) -> Text {
  paste(editor.schema(), text, position, pasted) catch problem { "{problem}" }
}

test "a refusal says which pasted node doesn't fit, and what was expected" {
  expect refusal("doc(paragraph)", [0, 0], "text:1 paragraph text:2")
    == "the paste doesn't fit at [0, 0]: at its node 1, expected link or text but found paragraph"
}

test "the paste is blamed, and not the children that come after it" {
  expect refusal("section(heading paragraph)", [0], "paragraph")
    == "the paste doesn't fit at [0]: at its node 0, expected nothing more but found paragraph"
  expect refusal("row(cell(paragraph) cell(paragraph) cell(paragraph))", [0], "cell(paragraph)")
    == "the paste doesn't fit at [0]: at its node 0, expected nothing more but found cell"
}

test "a paste that lacks content is told what's missing" {
  schema = Schema<Text>.new([
    define("box", one("figure").zero_or_more()),
    define("figure", one("title").then(one("image"))),
    define("title"),
    Definition { kind: "image", needs_content: true },
  ])

  expect paste(schema, "box", [0], "title") fails :no_fit(Obstacle {
    position: [0],
    index: 1,
    found: none,
    expected: ["image"],
  })
}

test "a parent that no paste could mend is reported as invalid" {
  expect refusal("section(paragraph heading)", [2], "paragraph")
    == "the tree isn't valid: at [0], expected heading but found paragraph"
  expect refusal("doc(video)", [0], "paragraph").ends_with("but found video")
}

test "an invalid paste is reported as that" {
  expect refusal("doc(paragraph)", [1], "list")
    == "the paste isn't valid: at [0, 0], expected item but found nothing"
}

test "kinds that take a wrapper are expected too, once an earlier pasted node needs one" {
  schema = Schema<Text>.new([
    define("box", one("bag").zero_or_more()),
    define("bag", one("a")),
    define("a"),
  ])

  expect paste(schema, "box", [0], "bag(a) box") fails :no_fit(Obstacle { expected: ["bag"], .. })

  expect paste(schema, "box", [0], "a box") fails :no_fit(Obstacle { expected: ["bag", "a"], .. })
}

test "an invalid parent is reported at its first mismatch, even if the paste would mend that one" {
  expect refusal("section(paragraph quote(paragraph))", [0], "heading")
    == "the tree isn't valid: at [0], expected heading but found paragraph"
}
