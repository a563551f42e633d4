// Rules with high counts, which the search's look-ahead is too small to keep track of.

import allowed { Definition, Node, Rule, Schema }
import ./editor { Tree, define, one, tree }

// A document whose containers all hold each other, with this limit on each list of children.
fn limited_to(most: Int) -> Schema<Text> {
  block = Rule<Text>.one_of(["paragraph", "quote", "table"])
  Schema<Text>.new([
    define("doc", block.repeat(1, most).then(one("footer").optional())),
    define("paragraph"),
    define("quote", block.repeat(1, most)),
    define("table", one("header").optional().then(one("row").repeat(1, most))),
    define("row", block.repeat(1, most)),
    define("header"),
    define("footer"),
  ])
}

fn many(count: Size, kind: Str) -> List<Tree> { List.filled(count, Tree { kind }) }

test "a limit that's never reached doesn't slow a paste" {
  insertion = limited_to(1_000_000).insert(tree("doc(paragraph)"), [1], many(1000, "header"))
  expect insertion.wrappers.size == 1000 and insertion.fillers.size == 1000
}

test "nor does it slow a refusal" {
  pasted = many(1000, "paragraph") + many(2, "footer")
  expect limited_to(1_000_000).insert(tree("doc(paragraph)"), [1], pasted) fails :no_fit(
    allowed.Obstacle { index: 1001, .. }
  )
}

test "a huge count in a part that isn't used doesn't hold up a refusal" {
  rule = one("a").exactly(Int.max_value()).optional().then(one("b").optional())
  schema = Schema<Text>.new([define("box", rule), define("a"), define("b")])
  expect editor.paste(schema, "box", [0], "b b") fails :no_fit(allowed.Obstacle { index: 1, .. })
}

test "a full parent refuses a long paste at once" {
  full = Tree { kind: "quote", children: many(300, "paragraph") }
  expect limited_to(300).insert(full, [1], many(1000, "paragraph")) fails :no_fit(allowed.Obstacle {
    index: 0,
    expected: [],
    ..,
  })
}
