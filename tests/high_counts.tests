// Rules with high counts, which the search's look-ahead is too small to keep track of.

import allowed { Obstacle, Rule, Schema }
import random
import ./support/notation { Tree, define, many, nodes, one, tree }

// A document whose containers all hold each other, with this limit on each list of children.
fn limited_to(most: Int) -> Schema<Text> {
  block = Rule<Text>.one_of(["paragraph", "quote", "table"])
  Schema<Text>.new([
    define("doc", block.repeat(1, most).then(one("footer").optional())),
    define("paragraph"),
    define("quote", block.repeat(1, most)),
    define("table", one("header").optional().then(one("row").repeat(1, most))),
    define("row", block.repeat(1, most)),
    define("header"),
    define("footer"),
  ])
}

test "a limit that's never reached doesn't slow a paste" {
  insertion = limited_to(1_000_000).insert(tree("doc(paragraph)"), [1], many(1000, "header"))
  expect insertion.wrappers.size == 1000 and insertion.fillers.size == 1000
}

test "nor does it slow a refusal" {
  pasted = many(1000, "paragraph") + many(2, "footer")
  expect limited_to(1_000_000).insert(tree("doc(paragraph)"), [1], pasted) fails :no_fit(Obstacle {
    index: 1001,
    ..,
  })
}

test "a huge count in a part that isn't used doesn't hold up a refusal" {
  rule = one("a").exactly(Int.max_value()).optional().then(one("b").optional())
  schema = Schema<Text>.new([define("box", rule), define("a"), define("b")])

  // `stet test --thorough` tries this again with damaged input, such as "a". That uses the huge
  // count, so it runs until the limit. The default would take so long that it looks endless.
  limit = 1_000_000
  expect schema.insert(tree("box"), [0], nodes("b b"), limit) fails :no_fit(Obstacle {
    index: 1,
    ..,
  })

  expect schema.insert(tree("box"), [0], nodes("a"), limit) fails :too_costly([0])
}

test "a full parent refuses a long paste at once" {
  full = Tree { kind: "quote", children: many(300, "paragraph") }
  expect limited_to(300).insert(full, [1], many(1000, "paragraph")) fails :no_fit(Obstacle {
    index: 0,
    expected: [],
    ..,
  })
}

test "and does so whatever is pasted, and wherever" {
  var rng = random.new(1)
  schema = limited_to(300)
  contents = nodes("paragraph quote(paragraph) table(row(paragraph)) row(paragraph) header")
  for parent in nodes("doc(paragraph) quote(paragraph) table(row(paragraph))") {
    full = Tree { kind: parent.kind, children: List.filled(300, parent.children[0]) }
    for _ in 0..5 {
      mix = List.filled_by(1 + rng.below(3), _ => contents[rng.below(contents.size)])
      pasted = List.filled_by(1000, _ => mix[rng.below(mix.size)])
      expect schema.insert(full, [rng.between(1, 299)], pasted) fails :no_fit(Obstacle {
        index: 0,
        ..,
      })
    }
  }
}
