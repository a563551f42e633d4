// Rules with two limits, by which a long list of children can be counted in many ways.

import allowed { Definition, Rule, Schema }
import ./editor { Tree, define, nodes, one, tree }

fn block() -> Rule<Text> { Rule<Text>.one_of(["paragraph", "figure"]) }

// A doc with this rule, then any other kinds, and then those that a page holds.
fn doc_of(rule: Rule<Text>, others: [Definition<Text>] = []) -> Schema<Text> {
  texts = one("text").zero_or_more()
  Schema<Text>.new(
    [define("doc", rule)] + others + [
      define("paragraph", texts),
      define("header", texts),
      define("footer", texts),
      define("figure", one("image")),
      Definition { kind: "text", needs_content: true },
      Definition { kind: "image", needs_content: true },
    ]
  )
}

fn page(most_blocks: Int) -> Rule<Text> {
  one("header").optional().then(block().repeat(1, most_blocks)).then(one("footer").optional())
}

fn pages() -> Schema<Text> { doc_of(page(20).repeat(1, 50)) }

fn side_by_side() -> Schema<Text> {
  blocks = block().repeat(0, 1000)
  doc_of(blocks.then(one("toc").optional()).then(blocks), [define("toc")])
}

fn paragraphs(count: Size) -> Tree {
  Tree { kind: "doc", children: List.filled(count, tree("paragraph")) }
}

fn expect_figure(schema: Schema<Text>, count: Size) {
  at = count / 2
  var due = paragraphs(count)
  due.children.insert(at, tree("figure(image:i)"))
  inserted = schema.insert(paragraphs(count), [at], nodes("image:i"))
  expect inserted.tree == due and inserted.wrappers == [[at]]
  pasted = schema.paste_at_caret(paragraphs(count), [at], nodes("image:i"))
  expect pasted.tree == due and pasted.wrappers == [[at]]
}

test "an image goes in a figure, among pages that are half full" { expect_figure(pages(), 500) }
test "and between two limits that are side by side" { expect_figure(side_by_side(), 1500) }

test "a doc whose pages are all full lists only the kinds that take no room" {
  var full = paragraphs(1000)
  full.children[500] = tree("paragraph(text:a text:b)")
  expect pages().pasteable_at(full, [500, 1]) == ["text"]
  expect pages().insertable_at(full, [500]) == ["header", "footer", "text"]
}

test "one with some room left lists every kind but its own" {
  expect pages().insertable_at(paragraphs(900), [450])
    == ["paragraph", "header", "footer", "figure", "text", "image"]
  expect side_by_side().insertable_at(paragraphs(1900), [950])
    == ["toc", "paragraph", "figure", "text", "image"]
}
