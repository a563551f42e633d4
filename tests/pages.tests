// Rules with two limits, by which a long list of children can be counted in many ways.

import allowed { Definition, Obstacle, Rule, Schema }
import random { Rng }
import ./support/notation { Tree, define, nodes, one, tree }

fn block() -> Rule<Text> { Rule<Text>.one_of(["paragraph", "figure"]) }

// A doc with this rule, then any other kinds, and then those that a page holds.
fn doc_of(rule: Rule<Text>, others: [Definition<Text>] = []) -> Schema<Text> {
  texts = one("text").zero_or_more()
  Schema<Text>.new(
    [define("doc", rule)] + others + [
      define("paragraph", texts),
      define("header", texts),
      define("footer", texts),
      define("figure", one("image")),
      Definition { kind: "text", needs_content: true },
      Definition { kind: "image", needs_content: true },
    ]
  )
}

fn page(most_blocks: Int) -> Rule<Text> {
  one("header").optional().then(block().repeat(1, most_blocks)).then(one("footer").optional())
}

fn pages() -> Schema<Text> { doc_of(page(20).repeat(1, 50)) }

fn side_by_side() -> Schema<Text> {
  blocks = block().repeat(0, 1000)
  doc_of(blocks.then(one("toc").optional()).then(blocks), [define("toc")])
}

fn paragraphs(count: Size) -> Tree {
  Tree { kind: "doc", children: List.filled(count, tree("paragraph")) }
}

fn expect_figure(schema: Schema<Text>, count: Size) {
  at = count / 2
  var due = paragraphs(count)
  due.children.insert(at, tree("figure(image:i)"))
  inserted = schema.insert(paragraphs(count), [at], nodes("image:i"))
  expect inserted.tree == due and inserted.wrappers == [[at]]
  pasted = schema.paste_at_caret(paragraphs(count), [at], nodes("image:i"))
  expect pasted.tree == due and pasted.wrappers == [[at]]
}

test "an image goes in a figure, among pages that are half full" { expect_figure(pages(), 500) }
test "and between two limits that are side by side" { expect_figure(side_by_side(), 1500) }

test "a doc whose pages are all full lists only the kinds that take no room" {
  var full = paragraphs(1000)
  full.children[500] = tree("paragraph(text:a text:b)")
  expect pages().pasteable_at(full, [500, 1]) == ["text"]
  expect pages().insertable_at(full, [500]) == ["header", "footer", "text"]
}

test "a text goes in a new header between two full pages, and nowhere inside one" {
  full = paragraphs(1000)
  expect pages().allowed_at(full, [500]) == ["header", "footer"]
  var due = copy full
  due.children.insert(500, tree("header(text:x)"))
  insertion = pages().insert(full, [500], nodes("text:x"))
  expect insertion.tree == due and insertion.wrappers == [[500]] and insertion.fillers.is_empty()

  expect pages().allowed_at(full, [510]).is_empty()
    and pages().insertable_at(full, [510]).is_empty()
  expect pages().insert(full, [510], nodes("text:x")) fails :no_fit(Obstacle {
    position: [510],
    index: 0,
    found: "text",
    expected: [],
  })
}

test "a doc with some room left lists every kind but its own" {
  expect pages().insertable_at(paragraphs(900), [450])
    == ["paragraph", "header", "footer", "figure", "text", "image"]
  expect side_by_side().insertable_at(paragraphs(1900), [950])
    == ["toc", "paragraph", "figure", "text", "image"]
}

// Returns a rule with several limits, and how many blocks it has room for.
fn random_rule(edit rng: Rng) -> (Rule<Text>, Size) {
  (few, several, many) = (rng.between(4, 8), rng.between(17, 30), rng.between(260, 400))
  toc = one("toc").optional()
  match rng.below(5) {
    0 => (page(several).repeat(rng.between(1, 3), 40), several * 40)
    1 => (page(few).repeat(1, many / 2), few * (many / 2))
    2 => (toc.then(page(several).repeat(1, few)).repeat(1, 6), several * few * 6)
    3 => (Rule<Text>.choice([block().repeat(1, few), page(several)]).repeat(1, 40), several * 40)
    else => (Rule<Text>.sequence([page(many), toc, page(300), toc, page(many)]), 2 * many + 300)
  }
}

test "the work is in proportion to the children, whatever the limits and however full they are" {
  set_time_limit(120s)
  var rng = random.new(1), accepted = 0, refused = 0
  for _ in 0..30 {
    (rule, room) = random_rule(edit rng)
    schema = doc_of(rule, [define("toc")])
    count = if rng.chance(0.4) { room - rng.below(2) } else { rng.between(room / 2, room) }
    var doc = paragraphs(count)
    if rng.chance(0.5) { doc.children.insert(0, tree("header")) }
    at = rng.between(1, count)
    size = if rng.chance(0.7) { 1 } else { rng.between(2, 80) }

    // Each image needs a figure, so it fits just where that would.
    var due = copy doc
    for _ in 0..size { due.children.insert(at, tree("figure(image:i)")) }
    images = List.filled(size, tree("image:i"))
    if count + size <= room {
      expect schema.insert(doc, [at], images, 300_000 * count).tree == due
      accepted += 1
    } else if size == 1 {
      expect schema.insert(doc, [at], images, 1_000_000 * count) fails :no_fit(_)
      refused += 1
    }
  }

  expect accepted > 10 and refused > 3
}

test "a doc of exactly 1,000 pages is quick to paste into" {
  page_of_any_size = one("header").optional().then(block().one_or_more())
  schema = doc_of(page_of_any_size.repeat(each(1000, 500), 1000))
  var doc = paragraphs(3000)
  expect schema.paste_at_caret(doc, [1505, 0], nodes("image:i"), 200_000_000).wrappers == [[1506]]

  for at in 0..3000 by 10 { doc.children[at] = tree("header") }
  expect schema.insert(doc, [1505], nodes("image:i"), 100_000_000).wrappers == [[1505]]
}
