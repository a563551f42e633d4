// Flat articles that are pasted where sections can have subsections.

import allowed { Definition, Mismatch, Removal, Rule, Schema, Split }
import random { Rng }
import ./support/notation { Tree, define, many, nodes, one, show, tree }

// A schema in which a section has this rule, with any other kinds at the end.
fn sections_of(rule: Rule<Text>, others: [Definition<Text>] = []) -> Schema<Text> {
  Schema<Text>.new(
    [
      define("doc", one("section").one_or_more()),
      define("section", rule),
      define("heading", one("text").zero_or_more()),
      Definition { kind: "paragraph", children: one("text").zero_or_more(), gives_way: true },
      Definition { kind: "text", needs_content: true },
    ] + others
  )
}

fn article() -> Schema<Text> {
  sections_of(
    one("heading").then(one("paragraph").zero_or_more()).then(one("section").zero_or_more())
  )
}

fn any_mix() -> Schema<Text> {
  sections_of(one("heading").then(Rule<Text>.one_of(["paragraph", "section"]).zero_or_more()))
}

fn page() -> Tree {
  tree("doc(section(heading(text:h) paragraph(text:a text:b) paragraph(text:c)))")
}

fn chapter(paragraphs: Size) -> Text { "heading(text:x)" + " paragraph(text:y)".repeat(paragraphs) }

fn chapters(count: Size, paragraphs: Size) -> List<Tree> { many(count, chapter(paragraphs)) }

test "300 chapters fit at a caret" {
  result = each(article(), any_mix()).paste_at_caret(page(), [0, 1, 1], chapters(300, 9))
  expect result.wrappers.size == 299 and result.splits.size == 2 and result.fillers.is_empty()
  expect result.tree.children.last()
    == tree("section({chapter(9)} paragraph(text:b) paragraph(text:c))")
}

test "chapters of any length become sections between others" {
  (count, paragraphs) = each((300, 9), (4, 249))
  result = article().insert(page(), [1], chapters(count, paragraphs))
  expect result.tree.children
    == page().children + List.filled(count, tree("section({chapter(paragraphs)})"))
  expect result.wrappers == List<List<Int>>.filled_by(count, at => [at + 1])
    and result.fillers.is_empty()
}

test "pasted headings start sections beside the one that they split" {
  result = article().paste_at_caret(page(), [0, 1, 1], chapters(3, 1))
  expect show(result.tree)
    == "doc(section(heading(text:h) paragraph(text:a)) section({chapter(1)}) section({chapter(1)}) "
      + "section({chapter(1)} paragraph(text:b) paragraph(text:c)))"
  expect result.wrappers == [[1], [2]]
}

test "however many there are, and however long their chapters" {
  schema = each(article(), any_mix())
  (count, paragraphs) = each((300, 9), (4, 249))
  sections = schema.paste_at_caret(page(), [0, 1, 1], chapters(count, paragraphs)).tree.children
  expect sections.size == count + 1
  expect sections[0] == tree("section(heading(text:h) paragraph(text:a))")
  expect sections[1..count] == List.filled(count - 1, tree("section({chapter(paragraphs)})"))
}

test "a long run of headings alone starts sections side by side too" {
  result = article().paste_at_caret(page(), [0, 1, 1], many(70, "heading(text:x)"))
  expect result.tree.children
    == nodes("section(heading(text:h) paragraph(text:a))")
      + many(69, "section(heading(text:x))")
      + nodes("section(heading(text:x) paragraph(text:b) paragraph(text:c))")
  expect result.wrappers == List<List<Int>>.filled_by(69, at => [at + 1])
  expect result.splits.size == 2 and result.fillers.is_empty()
}

test "headings start subsections if the paste doesn't leave the section" {
  result = article().paste_at_caret(page(), [0, 2, 1], chapters(3, 1))
  expect result.wrappers == [[0, 3], [0, 4], [0, 5]] and result.splits.is_empty()
}

test "a caret in a subsection can still give mixed levels, since that takes fewer wrappers" {
  before = tree("doc(section(heading:h section(heading:i paragraph(text:a text:b))))")
  result = article().paste_at_caret(before, [0, 1, 1, 1], nodes("heading:1 heading:2 heading:3"))
  expect show(result.tree)
    == "doc(section(heading:h section(heading:i paragraph(text:a))) section(heading:1) "
      + "section(heading:2 section(heading:3 paragraph(text:b))))"
}

test "headings go beside, even if a later kind of wrapper could have kept them inside" {
  blocks = Rule<Text>.one_of(["paragraph", "aside"]).zero_or_more()
  schema = sections_of(one("heading").then(blocks).then(one("section").zero_or_more()), [
    define("aside", one("heading").then(one("paragraph").zero_or_more())),
  ])

  expect schema.paste_at_caret(page(), [0, 1, 1], chapters(3, 1))
    == article().paste_at_caret(page(), [0, 1, 1], chapters(3, 1))
}

test "a blank gives way to chapters, which go beside the section that it was in" {
  before = tree("doc(section(heading(text:h) paragraph(text:a) paragraph paragraph(text:c)))")
  result = article().paste_at_caret(before, [0, 2, 0], chapters(3, 1))
  expect show(result.tree)
    == "doc(section(heading(text:h) paragraph(text:a)) section({chapter(1)}) section({chapter(1)}) "
      + "section({chapter(1)} paragraph(text:c)))"
  expect result.wrappers == [[1], [2]] and result.fillers.is_empty()
  expect result.splits == [Split { first: [0], second: [3] }]
  expect result.removed == Removal { node: tree("paragraph"), old_path: [0, 2], position: [0, 2] }
}

test "a section that lacks its heading refuses a paste in another, though the menus list kinds" {
  schema = article()
  broken = tree("doc(section(heading(text:h) paragraph(text:a text:b)) section(paragraph(text:c)))")
  caret = [0, 1, 1]
  expect schema.allowed_at(broken, caret) == ["text"]
  expect schema.insertable_at(broken, caret) == ["text"]
  expect schema.pasteable_at(broken, caret) == ["section", "heading", "paragraph", "text"]

  mismatch = Mismatch<Text> { path: [1, 0], found: "paragraph", expected: ["heading"] }
  expect schema.insert(broken, caret, nodes("text:x")) fails :invalid_tree(mismatch)
  expect schema.paste_at_caret(broken, caret, nodes("text:x")) fails :invalid_tree(mismatch)
}

// A schema of sections, with lists and figures among their blocks. A section is marked by a heading
// at its start, or else at its end.
fn random_schema(edit rng: Rng, is_marked_at_end: Bool) -> Schema<Text> {
  block = Rule<Text>.one_of(["paragraph", "list", "figure"])
  body = if rng.chance(0.5) {
    block.zero_or_more().then(one("section").zero_or_more())
  } else {
    Rule<Text>.choice([block, one("section")]).zero_or_more()
  }

  heading = if rng.chance(0.7) { one("heading") } else { one("heading").optional() }
  Schema<Text>.new([
    define("doc", one("section").one_or_more()),
    define(
      "section",
      if is_marked_at_end { body.then(one("heading")) } else { heading.then(body) },
    ),
    define("heading"),
    define("paragraph", one("text").zero_or_more()),
    define("list", one("paragraph").one_or_more()),
    define("figure", one("image")),
    Definition { kind: "image", needs_content: true },
    Definition { kind: "text", needs_content: true },
  ])
}

test "an article's work is in proportion to its size, whatever its sections' rule and its spread" {
  set_time_limit(120s)
  var rng = random.new(1)
  for _ in 0..20 {
    is_marked_at_end = rng.chance(0.25)
    schema = random_schema(edit rng, is_marked_at_end)
    blocks = nodes(if is_marked_at_end { "paragraph" } else { "paragraph list(paragraph) image:i" })
    longest = 1 << rng.between(1, 8)
    var pasted = List<Tree>()
    while pasted.size < 1000 {
      body = List.filled_by(rng.below(longest), _ => blocks[rng.below(rng.between(1, blocks.size))])
      pasted += if is_marked_at_end { body + nodes("heading") } else { nodes("heading") + body }
    }

    // Each heading takes a section and each image a figure, but a half can stand in for a section.
    wrappers = pasted.count(node => node.kind == "heading" or node.kind == "image")
    line = "paragraph(text:a text:b)"
    before = tree(
      if is_marked_at_end { "doc(section({line} heading))" } else { "doc(section(heading {line}))" }
    )
    expect schema.insert(before, [1], pasted, 50_000 * pasted.size).wrappers.size == wrappers
    caret = [0, if is_marked_at_end { 0 } else { 1 }, 1]
    expect schema.paste_at_caret(before, caret, pasted, 200_000 * pasted.size).wrappers.size
      == wrappers - 1
  }
}

test "a paste that nests both ways isn't slowed by what helps an article" {
  brackets = Rule<Text>.sequence([one("mark"), one("group"), one("mark")])
  schema = Schema<Text>.new([
    define("doc", one("box").one_or_more()),
    define("box", Rule<Text>.one_of(["pair", "group"]).zero_or_more()),
    define("pair", one("group").exactly(2).then(one("doc")).one_or_more()),
    define("group", Rule<Text>.choice([brackets, one("group"), one("mark")])),
    define("mark"),
  ])

  pair = tree("pair(group(mark) group(mark) doc(box))")
  insertion = schema.insert(pair, [3], nodes("mark ".repeat(346)), 300_000_000)
  expect insertion.wrappers.size == 173
}
