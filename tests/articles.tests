// Flat articles that are pasted where sections can have subsections.

import allowed { Definition, Rule, Schema }
import ./editor { Tree, define, nodes, one, tree }

// A schema in which a section has this rule.
fn sections_of(rule: Rule<Text>) -> Schema<Text> {
  Schema<Text>.new([
    define("doc", one("section").one_or_more()),
    define("section", rule),
    define("heading", one("text").zero_or_more()),
    define("paragraph", one("text").zero_or_more()),
    Definition { kind: "text", needs_content: true },
  ])
}

fn article() -> Schema<Text> {
  sections_of(
    one("heading").then(one("paragraph").zero_or_more()).then(one("section").zero_or_more())
  )
}

fn any_mix() -> Schema<Text> {
  sections_of(one("heading").then(Rule<Text>.one_of(["paragraph", "section"]).zero_or_more()))
}

fn page() -> Tree {
  tree("doc(section(heading(text:h) paragraph(text:a text:b) paragraph(text:c)))")
}

fn chapter(paragraphs: Size) -> Text { "heading(text:x)" + " paragraph(text:y)".repeat(paragraphs) }

fn chapters(count: Size, paragraphs: Size) -> List<Tree> {
  nodes("{chapter(paragraphs)} ".repeat(count))
}

test "300 chapters fit at a caret" {
  result = each(article(), any_mix()).paste_at_caret(page(), [0, 1, 1], chapters(300, 9))
  expect result.wrappers.size == 299 and result.splits.size == 2 and result.fillers.is_empty()
  expect result.tree.children.last()
    == tree("section({chapter(9)} paragraph(text:b) paragraph(text:c))")
}

test "chapters of any length become sections between others" {
  (count, paragraphs) = each((300, 9), (4, 249))
  result = article().insert(page(), [1], chapters(count, paragraphs))
  expect result.tree.children
    == page().children + List.filled(count, tree("section({chapter(paragraphs)})"))
  expect result.wrappers == List<List<Int>>.filled_by(count, at => [at + 1])
    and result.fillers.is_empty()
}
