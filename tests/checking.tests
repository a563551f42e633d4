import allowed { Mismatch, Node, Schema }
import ./support/editor
import ./support/notation { Tree, define, many, one, tree }

fn verdict(text: Str) -> Text {
  editor.schema().check(tree(text)) catch mismatch { return "{mismatch}" }
  "valid"
}

test "a document or a fragment that follows the rules passes" {
  expect verdict("doc(paragraph(text:a) section(heading list(item(paragraph))))") == "valid"
  expect verdict("row(cell(paragraph) cell(paragraph))") == "valid"
}

test "a wrong child is reported with what could have come there" {
  expect verdict("doc(paragraph section(paragraph))")
    == "at [1, 0], expected heading but found paragraph"
  expect verdict("section(heading paragraph video)")
    == "at [2], expected paragraph or list but found video"
}

test "a missing child is reported where it would be" {
  expect verdict("doc(figure(image:a))") == "at [0, 1], expected caption but found nothing"
}

test "a child too many is reported" {
  expect verdict("row(cell cell cell cell)") == "at [3], expected nothing more but found cell"
  expect verdict("paragraph(text:a(text:b))") == "at [0, 0], expected nothing more but found text"
}

test "the first of several mismatches is reported" {
  expect verdict("doc(quote(quote(paragraph)) list list)")
    == "at [1, 0], expected item but found nothing"
}

test "a root of an unknown kind is a mismatch" {
  schema = editor.schema()
  expect schema.check(tree("video")) fails allowed.Mismatch {
    path: [],
    found: "video",
    expected: schema.kinds(),
  }
}

test "a very deep tree is checked" {
  var deep = tree("paragraph")
  for _ in 0..200_000 { deep = Tree { kind: "quote", children: [deep] } }
  editor.schema().check(deep)
}

test "a path leads to a node" {
  doc = tree("doc(paragraph quote(paragraph:a))")
  expect doc.at([1, 0])?.content == "a" and doc.at([])?.kind == "doc"
  expect doc.at([2]) is none and doc.at([-1]) is none and doc.at([0, 0]) is none
}

// A doc holds up to 1,000 pages. A page is no node, but an optional header and then paragraphs.
fn paged(least_pages: Int) -> Schema<Text> {
  page = one("header").optional().then(one("paragraph").one_or_more())
  Schema<Text>.new([
    define("doc", page.repeat(least_pages, 1000)),
    define("header"),
    define("paragraph"),
  ])
}

test "a high least count with a limit is quick to check, however the children could be counted" {
  least = each(1000, 500)
  schema = paged(least)
  paragraph = tree("paragraph")
  long = Tree { kind: "doc", children: List.filled(3000, paragraph) }
  expect schema.check(long) succeeds

  insertion = schema.insert(long, [1500], [paragraph], work_limit: 0)
  expect insertion.tree.children.size == 3001 and insertion.pasted == [[1500]]

  short = Tree { kind: "doc", children: List.filled(least - 1, paragraph) }
  expect schema.check(short) fails Mismatch {
    path: [least - 1],
    found: none,
    expected: ["header", "paragraph"],
  }
}

fn doc_with(count: Size, children: Str) -> Tree {
  Tree { kind: "doc", children: many(count, children) }
}

test "exactly 1,000 pages pass with or without their headers, and one more doesn't" {
  expect paged(1000).check(doc_with(1000, each("paragraph", "header paragraph"))) succeeds
  expect paged(1000).check(doc_with(1001, "header paragraph")) fails Mismatch {
    path: [2000],
    found: "header",
    expected: ["paragraph"],
  }
}

test "a doc that's one page short is completed by an empty paste" {
  insertion = paged(1000).insert(doc_with(999, "paragraph"), [400], List<Tree>())
  expect insertion.tree == doc_with(1000, "paragraph") and insertion.fillers == [[400]]
}
