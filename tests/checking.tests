import allowed { Mismatch, Node, Schema }
import ./support/editor
import ./support/notation { Tree, define, one, tree }

fn verdict(text: Str) -> Text {
  editor.schema().check(tree(text)) catch mismatch { return "{mismatch}" }
  "valid"
}

test "a document or a fragment that follows the rules passes" {
  expect verdict("doc(paragraph(text:a) section(heading list(item(paragraph))))") == "valid"
  expect verdict("row(cell(paragraph) cell(paragraph))") == "valid"
}

test "a wrong child is reported with what could have come there" {
  expect verdict("doc(paragraph section(paragraph))")
    == "at [1, 0], expected heading but found paragraph"
  expect verdict("section(heading paragraph video)")
    == "at [2], expected paragraph or list but found video"
}

test "a missing child is reported where it would be" {
  expect verdict("doc(figure(image:a))") == "at [0, 1], expected caption but found nothing"
}

test "a child too many is reported" {
  expect verdict("row(cell cell cell cell)") == "at [3], expected nothing more but found cell"
  expect verdict("paragraph(text:a(text:b))") == "at [0, 0], expected nothing more but found text"
}

test "the first of several mismatches is reported" {
  expect verdict("doc(quote(quote(paragraph)) list list)")
    == "at [1, 0], expected item but found nothing"
}

test "a root of an unknown kind is a mismatch" {
  schema = editor.schema()
  expect schema.check(tree("video")) fails allowed.Mismatch {
    path: [],
    found: "video",
    expected: schema.kinds(),
  }
}

test "a very deep tree is checked" {
  var deep = tree("paragraph")
  for _ in 0..200_000 { deep = Tree { kind: "quote", children: [deep] } }
  editor.schema().check(deep)
}

test "a path leads to a node" {
  doc = tree("doc(paragraph quote(paragraph:a))")
  expect doc.at([1, 0])?.content == "a" and doc.at([])?.kind == "doc"
  expect doc.at([2]) is none and doc.at([-1]) is none and doc.at([0, 0]) is none
}

test "a high least count with a limit is quick to check, however the children could be counted" {
  page = one("header").optional().then(one("paragraph").one_or_more())
  least = each(1000, 500)
  schema = Schema<Text>.new([
    define("doc", page.repeat(least, 1000)),
    define("header"),
    define("paragraph"),
  ])

  paragraph = tree("paragraph")
  long = Tree { kind: "doc", children: List.filled(3000, paragraph) }
  expect schema.check(long) succeeds

  insertion = schema.insert(long, [1500], [paragraph], work_limit: 0)
  expect insertion.tree.children.size == 3001 and insertion.pasted == [[1500]]

  short = Tree { kind: "doc", children: List.filled(least - 1, paragraph) }
  expect schema.check(short) fails Mismatch {
    path: [least - 1],
    found: none,
    expected: ["header", "paragraph"],
  }
}
