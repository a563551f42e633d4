// The kinds that an Insert menu could offer at a caret.

import allowed { Definition, NoSuchPosition, Schema }
import ./support/notation { define, one, tree }
import ./support/writer

fn all_but(kinds: [Text]) -> List<Text> {
  writer.schema().kinds().filter(kind => not kinds.has(kind))
}

test "in a paragraph, any kind can be pasted but the root's" {
  expect writer.schema().pasteable_at(writer.page(), [0, 1, 1]) == all_but(["doc"])
  expect writer.schema().insertable_at(writer.page(), [0, 1, 1]) == ["link", "text"]
}

test "a kind that's never split keeps a paste inside it, except at its edges" {
  schema = writer.schema()
  expect schema.pasteable_at(writer.one_cell(), [0, 1, 0, 0, 0, 1])
    == all_but(["doc", "section", "heading"])
  expect schema.pasteable_at(writer.one_cell(), [0, 1, 0, 0, 0, each(0, 2)]) == all_but(["doc"])
}

test "so does a kind that needs content" {
  expect writer.schema().pasteable_at(writer.one_link(), [0, 1, 0, 1]) == ["text"]
  expect writer.schema().pasteable_at(writer.one_link(), [0, 1, 0, 2]) == all_but(["doc"])
}

test "a node can only be split if both halves can be made valid" {
  schema = Schema<Text>.new([
    define("box", one("figure").zero_or_more()),
    define("figure", one("image").then(one("caption"))),
    define("caption"),
    Definition { kind: "image", needs_content: true },
  ])

  // The second half has no image, unless that's what is pasted.
  expect schema.pasteable_at(tree("box(figure(image:1 caption))"), [0, 1]) == ["image"]
}

test "nothing is listed at a bad position, or in a kind that isn't defined" {
  expect writer.schema().pasteable_at(writer.page(), [0, 9]) fails NoSuchPosition { .. }
  expect writer.schema().pasteable_at(writer.with_blocks("video"), [0, 1, 0]).is_empty()
}
