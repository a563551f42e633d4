// A small editor's rules, and what happens when things are pasted into one of its sections.

import allowed { Definition, Node, Rule, Schema }

type Kind = section | heading | paragraph | list | item | figure | image | caption | text
type Rules = Rule<Kind>
type Tree = Node<Kind, Text>

fn editor_schema() -> Schema<Kind> {
  block = Rules.one_of([:paragraph, :list, :figure])
  words = Rules.one(:text).zero_or_more()
  Schema<Kind>.new([
    Definition { kind: :section, children: Rules.one(:heading).then(block.zero_or_more()) },
    Definition { kind: :heading, children: words },
    Definition { kind: :paragraph, children: words },
    Definition { kind: :list, children: Rules.one(:item).one_or_more() },
    Definition { kind: :item, children: Rules.one(:paragraph).repeat(1, 3) },
    Definition { kind: :figure, children: Rules.one(:image).then(Rules.one(:caption)) },
    Definition { kind: :caption, children: words },
    Definition { kind: :image, needs_content: true },
    Definition { kind: :text, needs_content: true },
  ])
}

fn outline(node: Tree) -> Text {
  if node.content is some(content) { return "{node.kind} '{content}'" }
  if node.children.is_empty() { return "{node.kind}" }
  "{node.kind}({node.children.map(outline).join(", ")})"
}

fn paste(schema: Schema<Kind>, edit page: Tree, position: [Int], pasted: [Tree]) {
  Console.print("Paste {pasted.map(outline).join(", ")} at {position}")

  // The page is copied so that it's still there if the paste is refused.
  insertion = schema.insert(copy page, position, pasted) catch refusal {
    Console.print("  Refused: {refusal}")
    return
  }

  page = insertion.tree
  Console.print("  {outline(page)}")
}

fn main() {
  schema = editor_schema()
  var page = schema.filler<Text>(:section) else panic("a section needs no content")
  Console.print("A new page: {outline(page)}")
  Console.print("Allowed after the heading: {schema.allowed_at(page, [1])}")
  Console.print("With wrappers and fillers: {schema.insertable_at(page, [1])}")

  item = Tree { kind: :item, children: [Tree { kind: :paragraph }] }
  paste(schema, edit page, [1], [Tree { kind: :image, content: "heron.png" }])
  paste(schema, edit page, [2], [Tree { kind: :text, content: "Bring:" }, item, item])

  // A caption would need an image, and only the user can supply one.
  paste(schema, edit page, [1], [Tree { kind: :caption }])
}
