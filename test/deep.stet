// Whoever supplies a tree chooses how deep it is, so no call may need stack for each level. This is
// a script because it's the built program that runs out.

import allowed { Definition, Node, Rule, Schema }

type Kind = quote | paragraph | text
type Tree = Node<Kind, Int>

const depth = 1_000_000

fn quoting() -> Schema<Kind> {
  Schema<Kind>.new([
    Definition { kind: :quote, children: Rule<Kind>.one_of([:quote, :paragraph]).one_or_more() },
    Definition { kind: :paragraph, children: Rule<Kind>.one(:text).zero_or_more() },
    Definition { kind: :text, needs_content: true },
  ])
}

// Returns a node of this kind inside `depth` quotes.
fn buried(kind: Kind) -> Tree {
  var tree = Tree { kind }
  for _ in 0..depth { tree = Tree { kind: :quote, children: [tree] } }
  tree
}

fn bottom() -> List<Int> { List.filled(depth, 0) }

fn inserts_at_the_bottom(schema: Schema<Kind>) -> Bool {
  insertion = schema.insert(buried(:paragraph), bottom(), [Tree { kind: :text, content: 1 }])
  insertion.tree.at(bottom() + [0])?.content == 1
}

fn main() {
  schema = quoting()
  if not inserts_at_the_bottom(schema) { panic("a paste didn't go in at the bottom") }
}
