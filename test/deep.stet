// Whoever supplies a tree chooses how deep it is, so no call may need stack for each level. This is
// a script because it's the built program that runs out.

import allowed { Definition, Node, Rule, Schema }

type Kind = quote | paragraph | text
type Tree = Node<Kind, Int>

const depth = 1_000_000

fn quoting(gives_way: Bool = false) -> Schema<Kind> {
  Schema<Kind>.new([
    Definition { kind: :quote, children: Rule<Kind>.one_of([:quote, :paragraph]).one_or_more() },
    Definition { kind: :paragraph, children: Rule<Kind>.one(:text).zero_or_more(), gives_way },
    Definition { kind: :text, needs_content: true },
  ])
}

// Returns a node of this kind inside `depth` quotes.
fn buried(kind: Kind) -> Tree {
  var tree = Tree { kind }
  for _ in 0..depth { tree = Tree { kind: :quote, children: [tree] } }
  tree
}

fn bottom() -> List<Int> { List.filled(depth, 0) }

fn inserts_at_the_bottom(schema: Schema<Kind>) -> Bool {
  insertion = schema.insert(buried(:paragraph), bottom(), [Tree { kind: :text, content: 1 }])
  insertion.tree.at(bottom() + [0])?.content == 1
}

fn pastes_a_deep_node(schema: Schema<Kind>) -> Bool {
  insertion = schema.insert(Tree { kind: :quote }, [0], [buried(:paragraph)])
  insertion.tree.at([0] + bottom())?.kind == :paragraph
}

fn lists_kinds_at_the_bottom(schema: Schema<Kind>) -> Bool {
  tree = buried(:paragraph)
  schema.allowed_at(tree, bottom()) == [:quote, :paragraph]
    and schema.insertable_at(tree, bottom()) == schema.kinds()
}

fn finds_a_mismatch_at_the_bottom(schema: Schema<Kind>) -> Bool {
  schema.check(buried(:text)) catch mismatch { return mismatch.path == bottom() }
  false
}

// The tree is used afterward, so `insert` is given a copy.
fn refuses_at_the_bottom(schema: Schema<Kind>) -> Bool {
  tree = buried(:paragraph)
  _ = schema.insert(tree, bottom() + [0], [Tree { kind: :paragraph }]) catch refusal {
    return refusal is :no_fit(_) and tree.at(bottom()) is not none
  }

  false
}

fn pastes_at_a_caret_at_the_bottom(schema: Schema<Kind>) -> Bool {
  caret = bottom() + [0]
  result = schema.paste_at_caret(buried(:paragraph), caret, [
    Tree { kind: :quote, children: [Tree { kind: :paragraph }] },
  ])
  result.pasted == [bottom()[1..] + [1]]
    and schema.pasteable_at(result.tree, caret) == schema.kinds()
}

fn removes_a_blank_at_the_bottom() -> Bool {
  pasted = Tree { kind: :paragraph, content: 1 }
  result = quoting(gives_way: true).paste_at_caret(buried(:paragraph), bottom() + [0], [pasted])
  result.tree.at(bottom()) == pasted
    and result.pasted == [bottom()]
    and result.removed?.old_path == bottom()
}

fn main() {
  schema = quoting()
  if not pastes_a_deep_node(schema) { panic("a deep node wasn't pasted whole") }
  if not lists_kinds_at_the_bottom(schema) { panic("the wrong kinds were listed at the bottom") }
  if not finds_a_mismatch_at_the_bottom(schema) { panic("a mismatch at the bottom wasn't found") }
  if not refuses_at_the_bottom(schema) { panic("a paste at the bottom wasn't refused") }
  if not pastes_at_a_caret_at_the_bottom(schema) { panic("a paste didn't leave the bottom node") }
  if not removes_a_blank_at_the_bottom() { panic("a blank at the bottom didn't give way") }
  if not inserts_at_the_bottom(schema) { panic("a paste didn't go in at the bottom") }
}
