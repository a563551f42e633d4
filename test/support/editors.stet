// The schemas that the timed scripts use, and the nodes that they paste.

import allowed { Definition, Node, Rule, Schema }

pub type Kind =
  | doc
  | section
  | heading
  | paragraph
  | list
  | item
  | quote
  | table
  | row
  | cell
  | figure
  | image
  | link
  | text

pub type Tree = Node<Kind, Int>
pub type Rules = Rule<Kind>

// The most children that a list, a table and a row may have.
pub data Limits { items: Int? = none, rows: Int? = none, cells: Int? = none }

// A doc of blocks that can all hold each other.
pub fn editor_schema(
  limits: Limits,
  least_blocks: Int = 1,
  most_blocks: Int? = none,
) -> Schema<Kind> {
  block = Rules.one_of([:paragraph, :list, :quote, :table])
  var definitions: List<Definition<Kind>> = [
    Definition { kind: :doc, children: block.repeat(least_blocks, most_blocks) },
    Definition { kind: :paragraph, children: Rules.one(:text).zero_or_more() },
  ]
  definitions += lists_of(block, limits)
  definitions.push(Definition { kind: :quote, children: block.one_or_more() })
  definitions += tables_of(block, limits)
  definitions.push(Definition { kind: :text, needs_content: true })
  Schema<Kind>.new(definitions)
}

// A word processor's doc, which has sections, figures and links, and no quotes.
pub fn writer_schema(
  limits: Limits = Limits { rows: 100 },
  gives_way: Bool = false,
  has_subsections: Bool = false,
) -> Schema<Kind> {
  block = Rules.one_of([:paragraph, :list, :table, :figure])
  inline = Rules.one_of([:link, :text]).zero_or_more()
  var section = Rules.one(:heading).then(block.one_or_more())
  if has_subsections { section = section.then(Rules.one(:section).zero_or_more()) }
  outer: List<Definition<Kind>> = [
    Definition { kind: :doc, children: Rules.one(:section).one_or_more() },
    Definition { kind: :section, children: section },
    Definition { kind: :heading, children: inline },
    Definition { kind: :paragraph, children: inline, gives_way },
  ]
  inner: List<Definition<Kind>> = [
    Definition { kind: :figure, children: Rules.one(:image) },
    Definition { kind: :image, needs_content: true },
    Definition { kind: :link, children: Rules.one(:text).one_or_more(), needs_content: true },
    Definition { kind: :text, needs_content: true },
  ]
  Schema<Kind>.new(outer + lists_of(block, limits) + tables_of(block, limits) + inner)
}

fn lists_of(block: Rules, limits: Limits) -> List<Definition<Kind>> {
  [
    Definition { kind: :list, children: Rules.one(:item).repeat(1, limits.items) },
    Definition { kind: :item, children: Rules.one(:paragraph).then(block.zero_or_more()) },
  ]
}

fn tables_of(block: Rules, limits: Limits) -> List<Definition<Kind>> {
  [
    Definition { kind: :table, children: Rules.one(:row).repeat(1, limits.rows) },
    Definition {
      kind: :row,
      children: Rules.one(:cell).repeat(1, limits.cells),
      never_split: true,
    },
    Definition { kind: :cell, children: block.one_or_more(), never_split: true },
  ]
}

// Returns the smallest valid node of a kind.
pub fn sample(schema: Schema<Kind>, kind: Kind) -> Tree {
  schema.filler<Int>(kind) else Tree { kind, content: 0 }
}

pub fn samples(schema: Schema<Kind>, kinds: [Kind]) -> List<Tree> {
  kinds.map(kind => sample(schema, kind))
}

// Returns this many kinds, by going through a pattern again and again.
pub fn repeated(pattern: [Kind], size: Size) -> List<Kind> {
  List.filled_by(size, at => pattern[at % pattern.size])
}
