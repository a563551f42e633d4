// Runs long pastes at a caret through the built package, under the default limit, and prints how
// long each takes.

import allowed { Schema }
import random
import ./support/editors { Kind, Limits, Tree, repeated, sample, samples, writer_schema }
import ./support/timing { timed }

// How many wrappers, splits and fillers a paste took, or the node that a refusal blames. If a blank
// gave way, just the wrappers are counted.
type Answer = accepted(Size, Size, Size) | gave_way(Size) | no_fit(Size) | too_costly

type Caret { schema: read Schema<Kind>, tree: Tree, position: List<Int> }

// A caret after `index` of a node's children. That's inside the `outer` kinds, which are inside a
// section.
fn caret(schema: read Schema<Kind>, outer: [Kind], children: [Kind], index: Int) -> Caret {
  var nodes = samples(schema, children), position: List<Int> = [index]
  for kind in reverse [Kind.doc, :section] + outer {
    var node = Tree { kind, children: nodes }
    if kind == :section or (kind == :item and node.children[0].kind != :paragraph) {
      node.children.insert(0, sample(schema, if kind == :item { :paragraph } else { :heading }))
      position[position.size - 1] += 1
    }

    nodes = [take node]
    position.push(0)
  }

  Caret { schema, tree: nodes.remove(0), position: position.reversed()[1..] }
}

fn in_paragraph(schema: read Schema<Kind>, outer: [Kind], index: Int = 1) -> Caret {
  caret(schema, outer + [:paragraph], [:text, :text], index)
}

fn Caret.answer(self, pasted: [Tree]) -> Answer {
  result = @schema.paste_at_caret(@tree, @position, pasted) catch refusal {
    return match refusal {
      :no_fit(obstacle) => :no_fit(obstacle.index)
      :too_costly(_) => :too_costly
      else => panic("a case is invalid")
    }
  }

  if result.removed is not none { return :gave_way(result.wrappers.size) }
  :accepted(result.wrappers.size, result.splits.size, result.fillers.size)
}

fn Caret.run(self, title: Str, kinds: [Kind], due: Answer) {
  pasted = samples(@schema, kinds)
  timed(title, () => @answer(pasted) == due)
}

fn mix(kinds: [Kind], size: Size) -> List<Kind> {
  var rng = random.new(1)
  List.filled_by(size, _ => kinds[rng.below(kinds.size)])
}

fn everyday() {
  schema = writer_schema()
  in_text = in_paragraph(schema, [])
  in_item = in_paragraph(schema, [:list, :item])
  pairs = repeated([:item, :paragraph], 10_000)
  in_text.run("10,000 items and paragraphs", pairs, :accepted(5000, 1, 0))
  in_item.run("the same in an item", pairs, :accepted(4998, 3, 0))
  in_paragraph(schema, [:list, :item, :list, :item])
    .run("the same in a nested item", pairs, :accepted(4996, 5, 0))
  in_paragraph(schema, [:table, :row, :cell], index: 2)
    .run("the same at the end of a cell", pairs, :accepted(5000, 0, 0))
  in_text.run("100,000 paragraphs", repeated([:paragraph], 100_000), :accepted(0, 1, 0))

  // Each image takes a wrapper, and so does each run of texts or items.
  mixed = [Kind.table] + mix([:paragraph, :list, :table, :text, :item, :image], 9998) + [Kind.table]
  runs = mixed.chunks_by(kind => kind).count(run => run[0] is :text | :item)
  wrappers = runs + mixed.count(kind => kind == :image)
  in_text.run("10,000 mixed nodes", mixed, :accepted(wrappers, 1, 0))
  in_item.run("refuse a node after those", mixed + [:doc], :no_fit(10_000))
  caret(schema, [], repeated([:paragraph], 100_000), 50_000)
    .run("a heading among 100,000 blocks", [:heading], :accepted(0, 1, 0))
}

fn long_runs() {
  schema = writer_schema()
  in_table = caret(schema, [:table], repeated([:row], 95), 50)
  in_table.run("250 rows into a table of 95", repeated([:row], 250), :accepted(2, 1, 0))
  in_table.run("5,000 rows into it", repeated([:row], 5000), :accepted(49, 1, 0))

  roomy = writer_schema(Limits { items: 300, rows: 1000, cells: 8 })
  caret(roomy, [:list], repeated([:item], 299), 10)
    .run("10,000 items into a list of 299", repeated([:item], 10_000), :accepted(33, 1, 0))
  in_paragraph(roomy, []).run("50,001 cells", repeated([:cell], 50_001), :accepted(6251 + 7, 1, 0))
}

fn articles() {
  schema = writer_schema(has_subsections: true)
  in_text = in_paragraph(schema, [])
  chapter = [Kind.heading] + repeated([:paragraph], 9)
  in_text.run("300 chapters", repeated(chapter, 3000), :accepted(299, 2, 0))
  in_text.run("800 chapters", repeated(chapter, 8000), :accepted(799, 2, 0))
  in_text.run(
    "4 chapters of 1,000",
    repeated([Kind.heading] + repeated([:paragraph], 999), 4000),
    :accepted(3, 2, 0),
  )
  in_text.run(
    "300 chapters with an image each",
    repeated(chapter + [Kind.image], 3300),
    :accepted(599, 2, 0),
  )
  in_text.run("100,000 chapters", repeated(chapter, 1_000_000), :too_costly)
}

fn blanks() {
  schema = writer_schema(gives_way: true)
  on_blank = caret(schema, [:paragraph], [], 0)
  on_blank.run("500,000 paragraphs on a blank", repeated([:paragraph], 500_000), :gave_way(0))
  on_blank.run("1,000,000 on it", repeated([:paragraph], 1_000_000), :too_costly)
  on_blank.run(
    "10,000 items and paragraphs on it",
    repeated([:item, :paragraph], 10_000),
    :gave_way(5000),
  )

  var among = caret(schema, [], repeated([:paragraph], 700_000), 350_000)
  among.position.push(0)
  among.run("an image on one of 700,000 blanks", [:image], :gave_way(1))
}

fn tangles() {
  schema = writer_schema(Limits { rows: 100, cells: 8 })
  in_item = in_paragraph(schema, [:list, :item])
  in_item.run("2,000 cells and paragraphs", repeated([:cell, :paragraph], 2000), :too_costly)
  in_item.run("1,000,000 images", repeated([:image], 1_000_000), :too_costly)
  caret(schema, [:table], repeated([:row], 95), 50)
    .run("5,001 cells into a table", repeated([:cell], 5001), :too_costly)
  in_paragraph(schema, repeated([:list, :item], 20_000))
    .run("a section that splits 20,000 levels", [:section], :too_costly)
  in_paragraph(schema, repeated([:list, :item], 1_000_000))
    .run("two images 1,000,000 levels down", [:image, :image], :too_costly)
}

fn main() {
  everyday()
  long_runs()
  articles()
  blanks()
  tangles()
}
