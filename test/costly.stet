// Runs pastes that could freeze an editor through the built package, and prints how long each
// takes. Unless a case names a limit, it has the default.

import allowed { Definition, Schema, WorkLimit }
import ./support/editors { Kind, Limits, Rules, Tree, editor_schema, repeated, samples }
import ./support/timing { timed }

const limits = Limits { items: 300, rows: 1000, cells: 8 }

// How many wrappers and fillers a paste took.
type Answer = accepted(Size, Size) | too_costly | refused

type Case { schema: read Schema<Kind>, tree: Tree, position: List<Int>, pasted: List<Tree> }

fn Case.run(self, title: Str, due: Answer, work_limit: WorkLimit? = allowed.default_work_limit) {
  timed(title, () => @answer(work_limit) == due)
}

fn Case.answer(self, work_limit: WorkLimit?) -> Answer {
  insertion = @schema.insert(@tree, @position, @pasted, work_limit) catch refusal {
    return if refusal is :too_costly(at) and at == @position { :too_costly } else { :refused }
  }

  :accepted(insertion.wrappers.size, insertion.fillers.size)
}

// A paste after the first of a document's paragraphs.
fn among_blocks(
  schema: read Schema<Kind>,
  pattern: [Kind],
  size: Size,
  siblings: Size = 1,
) -> Case {
  tree = Tree { kind: :doc, children: samples(schema, repeated([:paragraph], siblings)) }
  Case { schema, tree, position: [1], pasted: samples(schema, repeated(pattern, size)) }
}

fn long_runs() {
  schema = editor_schema(limits)
  among_blocks(schema, [:row], 5000).run("5,000 rows", :accepted(5, 0))
  among_blocks(schema, [:item], 10_000, siblings: 10_000)
    .run("10,000 items among 10,000 blocks", :accepted(34, 0))
  among_blocks(schema, [:item], 100_000).run("100,000 items", :accepted(334, 0))
  among_blocks(schema, [:cell], 100_001).run("100,001 cells", :accepted(12_501 + 13, 0))

  shorter = editor_schema(Limits { ..limits, items: 250 })
  among_blocks(shorter, [:item], 50_000).run("50,000 items, 250 to a list", :accepted(200, 0))
}

fn tangles() {
  schema = editor_schema(limits)
  tangle: List<Kind> = [:cell, :paragraph]
  among_blocks(schema, tangle, 300).run("300 tangled nodes with no limit", :accepted(188, 0), none)
  among_blocks(schema, tangle, 2000).run("2,000 tangled nodes", :too_costly)
  among_blocks(schema, tangle, 10_000, siblings: 10_000)
    .run("10,000 tangled nodes among 10,000 blocks", :too_costly)

  list = Tree { kind: :list, children: samples(schema, repeated([:item], 299)) }
  nearly_full = Case {
    schema,
    tree: Tree { kind: :doc, children: [list] },
    position: [0, 10],
    pasted: samples(schema, repeated([:item], 400)),
  }

  nearly_full.run("400 items into a list of 299", :too_costly)
}

// Pastes a paragraph into the middle of a quote that has this rule and this many paragraphs.
fn into_quote(title: Str, rule: Rules, size: Size, due: Answer) {
  schema =
    Schema<Kind>.new([Definition { kind: :quote, children: rule }, Definition { kind: :paragraph }])
  tree = Tree { kind: :quote, children: samples(schema, repeated([:paragraph], size)) }
  Case { schema, tree, position: [size / 2], pasted: [Tree { kind: :paragraph }] }.run(title, due)
}

fn high_counts() {
  one = Rules.one(:paragraph)
  runs = one.repeat(1, 50).repeat(1, 50)
  into_quote("one more into 50 runs of 50", runs, 1000, :accepted(0, 0))
  into_quote("one too many into 50 runs of 50", runs, 2500, :refused)
  into_quote("one of 3,000,000,000", one.exactly(3_000_000_000).optional(), 0, :too_costly)
}

fn main() {
  long_runs()
  tangles()
  high_counts()
}
