// Runs large trees, pastes and schemas through the built package, and prints how long each takes.

import allowed { Definition, Node, Rule, Schema }
import random
import ./support/editors { Kind, Limits, Rules, Tree, editor_schema, repeated, sample, samples }
import ./support/timing { timed }

const limits = Limits { cells: 8 }

// Pastes nodes of these kinds into a new document, and returns how many wrappers that took.
fn wrappers_for(schema: Schema<Kind>, kinds: [Kind]) -> Size {
  schema.insert(sample(schema, :doc), [1], samples(schema, kinds)).wrappers.size
}

fn large_trees() {
  schema = editor_schema(limits)
  text = sample(schema, :text)
  paragraph = Tree { kind: :paragraph, children: List.filled(9, text) }
  doc = Tree { kind: :doc, children: List.filled(100_000, paragraph) }
  timed("check 1,000,000 nodes", () => {
    schema.check(doc)
    true
  })

  timed("allowed among 100,000 siblings", () => schema.allowed_at(doc, [50_000]).size == 4)
  timed("insertable among 100,000 siblings", () => schema.insertable_at(doc, [50_000]).size == 8)
  timed(
    "insert into 1,000,000 nodes",
    () => schema.insert(doc, [50_000], [text]).pasted == [[50_000, 0]],
  )
  timed("refuse among 100,000 siblings", () => obstacle_index(schema, doc, [:doc]) == 0)

  var deep = copy paragraph
  for _ in 0..10_000 { deep = Tree { kind: :quote, children: [deep] } }
  timed(
    "insert 10,000 levels down",
    () => schema.insert(deep, List.filled(10_000, 0), [text]).wrappers.size == 1,
  )
}

fn obstacle_index(schema: Schema<Kind>, doc: Tree, kinds: [Kind]) -> Size? {
  _ = schema.insert(doc, [1], samples(schema, kinds)) catch refusal {
    return if refusal is :no_fit(obstacle) { obstacle.index } else { none }
  }

  none
}

fn large_pastes() {
  schema = editor_schema(limits)
  timed("paste 100,000 items", () => wrappers_for(schema, repeated([:item], 100_000)) == 1)
  timed("paste 10,000 cells", () => wrappers_for(schema, repeated([:cell], 10_000)) == 1 + 1250)

  var rng = random.new(1)
  everyday: List<Kind> = [:text, :paragraph, :list, :quote, :table, :item]
  mixed = List.filled_by(10_000, _ => everyday[rng.below(everyday.size)])
  timed("paste 10,000 mixed blocks, items and texts", () => wrappers_for(schema, mixed) > 0)
  timed(
    "refuse the last of those",
    () => obstacle_index(schema, sample(schema, :doc), mixed + [:doc]) == 10_000,
  )

  // The estimates are poor here, since each node might share a wrapper with one that's far away.
  tangled = repeated([:item, :paragraph, :cell, :text, :row], 150)
  timed("paste 150 tangled items, cells and rows", () => wrappers_for(schema, tangled) <= 150)
}

fn large_schemas() {
  pairs = repeated([:item, :paragraph], 10_000)
  timed(
    "paste 10,000 under a limit of 1,000,000",
    () => wrappers_for(editor_schema(limits, 1, 1_000_000), pairs) == 5000,
  )

  demanding = editor_schema(limits, 100_000)
  timed(
    "fill in 100,000 siblings",
    () => demanding.insert(Tree { kind: :doc }, [0], [sample(demanding, :text)]).fillers.size
      == 99_999,
  )

  timed("wrap through a chain of 1,000 kinds", () => {
    links =
      List.filled_by(1000, kind => Definition { kind, children: Rule.one(kind + 1).one_or_more() })
    chain = Schema<Int>.new(links + [Definition { kind: 1000 }])
    chain.insert(Node<Int, Int> { kind: 0 }, [0], [Node<Int, Int> { kind: 1000 }]).wrappers.size
      == 999
  })

  timed("define 200 kinds that all hold each other", () => {
    anything = Rule<Int>.one_of(List.filled_by(200, kind => kind)).zero_or_more()
    Schema<Int>.new(List.filled_by(200, kind => Definition { kind, children: anything }))
        .kinds().size
      == 200
  })
}

// A schema in which kind -1 holds each of these kinds in turn, this many times.
fn in_turn(kinds: [Int], least: Int = 0, most: Int = 1) -> Schema<Int> {
  rule = Rule<Int>.sequence(kinds.map(kind => Rule.one(kind).repeat(least, most)))
  leaves = Set.of(kinds).keys().map(kind => Definition { kind })
  Schema<Int>.new([Definition { kind: -1, children: rule }] + leaves) catch _ {
    panic("the schema is valid")
  }
}

fn holding(kinds: [Int]) -> Node<Int, Int> {
  Node { kind: -1, children: kinds.map(kind => Node<Int, Int> { kind }) }
}

fn long_sequences() {
  alike = in_turn(List.filled(200, 0))
  timed("check 100 children against 200 optional parts of one kind", () => {
    alike.check(holding(List.filled(100, 0)))
    alike.allowed_at(holding(List.filled(200, 0)), [100]).is_empty()
  })

  ambiguous = in_turn(List.filled(200, 0), least: 1, most: 2)
  timed("check 300 children against 200 parts that take one or two", () => {
    ambiguous.check(holding(List.filled(300, 0)))
    true
  })

  different = in_turn(List.filled_by(200, kind => kind))
  evens = holding(List.filled_by(100, at => 2 * at))
  timed("insertable among 200 optional kinds", () => different.insertable_at(evens, [50]) == [99])
  timed("refuse among 200 optional kinds", () => {
    _ = different.insert(evens, [50], [evens]) catch refusal {
      return refusal is :no_fit(obstacle) and obstacle.expected == [99]
    }

    false
  })
}

// A schema in which a doc has this rule, and a row can only go in a table.
fn counted_schema(rule: Rules) -> Schema<Kind> {
  Schema<Kind>.new([
    Definition { kind: :doc, children: rule },
    Definition { kind: :quote },
    Definition { kind: :paragraph, children: Rules.one(:text).zero_or_more() },
    Definition { kind: :table, children: Rules.one(:row) },
    Definition { kind: :row, needs_content: true },
    Definition { kind: :text, needs_content: true },
  ])
}

fn paragraphs(count: Size) -> Tree {
  Tree { kind: :doc, children: List.filled(count, Tree { kind: :paragraph }) }
}

// A page is no node, but an optional quote and then some blocks.
fn page(most_blocks: Int?) -> Rules {
  Rules.one(:quote).optional().then(Rules.one_of([:paragraph, :table]).repeat(1, most_blocks))
}

fn several_counts() {
  row = Tree { kind: :row, content: 0 }
  for pages in [50, 1000] {
    schema = counted_schema(page(20).repeat(1, pages))
    middle = 10 * pages
    full = paragraphs(20 * pages)
    timed(
      "insertable among {pages} full pages",
      () => schema.insertable_at(full, [middle]) == [:quote],
    )
    timed(
      "pasteable among them",
      () => schema.pasteable_at(full, [middle - 1, 0]) == [:quote, :text],
    )
    timed(
      "wrap a row among half as many blocks",
      () => schema.insert(paragraphs(middle), [middle / 2], [row]).wrappers.size == 1,
    )
  }

  exact = counted_schema(page(none).exactly(1000))
  timed("insert among 1,000,000 blocks in exactly 1,000 pages", () => {
    exact.insert(paragraphs(1_000_000), [1500], [Tree { kind: :paragraph }]).fillers.is_empty()
  })

  timed(
    "insertable among 3,000 of them",
    () => exact.insertable_at(paragraphs(3000), [1500]).size == 5,
  )
}

fn main() {
  large_trees()
  large_pastes()
  large_schemas()
  long_sequences()
  several_counts()
}
