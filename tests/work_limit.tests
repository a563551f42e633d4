// An insertion gives up once it has done as much work as its caller allows.

import allowed { Definition, Obstacle, Rule, Schema }
import ./support/editor { capped_schema }
import ./support/notation { Tree, define, nodes, one, tree }

fn page() -> Tree { tree("doc(paragraph)") }
fn tangle(size: Size) -> List<Tree> { nodes("cell(paragraph) paragraph ".repeat(size / 2)) }

test "a paste that needs a search is too costly for the smallest limit" {
  insertion = capped_schema().insert(page(), [1], tangle(20))
  expect insertion.wrappers.size == 13 and insertion.fillers.is_empty()
  expect capped_schema().insert(page(), [1], tangle(20), work_limit: 0) fails :too_costly([1])
}

test "the refusal says where the paste was to go" {
  _ = capped_schema().insert(page(), [0, 0], tangle(2), work_limit: 0) catch refusal {
    expect "{refusal}" == "the paste at [0, 0] is too costly for the work limit"
    return
  }

  expect false
}

test "a limit stops a search that would take minutes" {
  expect capped_schema()
    .insert(page(), [1], tangle(2000), work_limit: 20_000_000) fails :too_costly([1])
}

test "and one that would never end" {
  rule = one("a").exactly(3_000_000_000).optional()
  schema = Schema<Text>.new([define("box", rule), define("a")])
  expect schema.insert(tree("box"), [0], nodes("a"), work_limit: 1_000_000) fails :too_costly([0])
}

test "a filler's nodes count as work, before any is made" {
  schema = Schema<Text>.new([
    define("box", one("a").then(one("crate")).optional()),
    define("crate", one("a").exactly(3_000_000_000)),
    define("a"),
  ])

  expect schema.insert(tree("box"), [0], nodes("a")) fails :too_costly([0])
  expect schema.insertable_at(tree("box"), [0]) == ["crate", "a"]
}

test "and so do the paths of what's added" {
  var deep = tree("paragraph")
  for _ in 0..1000 { deep = Tree { kind: "quote", children: [deep] } }
  pasted = nodes("text paragraph ".repeat(500))
  expect capped_schema().insert(deep, [0], pasted, work_limit: 10_000_000) succeeds
  expect capped_schema()
    .insert(deep, List.filled(1000, 0), pasted, work_limit: 10_000_000) fails :too_costly(_)
}

test "a paste that can't fit is still explained" {
  expect capped_schema().insert(page(), [1], nodes("paragraph doc(paragraph)")) fails :no_fit(
    Obstacle {
      position: [1],
      index: 1,
      found: "doc",
      expected: ["paragraph", "list", "quote", "table"],
    }
  )
}

test "the explanation counts as work" {
  // Finding that nothing fits takes one short search, and explaining it takes one for each kind.
  leaves = List.filled_by(100, number => define("leaf{number}"))
  schema = Schema<Text>.new([define("box", one("leaf0").optional())] + leaves)
  expect schema.insert(tree("box"), [0], nodes("leaf1"), work_limit: 50_000) fails :too_costly(_)
  expect schema.insert(tree("box"), [0], nodes("leaf1"), work_limit: 5_000_000) fails :no_fit(_)
}

test "the smallest limit doesn't hide a bad position, an invalid paste or an invalid tree" {
  schema = capped_schema()
  expect schema.insert(page(), [5], nodes("paragraph"), work_limit: 0) fails :bad_position(_)
  expect schema.insert(page(), [1], nodes("list"), work_limit: 0) fails :invalid_paste(_)
  expect schema.insert(tree("doc(list)"), [1], tangle(2), work_limit: 0) fails :invalid_tree(_)
}
