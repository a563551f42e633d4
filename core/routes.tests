import /tests/writer

// The levels around a caret in the middle of a section's only paragraph.
fn mid_paragraph() -> List<Gap<Text>> {
  [
    Gap { parent: "paragraph", before: ["text"], after: ["text"] },
    Gap { parent: "section", before: ["heading", "paragraph"], after: ["paragraph"] },
    Gap { parent: "doc", before: ["section"], after: ["section"] },
  ]
}

fn route_for(pasted: [Text]) -> Route? {
  var budget = Budget.new(none)
  best_route(writer.schema(), mid_paragraph(), pasted, edit budget)
}

test "a route leaves no more nodes than it has to" {
  expect route_for(["text"])?.shares == []
  expect route_for(["image"])?.shares == [Share {}]
  expect route_for(["section"])?.shares == [Share {}, Share {}]
}

test "a route shares a paste among the pieces of the nodes that it leaves" {
  expect route_for(["text", "text", "paragraph", "text"])?.shares == [Share { first: 2, second: 1 }]
  expect route_for(["list", "heading", "text"])?.shares
    == [Share { second: 1 }, Share { first: 1, second: 1 }]
}

test "a route pays for the fillers that a piece needs" {
  expect route_for(["section"]) is some(route)
    and route.cost.splits == 2
    and route.cost.fillers == 1
}

test "there's no route for a node that no host can hold" {
  expect route_for(["paragraph", "doc"]) is none
}

test "a probe finds how far a paste gets, and what could come next in any host" {
  var budget = Budget.new(none)
  schema = writer.schema()
  pasted: List<Text> = ["text", "paragraph", "doc", "text"]
  expect longest_start(schema, mid_paragraph(), pasted, edit budget) == 2
  expect kinds_after(schema, mid_paragraph(), pasted[..2], may_wrap: false, edit budget)
    == ["section", "heading", "paragraph", "list", "table", "figure", "link", "text"]
}
