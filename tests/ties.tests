// Which plan wins when several would work. Each test has two plans that differ in one way, and the
// loser is the better of them by the ways that count for less.

import allowed { Definition, Rule, Schema }
import ./support/notation { box_of, define, one, paste }

fn either(first: Rule<Text>, second: Rule<Text>) -> Rule<Text> {
  Rule<Text>.choice([first, second])
}

// Returns a choice in each order, since the order of a rule's options must not break a tie.
fn both_orders(first: Rule<Text>, second: Rule<Text>) -> List<Rule<Text>> {
  [either(first, second), either(second, first)]
}

test "fewer wrappers win, however many fillers that takes" {
  rule = each(both_orders(one("bag"), one("a").then(one("b").exactly(3))))
  expect paste(box_of(rule, [define("bag", one("a"))]), "box", [0], "a:1") == "box(a:1 b b b)"
}

test "then fewer filler nodes, even if that nests a wrapper" {
  rule = each(both_orders(one("outer"), one("bag").exactly(2).then(one("c"))))
  schema = box_of(rule, [define("bag", one("a")), define("outer", one("a").then(one("bag")))])
  expect paste(schema, "box", [0], "a:1 a:2") == "box(outer(a:1 bag(a:2)))"
}

test "then fewer wrappers inside wrappers" {
  rule = each(both_orders(one("outer"), one("bag").exactly(2)))
  schema = box_of(rule, [define("outer", one("a").then(one("bag"))), define("bag", one("a"))])
  expect paste(schema, "box", [0], "a:1 a:2") == "box(bag(a:1) bag(a:2))"
}

test "then the filler that's nearest the paste, on either side of it" {
  pair = one("a").exactly(2)
  before = each(both_orders(one("b").then(pair), one("a").then(one("c")).then(one("a"))))
  schema = box_of(before.then(one("a")))
  expect paste(schema, "box(a:1 a:2)", [2], "a:3") == "box(a:1 c a:2 a:3)"

  after = each(both_orders(pair.then(one("b")), one("a").then(one("c")).then(one("a"))))
  expect paste(box_of(one("a").then(after)), "box(a:2 a:3)", [0], "a:1") == "box(a:1 a:2 c a:3)"
}

test "then the wrapper that's defined first" {
  rule = each(both_orders(one("early"), one("late")))
  schema = box_of(rule, [define("early", one("a")), define("late", one("a"))])
  expect paste(schema, "box", [0], "a:1") == "box(early(a:1))"
}

test "and the filler that's defined first" {
  rule = one("a").then(each(both_orders(one("b"), one("c"))))
  expect paste(box_of(rule), "box", [0], "a:1") == "box(a:1 b)"
}
