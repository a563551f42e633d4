import allowed { Rule }
import random
import ./support/model

fn allows(rule: Rule<Char>, letters: Str) -> Bool { rule.allows(letters.char_list()) }

test "a section is one heading followed by paragraphs or lists" {
  section = Rule.one('h').then(Rule<Char>.one_of(['p', 'l']).zero_or_more())
  expect allows(section, each("h", "hp", "hlplp"))
  expect not allows(section, each("", "p", "hh", "hph", "hx"))
}

test "a counted repeat includes both of its limits" {
  count = each(0..7)
  expect allows(Rule.one('a').repeat(2, 4), "a".repeat(count)) == (2 <= count <= 4)
  expect allows(Rule.one('a').exactly(3), "a".repeat(count)) == (count == 3)
}

test "a repeat leaves what the next part needs" {
  rule = Rule.one('a').zero_or_more().then(Rule.one('a')).then(Rule.one('b').optional())
  expect allows(rule, each("a", "aa", "aaab"))
  expect not allows(rule, each("", "b"))
}

test "a repeat of something optional may be short of its least count" {
  expect allows(Rule.one('a').optional().exactly(3), each("", "a", "aaa"))
  expect not allows(Rule.one('a').optional().exactly(3), "aaaa")
}

test "the largest counts cost nothing" {
  huge = Int.max_value()
  expect allows(Rule.one('a').repeat(1, huge).repeat(1, huge), "aaaa")
  expect not allows(Rule.one('a').exactly(huge), "aaaa")
}

test "random rules agree with the model on every short list" {
  var rng = random.new(1)
  lists = model.all_lists(2, 5)
  for _ in 0..300 {
    shape = model.random_shape(edit rng, [0, 1], 3)
    rule = model.to_rule(shape)
    for kinds in lists { expect rule.allows(kinds) == model.follows(shape, kinds) }
  }
}
