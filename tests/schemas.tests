import allowed { Definition, Rule, Schema, SchemaError }

fn box_of(rule: Rule<Char>) -> Schema<Char> {
  Schema<Char>.new([Definition { kind: 'b', children: rule }, Definition { kind: 'a' }])
}

test "a schema keeps its kinds in order" {
  schema = box_of(Rule.one('a').zero_or_more())
  expect schema.kinds() == ['b', 'a']
  expect schema.definition('a')?.children == Rule<Char>.empty()
  expect schema.definition('x') is none
}

test "a kind is defined exactly once" {
  expect Schema<Char>.new([
    Definition { kind: 'a' },
    Definition { kind: 'a' },
  ]) fails :defined_twice('a')
  expect box_of(Rule.one('a').then(Rule.one('x').optional())) fails :undefined('x')
}

test "a rule that no list of children could follow is refused" {
  a = Rule.one('a')
  expect box_of(
    each(a.repeat(-1, none), a.repeat(3, 2), a.optional().repeat(3, 2), a.exactly(Int.min_value()))
  ) fails :bad_count('b')
  expect box_of(a.then(Rule<Char>.choice([])).optional()) fails :empty_choice('b')
}

test "an error names the kind" {
  expect "{SchemaError<Text>.undefined("list")}" == "a rule names list, which isn't defined"
}
