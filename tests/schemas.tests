import allowed { Definition, Rule, Schema, SchemaError }
import ./support/notation { box_of, one }

test "a schema keeps its kinds in order" {
  schema = box_of(one("a").zero_or_more())
  expect schema.kinds() == ["box", "a", "b", "c"]
  expect schema.definition("a")?.children == Rule<Text>.empty()
  expect schema.definition("x") is none
}

test "a kind is defined exactly once" {
  expect Schema<Char>.new([
    Definition { kind: 'a' },
    Definition { kind: 'a' },
  ]) fails :defined_twice('a')
  expect box_of(one("a").then(one("x").optional())) fails :undefined("x")
}

test "a rule that no list of children could follow is refused" {
  a = one("a")
  expect box_of(
    each(a.repeat(-1, none), a.repeat(3, 2), a.optional().repeat(3, 2), a.exactly(Int.min_value()))
  ) fails :bad_count("box")
  expect box_of(a.then(Rule<Text>.choice([])).optional()) fails :empty_choice("box")
}

test "an error names the kind" {
  expect "{SchemaError<Text>.undefined("list")}" == "a rule names list, which isn't defined"
}
