import ./rules { Rule }

const section = 0
const heading = 1
const paragraph = 2
const doc = 3

fn one(kind: Int) -> Rule<Int> { Rule.one(kind) }

fn nesting_of(rule: Rule<Int>, in_doc: Rule<Int> = one(section).one_or_more()) -> Nesting? {
  rules = [rule, Rule<Int>.empty(), Rule<Int>.empty(), in_doc]
  Nesting.of(section, rules.map(own => Outline<Int>.of(own, [section, heading, paragraph, doc])))
}

fn body() -> Rule<Int> {
  one(paragraph).zero_or_more().then(one(section).zero_or_more())
}

test "a section is paid for at the end that has its heading" {
  expect nesting_of(one(heading).then(body()))?.ends_at_opening == 2
  expect nesting_of(body().then(one(heading)))?.ends_at_opening == 0
  expect nesting_of(one(heading).then(one(paragraph))) is none
  expect nesting_of(Rule<Int>.one_of([paragraph, section]).one_or_more()) is none
}

test "a subsection is needless only if it could always follow its section" {
  titled = one(heading).then(body())
  expect nesting_of(titled)?.is_needless == true
  expect nesting_of(titled, in_doc: one(section).repeat(1, each(1, 3, 1000)))?.is_needless == false
  expect nesting_of(titled.then(one(paragraph).optional()))?.is_needless == false
  expect nesting_of(one(heading).then(one(section).exactly(2).optional()))
    is some(Nesting { is_needless: false, .. })
}
