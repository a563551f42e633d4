import random

test "a repeat of a repeat keeps few remainders, however many ways there are to count it" {
  runs = Rule.one('p').one_or_more()
  var progress = Progress<Char>.start(runs.repeat(1, 1000))
  for _ in 0..2000 {
    progress = progress.after('p')
    expect progress.remainders.size == 1
  }
}

test "a rule covers one whose counts are tighter, and no other" {
  a = Rule.one('a')
  expect a.repeat(1, 5).covers(each(a.repeat(1, 5), a.repeat(2, 5), a.repeat(1, 4)))
  expect not a.repeat(1, 5)
    .covers(each(a.repeat(0, 5), a.repeat(1, 6), a.one_or_more(), Rule.one('b').repeat(1, 5)))
}

test "a sequence of optional parts keeps one remainder, whichever way it's nested" {
  parts = List.filled(50, Rule.one('a').optional())
  var chain = Rule<Char>.empty()
  for part in parts { chain = chain.then(part) }

  var progress = Progress<Char>.start(each(Rule<Char>.sequence(parts), chain))
  for _ in parts {
    progress = progress.after('a')
    expect progress.remainders.size == 1
  }

  expect progress.after('a').is_stuck()
}

test "a rule covers one that lacks some of its optional parts, but not a required one" {
  (a, b, c) = (Rule.one('a'), Rule.one('b'), Rule.one('c'))
  whole = Rule<Char>.sequence([a.optional(), b, c.optional()])
  expect whole.covers(each(b.then(c.optional()), a.optional().then(b), b))
  expect not whole.covers(each(a.optional().then(c.optional()), a.optional(), c.optional()))
}

// A group of children that has no fixed length, so that a long list can be counted in many ways.
fn random_group(edit rng: random.Rng) -> Rule<Char> {
  least = rng.between(1, 3)
  most = if rng.chance(0.4) { none } else { some(least + rng.between(1, 4)) }
  body = if rng.chance(0.5) { Rule.one('p') } else { Rule<Char>.one_of(['p', 'f']) }
  Rule<Char>.sequence([
    Rule.one('h').repeat(0, rng.below(2)),
    body.repeat(least, most),
    Rule.one('f').repeat(0, rng.below(2)),
  ])
}

test "how many remainders there are doesn't grow with a rule's counts" (seed: Int) {
  var rng = random.new(seed)
  parts = List.filled_by(rng.between(1, 2), _ => {
    least = rng.below(150)
    most = if rng.chance(0.2) { none } else { some(least + rng.below(1 << rng.below(9))) }
    (if rng.chance(0.8) { random_group(edit rng) } else { Rule.one('p') }).repeat(least, most)
  })

  var progress = Progress<Char>.start(Rule<Char>.sequence(parts))
  for _ in 0..400 {
    progress = progress.after(if rng.chance(0.95) { 'p' } else { 'f' })
    expect progress.remainders.size <= 20
  }
}
