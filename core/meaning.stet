// What a rule means. The claims about matching are stated in these terms, and none of this is
// built.

part of rules

// Whether children of these kinds follow the rule.
pub spec fn Rule.matches(self, kinds: [K]) -> Bool {
  decreases (kinds.size, @weight(), 0)

  match self {
    :no_children => kinds.size == 0
    :child(kind) => kinds.size == 1 and kinds[0] == kind
    :pair(first, second) => any cut in 0..kinds.size + 1 {
      first.matches(kinds[..cut]) and second.matches(kinds[cut..])
    }
    :alternatives(options) => any option in options.value { option.matches(kinds) }
    :counted(body, least, most) => repeats(body.value, least, most is not none, most else 0, kinds)
  }
}

// Whether the kinds can be cut into runs that each match the body, with at least `least` runs and,
// if there's a limit, at most `most`. If the body may be empty, empty runs can make up the least.
pub spec fn repeats<K: Key + Copy + Owned>(
  body: Rule<K>,
  least: Int,
  is_limited: Bool,
  most: Int,
  kinds: [K],
) -> Bool {
  decreases (kinds.size, body.weight(), 1)

  if kinds.size == 0 { return least <= 0 or body.matches(kinds) }
  (not is_limited or most > 0) and any cut in 1..kinds.size + 1 {
    body.matches(kinds[..cut])
      and repeats(
        body,
        max(least - 1, 0),
        is_limited,
        if is_limited { most - 1 } else { 0 },
        kinds[cut..],
      )
  }
}

pub spec fn in_turn<K: Key + Copy + Owned>(first: Rule<K>, second: Rule<K>, kinds: [K]) -> Bool {
  any cut in 0..kinds.size + 1 { first.matches(kinds[..cut]) and second.matches(kinds[cut..]) }
}

spec fn any_matches<K: Key + Copy + Owned>(rules: [Rule<K>], kinds: [K]) -> Bool {
  any rule in rules { rule.matches(kinds) }
}

internal spec fn Progress.accepts(self, kinds: [K]) -> Bool { any_matches(@remainders, kinds) }

spec fn Rule.weight(self) -> Int {
  claim result >= 1

  match self {
    :no_children | :child(_) => 1
    :pair(first, second) => 1 + first.weight() + second.weight()
    :alternatives(options) => 1 + options.sum(option => option.weight())
    :counted(body, _, _) => 1 + body.weight()
  }
}
