// What a rule means. The claims about matching are stated in these terms, and none of this is
// built.

part of rules

// Whether children of these kinds follow the rule.
pub spec fn Rule.matches(self, kinds: [K]) -> Bool {
  decreases (kinds.size, @weight(), 0)

  match self {
    :no_children => kinds.size == 0
    :child(kind) => kinds.size == 1 and kinds[0] == kind
    :pair(first, second) => any cut in 0..kinds.size + 1 {
      first.matches(kinds[..cut]) and second.matches(kinds[cut..])
    }
    :alternatives(options) => any option in options.value { option.matches(kinds) }
    :counted(body, least, most) => repeats(body.value, least, most is not none, most else 0, kinds)
  }
}

// Whether the kinds can be cut into runs that each match the body, with at least `least` runs and,
// if there's a limit, at most `most`. If the body may be empty, empty runs can make up the least.
pub spec fn repeats<K: Key + Copy + Owned>(
  body: Rule<K>,
  least: Int,
  is_limited: Bool,
  most: Int,
  kinds: [K],
) -> Bool {
  decreases (kinds.size, body.weight(), 1)

  if kinds.size == 0 { return least <= 0 or body.matches(kinds) }
  (not is_limited or most > 0) and any cut in 1..kinds.size + 1 {
    body.matches(kinds[..cut])
      and repeats(
        body,
        max(least - 1, 0),
        is_limited,
        if is_limited { most - 1 } else { 0 },
        kinds[cut..],
      )
  }
}

pub spec fn in_turn<K: Key + Copy + Owned>(first: Rule<K>, second: Rule<K>, kinds: [K]) -> Bool {
  any cut in 0..kinds.size + 1 { first.matches(kinds[..cut]) and second.matches(kinds[cut..]) }
}

pub spec fn all_in_turn<K: Key + Copy + Owned>(parts: [Rule<K>], kinds: [K]) -> Bool {
  if parts.size == 0 { return kinds.size == 0 }
  any cut in 0..kinds.size + 1 {
    parts[0].matches(kinds[..cut]) and all_in_turn(parts[1..], kinds[cut..])
  }
}

// Whether the kinds can be cut into exactly this many runs that each match the body. This and
// `is_repeat` say what a count means without the shortcuts that `repeats` takes.
pub spec fn is_runs<K: Key + Copy + Owned>(body: Rule<K>, count: Int, kinds: [K]) -> Bool {
  decreases max(count, 0)

  if count <= 0 { return kinds.size == 0 }
  any cut in 0..kinds.size + 1 {
    body.matches(kinds[..cut]) and is_runs(body, count - 1, kinds[cut..])
  }
}

// With no upper limit, there's still no use for more extra runs than there are kinds.
pub spec fn is_repeat<K: Key + Copy + Owned>(
  body: Rule<K>,
  least: Int,
  most: Int?,
  kinds: [K],
) -> Bool {
  highest = if most is some(limit) { limit } else { least + kinds.size }
  any count in least..highest + 1 { is_runs(body, count, kinds) }
}

pub spec fn is_count_range(least: Int, most: Int?) -> Bool {
  least >= 0 and if most is some(limit) { least <= limit } else { true }
}

// Whether this rule allows all that the other does.
internal spec fn Rule.includes(self, other: Rule<K>) -> Bool {
  every kinds: List<K> {
    if other.matches(kinds) { @matches(kinds) }
  }
}

// Whether this rule allows a first child of this kind, followed by anything that `rest` allows.
internal spec fn Rule.leads_to(self, kind: K, rest: Rule<K>) -> Bool {
  every kinds: List<K> {
    if rest.matches(kinds) { @matches([kind] + kinds) }
  }
}

internal spec fn any_matches<K: Key + Copy + Owned>(rules: [Rule<K>], kinds: [K]) -> Bool {
  any rule in rules { rule.matches(kinds) }
}

internal spec fn Progress.accepts(self, kinds: [K]) -> Bool { any_matches(@remainders, kinds) }

spec fn Rule.weight(self) -> Int {
  claim result >= 1

  match self {
    :no_children | :child(_) => 1
    :pair(first, second) => 1 + first.weight() + second.weight()
    :alternatives(options) => 1 + options.sum(option => option.weight())
    :counted(body, _, _) => 1 + body.weight()
  }
}

internal spec fn count_among<K: Key + Copy + Owned>(kinds: [K], counted: Set<K>) -> Int {
  kinds.count(kind => counted.has(kind))
}

// Whether no list of children that follows the rule has more than this many of these kinds.
internal spec fn Rule.holds_at_most(self, counted: Set<K>, most: Int) -> Bool {
  every kinds: List<K> {
    if @matches(kinds) { count_among(kinds, counted) <= most }
  }
}
