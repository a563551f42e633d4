// The steps that the claims about matching need.

part of rules

// A first child either belongs to the first of two rules, or that one is left empty.
proof fn pair_starts<K: Key + Copy + Owned>(first: Rule<K>, second: Rule<K>, kind: K, kinds: [K]) {
  claim in_turn(first, second, [kind] + kinds)
    == (starts_in(first, second, kind, kinds)
      or (first.matches([]) and second.matches([kind] + kinds)))

  whole = [kind] + kinds

  prove every cut in 1..whole.size + 1 {
    identical(whole[..cut], [kind] + kinds[..cut - 1]) and identical(whole[cut..], kinds[cut - 1..])
  }
}

// A first child begins a repeat's first run, and `again` is the runs after that.
proof fn repeat_starts<K: Key + Copy + Owned>(
  rule: Rule<K>,
  body: Rule<K>,
  again: Rule<K>,
  kind: K,
  kinds: [K],
) {
  require rule is :counted(inner, least, most)
    and identical(inner.value, body)
    and (most is none or (most else 0) > 0)
    and again is :counted(same, fewer, lower)
    and identical(same.value, body)
    and fewer == max(least - 1, 0)
    and (lower is none) == (most is none)
    and (most is none or (lower else 0) == (most else 0) - 1)
  claim rule.matches([kind] + kinds) == starts_in(body, again, kind, kinds)

  whole = [kind] + kinds
  prove every cut in 0..kinds.size + 1 {
    identical(whole[..cut + 1], [kind] + kinds[..cut]) and identical(whole[cut + 1..], kinds[cut..])
  }

  prove every cut in 1..whole.size + 1 {
    if body.matches(whole[..cut]) and again.matches(whole[cut..]) {
      starts_in(body, again, kind, kinds)
    }
  }
}

// Whether `[kind] + kinds` matches the two rules in turn, with `kind` in the first one's part.
spec fn starts_in<K: Key + Copy + Owned>(
  first: Rule<K>,
  second: Rule<K>,
  kind: K,
  kinds: [K],
) -> Bool {
  any cut in 0..kinds.size + 1 {
    first.matches([kind] + kinds[..cut]) and second.matches(kinds[cut..])
  }
}

proof fn looser_counts<K: Key + Copy + Owned>(
  body: Rule<K>,
  least: Int,
  is_limited: Bool,
  most: Int,
  other_least: Int,
  other_is_limited: Bool,
  other_most: Int,
  kinds: [K],
) {
  require least <= other_least and (not is_limited or (other_is_limited and most >= other_most))
  claim if repeats(body, other_least, other_is_limited, other_most, kinds) {
    repeats(body, least, is_limited, most, kinds)
  }

  decreases kinds.size

  prove every cut in 1..kinds.size + 1 {
    if repeats(
      body,
      max(other_least - 1, 0),
      other_is_limited,
      if other_is_limited { other_most - 1 } else { 0 },
      kinds[cut..],
    ) {
      repeats(
        body,
        max(least - 1, 0),
        is_limited,
        if is_limited { most - 1 } else { 0 },
        kinds[cut..],
      )
    }
  } by {
    looser_counts(
      body,
      max(least - 1, 0),
      is_limited,
      if is_limited { most - 1 } else { 0 },
      max(other_least - 1, 0),
      other_is_limited,
      if other_is_limited { other_most - 1 } else { 0 },
      kinds[cut..],
    )
  }
}

// Two ranges of counts with no gap between them allow just what their whole span does.
proof fn counts_join<K: Key + Copy + Owned>(
  body: Rule<K>,
  least: Int,
  most: Int,
  other_least: Int,
  is_limited: Bool,
  other_most: Int,
  kinds: [K],
) {
  require least <= other_least <= most + 1 and 0 <= most and (not is_limited or most <= other_most)
  claim repeats(body, least, is_limited, other_most, kinds)
    == (repeats(body, least, true, most, kinds)
      or repeats(body, other_least, is_limited, other_most, kinds))
  decreases kinds.size

  looser_counts(body, least, is_limited, other_most, least, true, most, kinds)
  looser_counts(body, least, is_limited, other_most, other_least, is_limited, other_most, kinds)
  fewer = max(least - 1, 0)
  lower = if is_limited { other_most - 1 } else { 0 }
  prove every cut in 1..kinds.size + 1 {
    if repeats(body, fewer, is_limited, lower, kinds[cut..]) {
      (most > 0 and repeats(body, fewer, true, most - 1, kinds[cut..]))
        or repeats(body, max(other_least - 1, 0), is_limited, lower, kinds[cut..])
    }
  } by {
    if most > 0 {
      counts_join(body, fewer, most - 1, max(other_least - 1, 0), is_limited, lower, kinds[cut..])
    }
  }
}

proof fn counts_runs<K: Key + Copy + Owned>(body: Rule<K>, least: Int, most: Int?, kinds: [K]) {
  require is_count_range(least, most)
  claim repeats(body, least, most is not none, most else 0, kinds)
    == is_repeat(body, least, most, kinds)

  runs_of_repeats(body, least, most is not none, most else 0, kinds)
  highest = if most is some(limit) { limit } else { least + kinds.size }
  prove every count in least..highest + 1 {
    if is_runs(body, count, kinds) { repeats(body, least, most is not none, most else 0, kinds) }
  } by {
    repeats_of_runs(body, count, least, most is not none, most else 0, kinds)
  }
}

internal proof fn repeats_of_runs<K: Key + Copy + Owned>(
  body: Rule<K>,
  count: Int,
  least: Int,
  is_limited: Bool,
  most: Int,
  kinds: [K],
) {
  require 0 <= least <= count and (not is_limited or count <= most) and is_runs(body, count, kinds)
  claim repeats(body, least, is_limited, most, kinds)
  decreases count

  if count > 0 {
    prove every cut in 0..kinds.size + 1 {
      if body.matches(kinds[..cut]) and is_runs(body, count - 1, kinds[cut..]) {
        repeats(body, least, is_limited, most, kinds)
      }
    } by {
      if cut == 0 {
        repeats_of_runs(body, count - 1, 0, is_limited, most, kinds)
        any_least(body, least, is_limited, most, kinds)
      } else {
        repeats_of_runs(
          body,
          count - 1,
          max(least - 1, 0),
          is_limited,
          if is_limited { most - 1 } else { 0 },
          kinds[cut..],
        )
      }
    }
  }
}

proof fn runs_of_repeats<K: Key + Copy + Owned>(
  body: Rule<K>,
  least: Int,
  is_limited: Bool,
  most: Int,
  kinds: [K],
) {
  require 0 <= least and (not is_limited or least <= most)
  claim if repeats(body, least, is_limited, most, kinds) {
    any count in least..least + kinds.size + 1 {
      (not is_limited or count <= most) and is_runs(body, count, kinds)
    }
  }

  decreases kinds.size

  if kinds.size == 0 {
    if body.matches(kinds) { empty_runs(body, least, kinds) }
  } else if not is_limited or most > 0 {
    fewer = max(least - 1, 0)
    lower = if is_limited { most - 1 } else { 0 }
    prove every cut in 1..kinds.size + 1 {
      if body.matches(kinds[..cut]) and repeats(body, fewer, is_limited, lower, kinds[cut..]) {
        any count in least..least + kinds.size + 1 {
          (not is_limited or count <= most) and is_runs(body, count, kinds)
        }
      }
    } by {
      runs_of_repeats(body, fewer, is_limited, lower, kinds[cut..])
      prove every count in fewer..fewer + kinds.size - cut + 1 {
        if is_runs(body, count, kinds[cut..]) { is_runs(body, count + 1, kinds) }
      }
    }
  }
}

proof fn empty_runs<K: Key + Copy + Owned>(body: Rule<K>, count: Int, kinds: [K]) {
  require kinds.size == 0 and body.matches(kinds)
  claim is_runs(body, count, kinds)
  decreases max(count, 0)

  if count > 0 { empty_runs(body, count - 1, kinds) }
}

// If the body may be empty, the least count makes no difference.
proof fn any_least<K: Key + Copy + Owned>(
  body: Rule<K>,
  least: Int,
  is_limited: Bool,
  most: Int,
  kinds: [K],
) {
  require body.matches([])
  claim repeats(body, least, is_limited, most, kinds) == repeats(body, 0, is_limited, most, kinds)
  decreases kinds.size

  lower = if is_limited { most - 1 } else { 0 }
  prove every cut in 1..kinds.size + 1 {
    repeats(body, max(least - 1, 0), is_limited, lower, kinds[cut..])
      == repeats(body, 0, is_limited, lower, kinds[cut..])
  } by {
    any_least(body, max(least - 1, 0), is_limited, lower, kinds[cut..])
  }
}

internal proof fn one_more_run<K: Key + Copy + Owned>(
  body: Rule<K>,
  count: Int,
  kinds: [K],
  run: [K],
) {
  require count >= 0 and is_runs(body, count, kinds) and body.matches(run)
  claim is_runs(body, count + 1, kinds + run)
  decreases count

  whole = kinds + run
  if count > 0 {
    prove every cut in 0..kinds.size + 1 {
      if body.matches(kinds[..cut]) and is_runs(body, count - 1, kinds[cut..]) {
        is_runs(body, count + 1, whole)
      }
    } by {
      one_more_run(body, count - 1, kinds[cut..], run)
    }
  }
}

proof fn wider_body<K: Key + Copy + Owned>(
  body: Rule<K>,
  wider: Rule<K>,
  least: Int,
  is_limited: Bool,
  most: Int,
  kinds: [K],
) {
  require wider.includes(body) and kinds.size <= 1 << 48
  claim if repeats(body, least, is_limited, most, kinds) {
    repeats(wider, least, is_limited, most, kinds)
  }

  decreases kinds.size

  lower = if is_limited { most - 1 } else { 0 }
  prove every cut in 1..kinds.size + 1 {
    if body.matches(kinds[..cut])
        and repeats(body, max(least - 1, 0), is_limited, lower, kinds[cut..]) {
      wider.matches(kinds[..cut])
        and repeats(wider, max(least - 1, 0), is_limited, lower, kinds[cut..])
    }
  } by {
    wider_body(body, wider, max(least - 1, 0), is_limited, lower, kinds[cut..])
  }
}

proof fn runs_hold_at_most<K: Key + Copy + Owned>(
  body: Rule<K>,
  least: Int,
  is_limited: Bool,
  most: Int,
  kinds: [K],
  counted: Set<K>,
  per_run: Int,
) {
  require body.holds_at_most(counted, per_run) and per_run >= 0 and kinds.size <= Size.max_items()
  claim if repeats(body, least, is_limited, most, kinds) and (is_limited or per_run == 0) {
    count_among(kinds, counted) <= per_run * max(most, 0)
  }

  decreases kinds.size

  lower = if is_limited { most - 1 } else { 0 }
  prove every cut in 1..kinds.size + 1 {
    if (if is_limited { most > 0 } else { per_run == 0 })
        and body.matches(kinds[..cut])
        and repeats(body, max(least - 1, 0), is_limited, lower, kinds[cut..]) {
      count_among(kinds, counted) <= per_run * max(most, 0)
    }
  } by {
    runs_hold_at_most(body, max(least - 1, 0), is_limited, lower, kinds[cut..], counted, per_run)
  }
}
