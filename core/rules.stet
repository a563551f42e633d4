// Content rules, and how a list of kinds is matched against one.
//
// Matching works by partial derivatives: after each child, what the rule still asks for is itself a
// rule, called a remainder. A count is just lowered by one, so a large count costs no memory.

part lemmas/matching_lemmas, terms/matching

// Says which kinds a node's children may have, and in what order. Build one with the functions
// below. The parts are Frozen so that a remainder shares them with its rule.
pub type Rule<K: Key + Copy + Owned> =
  | no_children
  | child(K)
  | pair(Frozen<Rule<K>>, Frozen<Rule<K>>)
  | alternatives(Frozen<List<Rule<K>>>)
  | counted(Frozen<Rule<K>>, Int, Int?)

// Allows no children.
pub fn Rule.empty() -> Rule<K> {
  claim every kinds: List<K> { result.matches(kinds) == (kinds.size == 0) }

  :no_children
}

// Allows exactly one child, of this kind.
pub fn Rule.one(take kind: K) -> Rule<K> {
  claim every kinds: List<K> { result.matches(kinds) == (kinds == [old kind]) }

  :child(kind)
}

// Allows exactly one child, of any of these kinds.
pub fn Rule.one_of(kinds: [K]) -> Rule<K> {
  claim every children: List<K> {
    result.matches(children) == (children.size == 1 and kinds.has(children[0]))
  }

  Rule.choice(kinds.map(kind => Rule.one(kind)))
}

// Allows what any one of the options allows.
pub fn Rule.choice(take options: List<Rule<K>>) -> Rule<K> {
  claim every kinds: List<K> {
    result.matches(kinds) == any option in old options { option.matches(kinds) }
  }

  :alternatives(Frozen.of(options))
}

// Allows each of the parts in turn.
pub fn Rule.sequence(parts: [Rule<K>]) -> Rule<K> {
  claim every kinds: List<K> { result.matches(kinds) == all_in_turn(parts, kinds) }

  var whole = Rule<K>.empty()
  for part in reverse parts { whole = part.then(whole) }

  whole
}

// Allows this rule and then the next.
pub fn Rule.then(take self, take next: Rule<K>) -> Rule<K> {
  claim every kinds: List<K> { result.matches(kinds) == in_turn(old self, old next, kinds) }

  if self is :no_children { return next }
  if next is :no_children { return self }
  :pair(Frozen.of(self), Frozen.of(next))
}

// Allows this rule from `least` to `most` times. If `most` is none, there's no upper limit.
pub fn Rule.repeat(take self, least: Int, most: Int?) -> Rule<K> {
  claim if is_count_range(least, most) {
    every kinds: List<K> {
      result.matches(kinds) == is_repeat(old self, least, most, kinds)
    }
  }

  claim result is :counted(_, kept_least, kept_most)
    and is_count_range(kept_least, kept_most) == is_count_range(least, most)

  // Empty runs make up any least count, and a search would otherwise count down through all of it.
  // Counts that are out of range are kept, for the schema to refuse.
  is_already_met = @may_end() and 0 <= least <= (most else least)
  prove every kinds: List<K> {
    if is_count_range(least, most) {
      repeats(self, if is_already_met { 0 } else { least }, most is not none, most else 0, kinds)
        == is_repeat(self, least, most, kinds)
    }
  } by {
    counts_runs(self, least, most, kinds)
    if is_already_met { any_least(self, least, most is not none, most else 0, kinds) }
  }

  :counted(Frozen.of(self), if is_already_met { 0 } else { least }, most)
}

pub fn Rule.optional(take self) -> Rule<K> {
  claim every kinds: List<K> { result.matches(kinds) == is_repeat(old self, 0, 1, kinds) }

  @repeat(0, 1)
}

pub fn Rule.zero_or_more(take self) -> Rule<K> {
  claim every kinds: List<K> { result.matches(kinds) == is_repeat(old self, 0, none, kinds) }

  @repeat(0, none)
}

pub fn Rule.one_or_more(take self) -> Rule<K> {
  claim every kinds: List<K> { result.matches(kinds) == is_repeat(old self, 1, none, kinds) }

  @repeat(1, none)
}

pub fn Rule.exactly(take self, count: Int) -> Rule<K> {
  claim if count >= 0 {
    every kinds: List<K> { result.matches(kinds) == is_runs(old self, count, kinds) }
  }

  @repeat(count, count)
}

// Whether children of these kinds, in this order, follow the rule.
pub fn Rule.allows(self, kinds: [K]) -> Bool {
  claim result == @matches(kinds)

  var progress = Progress<K>.start(self)
  for at, kind in kinds {
    invariant progress.accepts(kinds[at..]) == @matches(kinds)

    progress = progress.after(kind)
  }

  progress.may_end()
}

// Whether the rule allows there to be no more children.
internal fn Rule.may_end(self) -> Bool {
  claim result == @matches([])

  match self {
    :no_children => true
    :child(_) => false
    :pair(first, second) => first.may_end() and second.may_end()
    :alternatives(options) => options.any(option => option.may_end())
    :counted(body, least, _) => least <= 0 or body.may_end()
  }
}

// Returns the rules for what may follow a first child of this kind. There are none if the children
// can't start with it, and several if it can be read in several ways.
internal fn Rule.remainders(self, kind: K) -> List<Rule<K>> {
  claim every kinds: List<K> { @matches([kind] + kinds) == any_matches(result, kinds) }

  match self {
    :no_children => []
    :child(wanted) => if wanted == kind { [:no_children] } else { [] }
    :pair(first, second) => {
      prove every kinds: List<K> {
        @matches([kind] + kinds)
          == (starts_in(first.value, second.value, kind, kinds)
            or (first.matches([]) and second.matches([kind] + kinds)))
      } by {
        pair_starts(first.value, second.value, kind, kinds)
      }

      within_first = first.remainders_before(second.value, kind)
      if first.may_end() { within_first + second.remainders(kind) } else { within_first }
    }
    :alternatives(options) => options.flat_map(option => option.remainders(kind))
    :counted(body, least, most) => {
      if most is some(limit) and limit <= 0 { return [] }
      again: Rule<K> = :counted(body, max(least, 1) - 1, most.map(limit => limit - 1))
      prove every kinds: List<K> {
        @matches([kind] + kinds) == starts_in(body.value, again, kind, kinds)
      } by {
        repeat_starts(self, body.value, again, kind, kinds)
      }

      body.remainders_before(again, kind)
    }
  }
}

// Returns this rule's remainders, each followed by `next`.
fn Rule.remainders_before(self, next: Rule<K>, kind: K) -> List<Rule<K>> {
  claim every kinds: List<K> {
    any_matches(result, kinds) == starts_in(self, next, kind, kinds)
  }

  @remainders(kind).map(rest => rest.then(next))
}

// Whether this rule allows all that the other does, because they differ only in that its counts are
// looser or it has more optional parts. That's how a rule's remainders differ, and it doesn't look
// for other reasons. Each part of this rule is compared at most once.
internal fn Rule.covers(self, other: Rule<K>) -> Bool {
  claim every kinds: List<K> {
    if result and other.matches(kinds) { @matches(kinds) }
  }

  match self {
    :pair(first, second) => {
      if other is :pair(other_first, other_second) {
        if first.covers(other_first) { return second.covers(other_second) }
      } else if first.covers(other) and second.may_end() {
        return true
      }

      first.may_end() and second.covers(other)
    }
    :counted(body, least, most) => {
      :counted(other_body, other_least, other_most) = other else return false
      prove every kinds: List<K> {
        if least <= other_least
            and is_as_high(most, other_most)
            and body == other_body
            and other.matches(kinds) {
          @matches(kinds)
        }
      } by {
        looser_counts(
          body.value,
          least,
          most is not none,
          most else 0,
          other_least,
          other_most is not none,
          other_most else 0,
          kinds,
        )
      }

      least <= other_least and is_as_high(most, other_most) and body == other_body
    }
    else => self == other
  }
}

// Returns one rule that allows just what this one or the other does, if they differ only in one
// count, and the other's range carries on from this one's.
internal fn Rule.joined(self, other: Rule<K>) -> Rule<K>? {
  claim if result is some(both) {
    every kinds: List<K> {
      both.matches(kinds) == (@matches(kinds) or other.matches(kinds))
    }
  }

  match self {
    :pair(first, second) => {
      :pair(other_first, other_second) = other else return none
      if first == other_first {
        return :pair(first, Frozen.of(try second.joined(other_second)))
      }

      start = try first.joined(other_first)
      if second == other_second { :pair(Frozen.of(start), second) } else { none }
    }
    :counted(body, least, most) => {
      :counted(other_body, other_least, other_most) = other else return none
      limit = try most
      carries_on = least <= other_least and max(other_least, 1) - 1 <= limit
      if not (carries_on and is_as_high(other_most, most) and body == other_body) { return none }
      prove every kinds: List<K> {
        repeats(body.value, least, other_most is not none, other_most else 0, kinds)
          == (@matches(kinds) or other.matches(kinds))
      } by {
        counts_join(
          body.value,
          least,
          limit,
          other_least,
          other_most is not none,
          other_most else 0,
          kinds,
        )
      }

      :counted(body, least, other_most)
    }
    else => none
  }
}

fn is_as_high(most: Int?, other: Int?) -> Bool {
  limit = most else return true
  other is some(other_limit) and limit >= other_limit
}

// Counts a rule's parts, at every depth. Most work on a rule takes time in proportion to that.
internal fn Rule.part_count(self) -> Int {
  match self {
    :no_children | :child(_) => 1
    :pair(first, second) => 1 + first.part_count() + second.part_count()
    :alternatives(options) => 1 + options.sum(option => option.part_count())
    :counted(body, _, _) => 1 + body.part_count()
  }
}

// The parts that `remainders` may visit. It asks of each pair whether its first half may end, so a
// long chain of `then` costs far more than its size.
internal fn Rule.visit_count(self) -> Int {
  match self {
    :no_children | :child(_) => 1
    :pair(first, second) => first.visit_count() + first.part_count() + second.visit_count()
    :alternatives(options) => 1 + options.sum(option => option.visit_count())
    :counted(body, _, _) => 1 + body.visit_count()
  }
}

// Returns how many of a node's children can be of these kinds. With no limit, that's as many as a
// list can hold.
internal fn Rule.most_of(self, counted: Set<K>) -> Size {
  claim result <= Size.max_items() and @holds_at_most(counted, result)

  any_number = Size.max_items()
  match self {
    :no_children => 0
    :child(kind) => if counted.has(kind) { 1 } else { 0 }
    :pair(first, second) => min(first.most_of(counted) + second.most_of(counted), any_number)
    :alternatives(options) => {
      var most: Size = 0
      for option in options.value { most = max(most, option.most_of(counted)) }

      most
    }
    :counted(body, least, most) => {
      per_run = body.most_of(counted)
      prove every kinds: List<K> {
        if @matches(kinds) and (most is not none or per_run == 0) {
          count_among(kinds, counted) <= per_run * max(most else 0, 0)
        }
      } by {
        runs_hold_at_most(body.value, least, most is not none, most else 0, kinds, counted, per_run)
      }

      if per_run == 0 { return 0 }
      runs = max(most else return any_number, 0)
      min(Int(per_run).checked_mul(runs) else any_number, any_number)
    }
  }
}

internal fn Rule.without_upper_limits(self) -> Rule<K> {
  match self {
    :pair(first, second) =>
      :pair(Frozen.of(first.without_upper_limits()), Frozen.of(second.without_upper_limits()))
    :counted(body, least, _) => :counted(body, least, none)
    else => self
  }
}

// Adds up the limits that `without_upper_limits` drops. So of two rules that differ only in those,
// one that covers the other has more room, unless that's more than any memory could fill.
internal fn Rule.room(self) -> Int {
  plenty = 1 << 40
  match self {
    :pair(first, second) => first.room() + second.room()
    :counted(_, _, most) => min(most else plenty, plenty)
    else => 0
  }
}

// Returns a rule that allows at least as much, which only keeps the counts that are below `bound`.
internal fn Rule.with_counts_below(self, bound: Size) -> Rule<K> {
  claim result.includes(self)

  match self {
    :no_children | :child(_) => self
    :pair(first, second) =>
      :pair(Frozen.of(first.with_counts_below(bound)), Frozen.of(second.with_counts_below(bound)))
    :alternatives(options) => Rule.choice(options.map(option => option.with_counts_below(bound)))
    :counted(body, least, most) => {
      wider = body.with_counts_below(bound)
      fewer = if least < bound { least } else { 0 }
      more = if most is some(limit) and limit < bound { most } else { none }
      prove every kinds: List<K> {
        if @matches(kinds) { repeats(wider, fewer, more is not none, more else 0, kinds) }
      } by {
        wider_body(body.value, wider, least, most is not none, most else 0, kinds)
        looser_counts(
          wider,
          fewer,
          more is not none,
          more else 0,
          least,
          most is not none,
          most else 0,
          kinds,
        )
      }

      :counted(Frozen.of(wider), fewer, more)
    }
  }
}

// How far a list of children has got through a rule: a remainder for each way of reading them.
internal type Progress<K: Key + Copy + Owned> { remainders: List<Rule<K>> }

internal fn Progress.start(take rule: Rule<K>) -> Progress<K> { Progress { remainders: [rule] } }

internal fn Progress.after(self, kind: K) -> Progress<K> {
  claim every kinds: List<K> { result.accepts(kinds) == @accepts([kind] + kinds) }

  var remainders = List<Rule<K>>()
  for rule in @remainders { add_uncovered(edit remainders, rule.remainders(kind)) }

  Progress { remainders }
}

internal fn Progress.may_end(self) -> Bool { @remainders.any(rule => rule.may_end()) }

fn add_uncovered<K: Key + Copy + Owned>(edit rules: List<Rule<K>>, more: [Rule<K>]) {
  claim every kinds: List<K> {
    any_matches(rules, kinds) == (any_matches(old rules, kinds) or any_matches(more, kinds))
  }

  for rule in more { add_unless_covered(edit rules, rule) }
}

// Without this, a rule such as "up to 1,000 runs of paragraphs" would keep a remainder for each
// number of runs that the paragraphs so far could make, and a sequence of optional parts would keep
// one for each part. With a least count too, none of those covers another, so they're joined.
// allow(may-not-terminate): each call has one rule fewer than its caller.
fn add_unless_covered<K: Key + Copy + Owned>(edit rules: List<Rule<K>>, take rule: Rule<K>) {
  claim every kinds: List<K> {
    any_matches(rules, kinds) == (any_matches(old rules, kinds) or (old rule).matches(kinds))
  }

  if rules.any(kept => kept.covers(rule)) { return }
  rules.retain(kept => not rule.covers(kept))
  for at in 0..rules.size {
    both = rules[at].joined(rule) else rule.joined(rules[at]) else continue
    _ = rules.remove(at)
    return add_unless_covered(edit rules, both)
  }

  rules.push(rule)
}

// Whether no reading of the children so far follows the rule.
internal fn Progress.is_stuck(self) -> Bool { @remainders.is_empty() }
