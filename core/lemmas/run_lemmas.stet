// Why every plan has at least the wrappers that counting says it has.

part of schemas

internal spec fn Schema.count_of(self, kind: Rank, parts: [Part<K>]) -> Int {
  parts.count(part => @rank(part.kind) == kind)
}

// No node of the parent's kind has more than this many children of the other.
internal spec fn Schema.has_cap(self, parent: Rank, kind: Rank, most: Int) -> Bool {
  opaque

  every parts: List<Part<K>> {
    if @rule_at(parent).matches(kinds_in(parts)) { @count_of(kind, parts) <= most }
  }
}

// Counts the wrappers of these kinds, at every depth.
spec fn wrappers_among<K: Key + Copy + Owned>(part: Part<K>, kinds: Set<K>) -> Int {
  claim result >= 0

  if part.origin is not :wrapper { return 0 }
  Int(kinds.has(part.kind)) + part.inside.sum(inner => wrappers_among(inner, kinds))
}

spec fn all_wrappers_among<K: Key + Copy + Owned>(parts: [Part<K>], kinds: Set<K>) -> Int {
  parts.sum(part => wrappers_among(part, kinds))
}

// Every way to fit the paste has at least this many wrappers of these kinds.
spec fn Schema.needs(self, paste: Paste<K>, kinds: Set<K>, count: Int) -> Bool {
  every parts: List<Part<K>> {
    if @fits(paste, parts) { count <= all_wrappers_among(parts, kinds) }
  }
}

// If this kind can be a wrapper, it holds at most so many `inner` nodes, and none unless it's
// `outer`.
spec fn Schema.holds_within(
  self,
  definition: Definition<K>,
  inner: Set<K>,
  outer: Set<K>,
  most: Int,
) -> Bool {
  definition.needs_content
    or definition.children.holds_at_most(inner, if outer.has(definition.kind) { most } else { 0 })
}

proof fn Schema.needs_holders(
  self,
  paste: Paste<K>,
  inner: Set<K>,
  inner_count: Int,
  outer: Set<K>,
  most: Int,
  count: Int,
) {
  require most > 0
    and every _, definition in @definitions { @holds_within(definition, inner, outer, most) }
  require @definitions.get(paste.parent) is some(parent) and parent.children.holds_at_most(inner, 0)
  require @needs(paste, inner, inner_count)
  require (count - 1) * most < inner_count + count_among(paste.given, inner)
  claim @needs(paste, outer, count)

  prove every parts: List<Part<K>> {
    if @fits(paste, parts) { count <= all_wrappers_among(parts, outer) }
  } by {
    prove every part in parts {
      part.from > paste.given.size or is_housed(part, paste, inner, outer, most)
    } by {
      if part.from <= paste.given.size { @legal_is_housed(part, paste, inner, outer, most) }
    }

    housed_add_up(parts, parts.size, 0, paste.given.size, paste, inner, outer, most)
  }
}

// Each `inner` node in this part, but for the part itself, takes up a place in an `outer` wrapper.
spec fn is_housed<K: Key + Copy + Owned>(
  part: Part<K>,
  paste: Paste<K>,
  inner: Set<K>,
  outer: Set<K>,
  most: Int,
) -> Bool {
  part.from <= part.to <= paste.given.size
    and count_among(paste.given[part.from..part.to], inner) + wrappers_among(part, inner)
      <= Int(inner.has(part.kind)) + most * wrappers_among(part, outer)
}

proof fn Schema.legal_is_housed(
  self,
  part: Part<K>,
  paste: Paste<K>,
  inner: Set<K>,
  outer: Set<K>,
  most: Int,
) {
  require most > 0
    and every _, definition in @definitions { @holds_within(definition, inner, outer, most) }
  require @is_legal(paste, part) and part.from <= paste.given.size
  claim is_housed(part, paste, inner, outer, most)

  if part.origin is :wrapper {
    prove every child in part.inside {
      child.from > paste.given.size or is_housed(child, paste, inner, outer, most)
    } by {
      if child.from <= paste.given.size { @legal_is_housed(child, paste, inner, outer, most) }
    }

    housed_add_up(part.inside, part.inside.size, part.from, part.to, paste, inner, outer, most)
    prove identical(part.inside[..part.inside.size], part.inside)
    prove count_among(kinds_in(part.inside), inner) <= if outer.has(part.kind) { most } else { 0 }
  }
}

proof fn housed_add_up<K: Key + Copy + Owned>(
  parts: [Part<K>],
  count: Int,
  from: Int,
  to: Int,
  paste: Paste<K>,
  inner: Set<K>,
  outer: Set<K>,
  most: Int,
) {
  require 0 <= count <= parts.size and 0 <= from <= paste.given.size and spans(parts, from, to)
  require every part in parts {
    part.from > paste.given.size or is_housed(part, paste, inner, outer, most)
  }

  spec end = reach(parts, count, from)

  claim from <= end <= paste.given.size
    and count_among(paste.given[from..end], inner) + all_wrappers_among(parts[..count], inner)
      <= count_among(kinds_in(parts[..count]), inner)
        + most * all_wrappers_among(parts[..count], outer)

  decreases count

  if count > 0 {
    housed_add_up(parts, count - 1, from, to, paste, inner, outer, most)
    last = parts[count - 1]
    prove identical(kinds_in(parts[..count]), kinds_in(parts[..count - 1]) + [last.kind])
  }
}

proof fn Schema.needs_both(
  self,
  paste: Paste<K>,
  first: Set<K>,
  first_count: Int,
  second: Set<K>,
  second_count: Int,
  both: Set<K>,
) {
  require @needs(paste, first, first_count) and @needs(paste, second, second_count)
  require every kind: K {
    Int(first.has(kind)) + Int(second.has(kind)) <= Int(both.has(kind))
  }

  claim @needs(paste, both, first_count + second_count)

  prove every parts: List<Part<K>> {
    all_wrappers_among(parts, first) + all_wrappers_among(parts, second)
      <= all_wrappers_among(parts, both)
  } by {
    prove every part in parts {
      wrappers_among(part, first) + wrappers_among(part, second) <= wrappers_among(part, both)
    } by {
      counted_apart(part, first, second, both)
    }
  }
}

proof fn counted_apart<K: Key + Copy + Owned>(
  part: Part<K>,
  first: Set<K>,
  second: Set<K>,
  both: Set<K>,
) {
  require every kind: K {
    Int(first.has(kind)) + Int(second.has(kind)) <= Int(both.has(kind))
  }

  claim wrappers_among(part, first) + wrappers_among(part, second) <= wrappers_among(part, both)

  prove every child in part.inside {
    wrappers_among(child, first) + wrappers_among(child, second) <= wrappers_among(child, both)
  } by {
    counted_apart(child, first, second, both)
  }
}

proof fn Schema.needs_in_all(self, paste: Paste<K>, kinds: Set<K>, count: Int) {
  require @needs(paste, kinds, count)
  claim every parts: List<Part<K>> {
    if @fits(paste, parts) { count <= wrapper_count(parts) }
  } by {
    prove every part in parts { wrappers_among(part, kinds) <= wrappers_in(part) } by {
      no_more_than_all(part, kinds)
    }
  }
}

proof fn no_more_than_all<K: Key + Copy + Owned>(part: Part<K>, kinds: Set<K>) {
  claim wrappers_among(part, kinds) <= wrappers_in(part)

  prove every child in part.inside { wrappers_among(child, kinds) <= wrappers_in(child) } by {
    no_more_than_all(child, kinds)
  }
}
