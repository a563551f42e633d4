// The steps that show that a paste can only fit if its first nodes could start one. The parts that
// fit the whole paste fit its start too, once those that hold only later nodes are made fillers.

part of schemas

// Where a column is once the given nodes `from..to` are taken out.
spec fn column_without(column: Size, from: Size, to: Size) -> Size {
  if column <= from or to < from { column } else { max(from, column - (to - from)) }
}

spec fn part_without<K: Key + Copy + Owned>(part: Part<K>, from: Size, to: Size) -> Part<K> {
  claim result.kind == part.kind
  claim result.from == column_without(part.from, from, to)
  claim result.to == column_without(part.to, from, to)

  start = column_without(part.from, from, to)
  end = column_without(part.to, from, to)
  Part {
    kind: part.kind,
    origin: if start == end { :filler } else { part.origin },
    from: start,
    to: end,
    inside: part.inside.map(inner => part_without(inner, from, to)),
  }
}

proof fn spans_without<K: Key + Copy + Owned>(
  parts: [Part<K>],
  start: Size,
  end: Size,
  from: Size,
  to: Size,
) {
  require spans(parts, start, end)

  spec shorter = parts.map(part => part_without(part, from, to))

  claim spans(shorter, column_without(start, from, to), column_without(end, from, to))
  claim identical(kinds_in(shorter), kinds_in(parts))
}

// `start` is the same paste, stopped early so that the user could go on.
spec fn is_start_of<K: Key + Copy + Owned>(start: Paste<K>, whole: Paste<K>) -> Bool {
  start.is_unfinished
    and not whole.is_unfinished
    and start.parent == whole.parent
    and start.start == whole.start
    and 0 <= start.start <= start.end <= whole.end <= whole.given.size <= Size.largest()
    and identical(start.given, whole.given[..start.end] + whole.given[whole.end..])
}

proof fn Schema.legal_without(self, start: Paste<K>, whole: Paste<K>, part: Part<K>) {
  require is_start_of(start, whole) and @is_legal(whole, part)
  claim @is_legal(start, part_without(part, start.end, whole.end))

  if part.origin is :wrapper {
    prove every inner in part.inside {
      @is_legal(start, part_without(inner, start.end, whole.end))
    } by {
      @legal_without(start, whole, inner)
    }
  }
}

proof fn Schema.fits_without(self, start: Paste<K>, whole: Paste<K>, parts: [Part<K>]) {
  require is_start_of(start, whole) and @fits(whole, parts)
  claim @fits(start, parts.map(part => part_without(part, start.end, whole.end)))

  spans_without(parts, 0, whole.given.size, start.end, whole.end)
  prove every part in parts { @is_legal(start, part_without(part, start.end, whole.end)) } by {
    @legal_without(start, whole, part)
  }
}

// An empty start needs no wrapper.
proof fn Schema.fit_has_start(self, gap: Gap<K>, start: [K], rest: [K]) {
  spec whole = gap.with_paste(start + rest)

  claim if @may_fit(whole) { @may_start(gap.with_paste(start), start.size > 0) }

  unfinished = Paste { ..gap.with_paste(start), is_unfinished: true }
  prove every parts: List<Part<K>> {
    if @fits(whole, parts) { @may_start(gap.with_paste(start), start.size > 0) }
  } by {
    @fits_without(unfinished, whole, parts)
  }
}

proof fn Schema.no_fit_without_start(self, scope: Scope<K>, start: [K]) {
  claim if scope is :parent(gap) and not @may_start(gap.with_paste(start), start.size > 0) {
    every rest: List<K> { not @may_fit(gap.with_paste(start + rest)) }
  }

  if scope is :parent(gap) and not @may_start(gap.with_paste(start), start.size > 0) {
    prove every rest: List<K> { not @may_fit(gap.with_paste(start + rest)) } by {
      @fit_has_start(gap, start, rest)
    }
  }
}
