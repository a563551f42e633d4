// The cheapest ways to finish a plan from one spot of the estimates.
//
// An outline has no room for a high limit. So a way counts the nodes of a long run that it puts in
// one wrapper, and is dropped once they're too many. A dearer way that puts fewer there is kept
// beside it, to take over.

part lemmas/way_lemmas

import ./costs { Cost }
import ./schemas { Rank }

// A wrapper of one kind holds at most so many children of another. With no wrapper, it's the room
// that a parent has for its stretch of a shared paste.
pub data Cap { wrapper: Rank?, kind: Rank, most: Size }

// How many of a cap's children a way has, before that wrapper closes.
pub data Tally { cap: Cap, count: Int }

pub data Way { cost: Cost, tally: Tally }

pub data Ways {
  // The cheapest that has no tally.
  plain: Cost? = none,
  tallied: List<Way> = [],
}

// Returns a tally with one more child. A way only keeps one, so that of another cap is forgotten.
pub fn one_more(tally: Tally?, cap: Cap) -> Tally {
  Tally { cap, count: if tally is some(known) and known.cap == cap { known.count + 1 } else { 1 } }
}

// Returns what's left of a tally at either end of a wrapper.
pub fn Tally.past(self, wrapper: Rank?) -> Tally? {
  if wrapper is not none and @cap.wrapper == wrapper { none } else { self }
}

fn Tally.is_within(self, other: Tally) -> Bool { @cap == other.cap and @count <= other.count }
fn Way.beats(self, other: Way) -> Bool { @cost <= other.cost and @tally.is_within(other.tally) }

// Adds a way and returns true, unless one that's known is as good.
pub inline fn Ways.add(edit self, cost: Cost, tally: Tally?) -> Bool {
  claim @has(cost.wrapper_ends, tally) and @includes(old self)
  claim result or identical(self, old self)

  if @plain is some(known) and known <= cost { return false }
  if tally is some(count) { return @add_tallied(Way { cost, tally: count }) }
  @plain = cost
  true
}

fn Ways.add_tallied(edit self, way: Way) -> Bool {
  claim @has(way.cost.wrapper_ends, way.tally) and @includes(old self)
  claim result or identical(self, old self)

  if @tallied.any(known => known.beats(way)) { return false }
  @tallied.retain(known => not way.beats(known))
  @tallied.push(way)
  true
}

pub fn Ways.lowest(self) -> Cost? {
  claim @are_at_least(result)

  var lowest = @plain
  for way in @tallied { lowest = min(way.cost, lowest else way.cost) }
  lowest
}
