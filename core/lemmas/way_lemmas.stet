// The terms in which the claims about the estimates speak of a spot's ways.

part of ways

// There's a way with no more wrapper ends than this, and no more of a tally.
pub spec fn Ways.has(self, wrappers: Int, tally: Tally?) -> Bool {
  (@plain is some(cost) and cost.wrappers <= wrappers)
    or (tally is some(most)
      and any way in @tallied { way.cost.wrappers <= wrappers and way.tally.is_within(most) })
}

pub spec fn Ways.includes(self, earlier: Ways) -> Bool {
  every wrappers: Int {
    every tally: Tally? {
      if earlier.has(wrappers, tally) { @has(wrappers, tally) }
    }
  }
}

pub spec fn Ways.are_at_least(self, lowest: Cost?) -> Bool {
  (if @plain is some(cost) { lowest is some(least) and least.wrappers <= cost.wrappers })
    and every way in @tallied {
      lowest is some(least) and least.wrappers <= way.cost.wrappers
    }
}
