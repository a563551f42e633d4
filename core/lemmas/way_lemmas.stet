// The terms in which the claims about the estimates speak of a spot's ways.

part of ways

// There's a way with no more wrapper ends than this, and no more of a tally.
pub spec fn Ways.has(self, wrapper_ends: Int, tally: Tally?) -> Bool {
  (@plain is some(cost) and cost.wrapper_ends <= wrapper_ends)
    or (tally is some(most) and any way in @tallied {
      way.cost.wrapper_ends <= wrapper_ends and way.tally.is_within(most)
    })
}

pub spec fn Ways.includes(self, earlier: Ways) -> Bool {
  every wrapper_ends: Int {
    every tally: Tally? {
      if earlier.has(wrapper_ends, tally) { @has(wrapper_ends, tally) }
    }
  }
}

pub spec fn Ways.are_at_least(self, lowest: Cost?) -> Bool {
  (if @plain is some(cost) {
    lowest is some(least) and least.wrapper_ends <= cost.wrapper_ends
  })
    and every way in @tallied {
      lowest is some(least) and least.wrapper_ends <= way.cost.wrapper_ends
    }
}
