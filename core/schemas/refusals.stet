// Says why an insertion was refused.

part of schemas

pub type Refusal<K: Key + Copy + Owned> =
  // Nothing that could be added makes the paste fit.
  | no_fit(Obstacle<K>)
  // A pasted node breaks a rule itself. The path starts with its index in the paste.
  | invalid_paste(Mismatch<K>)
  // The tree breaks a rule in a way that no insertion here could mend. The path is in that tree.
  | invalid_tree(Mismatch<K>)
  | bad_position(NoSuchPosition)
  // The work limit was reached for a paste at this position. The paste may or may not fit.
  | too_costly(List<Int>)

// The point at which a paste goes wrong.
pub data Obstacle<K: Key + Copy + Owned> {
  // Where the paste was to go.
  position: List<Int>,
  // The index of the first pasted node that can't follow those before it, whatever comes next. If
  // the paste only lacks something that can't be invented, it's the size of the paste.
  index: Size,
  // That node's kind, or none if the paste ends too soon.
  found: K?,
  // The kinds that could come in its place. If some could with no wrapper around them or any
  // earlier pasted node, only those are listed.
  expected: List<K>,
}

Refusal<K: Key + Copy + Owned + Shown> is Shown {
  fn text(self) -> Text {
    match self {
      :no_fit(Obstacle { position, index, found, expected }) =>
        "the paste doesn't fit at {position}: at its node {index}, {contrast(expected, found)}"
      :invalid_paste(mismatch) => "the paste isn't valid: {mismatch}"
      :invalid_tree(mismatch) => "the tree isn't valid: {mismatch}"
      :bad_position(problem) => "{problem}"
      :too_costly(position) => "the paste at {position} is too costly for the work limit"
    }
  }
}

// Explains a paste for which there's no plan.
fn Schema.refusal<K: Key + Copy + Owned, C: Owned>(
  self,
  tree: Node<K, C>,
  position: [Int],
  gap: Gap<K>,
  pasted: [K],
  edit budget: Budget,
) -> Refusal<K> fails OverBudget {
  proved require gap.is_at(tree, position)
  claim succeeds or budget.is_limited()
  claim fails or match result {
    :no_fit(obstacle) => @explains(obstacle, tree, position, pasted)
    :invalid_tree(_) => not @is_valid(tree)
    else => false
  }

  claim if succeeds and result is :invalid_tree(_) {
    every other: List<K> { not @can_fit(tree, position, other) }
  }

  claim if succeeds and result is :no_fit(obstacle) and obstacle.index < pasted.size {
    every rest: List<K> {
      not @can_fit(tree, position, pasted[..obstacle.index + 1] + rest)
    }
  }

  if not @could_start(gap, [], may_wrap: false, edit budget) {
    prove every other: List<K> { not @may_fit(gap.with_paste(other)) } by {
      @fit_has_start(gap, [], other)
    }

    @check(tree) catch mismatch { return :invalid_tree(mismatch) }
    proof @valid_tree_can_start(tree, position)
    unreachable()
  }

  index = @longest_start(gap, pasted, edit budget)
  prove every rest: List<K> {
    index == pasted.size or not @may_fit(gap.with_paste(pasted[..index + 1] + rest))
  } by {
    // A paste that fitted would have a start that did.
    if index < pasted.size { @fit_has_start(gap, pasted[..index + 1], rest) }
  }

  spec start = pasted[..index]
  prove every kind: K {
    @can_start(tree, position, start + [kind], false)
        == @may_start(gap.with_paste(start + [kind]), false)
      and @can_start(tree, position, start + [kind], true)
        == @may_start(gap.with_paste(start + [kind]), true)
  }

  var expected = @kinds_after(gap, pasted[..index], may_wrap: false, edit budget)
  prove expected.is_empty()
    or (expected.has(expected[0])
      and @definitions.has(expected[0])
      and @can_start(tree, position, start + [expected[0]], false))
  if expected.is_empty() {
    expected = @kinds_after(gap, pasted[..index], may_wrap: true, edit budget)
  }

  :no_fit(Obstacle { position, index, found: pasted.get(index), expected })
}

// Returns how many of the pasted nodes could start a paste that fits. If some could then so could
// fewer, so this is a binary search. It tries one node first, since a parent that's full can be
// slow to refuse more.
fn Schema.longest_start(self, gap: Gap<K>, pasted: [K], edit budget: Budget) -> Size
    fails OverBudget {
  proved require @may_start(gap.with_paste([]), true)
  claim succeeds or budget.is_limited()
  claim if succeeds {
    result <= pasted.size and @may_start(gap.with_paste(pasted[..result]), true)
  }

  claim fails or result == pasted.size or not @may_start(gap.with_paste(pasted[..result + 1]), true)

  var enough = 0, too_many = pasted.size + 1
  while too_many - enough > 1 {
    // The first `enough` nodes could start a paste, and the first `too_many` couldn't.
    invariant 0 <= enough < too_many <= pasted.size + 1
      and @may_start(gap.with_paste(pasted[..enough]), true)
      and (too_many > pasted.size or not @may_start(gap.with_paste(pasted[..too_many]), true))

    size = if enough == 0 { 1 } else { (enough + too_many) / 2 }
    if @could_start(gap, pasted[..size], may_wrap: true, edit budget) {
      enough = size
    } else {
      too_many = size
    }
  }

  enough
}

fn Schema.kinds_after(self, gap: Gap<K>, start: [K], may_wrap: Bool, edit budget: Budget) -> List<K>
    fails OverBudget {
  claim succeeds or budget.is_limited()
  claim if succeeds {
    every kind: K {
      result.has(kind)
        == (@definitions.has(kind) and @may_start(gap.with_paste(start + [kind]), may_wrap))
    }
  }

  var found = List<K>()
  for at, kind in @ranked_kinds {
    invariant every other: K {
      found.has(other)
        == (@ranked_kinds[..at].has(other)
          and @may_start(gap.with_paste(start + [other]), may_wrap))
    }

    if @could_start(gap, start + [kind], may_wrap, edit budget) { found.push(kind) }
  }

  found
}

// Whether some paste that starts with these kinds would fit.
fn Schema.could_start(self, gap: Gap<K>, start: [K], may_wrap: Bool, edit budget: Budget) -> Bool
    fails OverBudget {
  spec paste = Paste { ..gap.with_paste(start), is_unfinished: true }

  claim if succeeds {
    result == @may_start(gap.with_paste(start), may_wrap)
  } else {
    budget.is_limited()
  }

  request = Request {
    ..(@request(gap, start, edit budget) else return false),
    may_wrap,
    is_probe: true,
  }

  prove every other: List<Part<K>> {
    if @fits(paste, other) and (may_wrap or has_no_wrapper(other)) {
      request.is_met_by(self, other)
    }
  } by {
    @fit_is_allowed(request, paste, other)
  }

  plan = search.find_plan(self, request, edit budget) else return false
  proof @allowed_fits(request, paste, plan.parts)
  true
}

// Explains a paste at a caret for which there's no route, by the same rules as `refusal`.
fn Schema.caret_refusal<K: Key + Copy + Owned, C: Owned>(
  self,
  tree: Node<K, C>,
  position: [Int],
  levels: [Gap<K>],
  pasted: [K],
  edit budget: Budget,
) -> Refusal<K> fails OverBudget {
  proved require @are_levels(levels, tree, position)
  claim succeeds or budget.is_limited()
  claim fails or result is :no_fit(_) or (result is :invalid_tree(_) and not @is_valid(tree))

  if levels.size == 1 {
    return @refusal(tree, position, levels[0], pasted, edit budget)
  }

  rough = @roughened_for(levels, pasted, edit budget)
  if not routes.could_start(rough, levels, [], may_wrap: false, edit budget) {
    @check(tree) catch mismatch { return :invalid_tree(mismatch) }
    panic("a valid tree takes an empty paste")
  }

  index = routes.longest_start(rough, levels, pasted, edit budget)
  var expected = routes.kinds_after(rough, levels, pasted[..index], may_wrap: false, edit budget)
  if expected.is_empty() {
    expected = routes.kinds_after(rough, levels, pasted[..index], may_wrap: true, edit budget)
  }

  :no_fit(Obstacle { position, index, found: pasted.get(index), expected })
}
