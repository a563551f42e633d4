// Says why an insertion was refused.

part of schemas

pub type Refusal<K: Key + Copy + Owned> =
  // Nothing that could be added makes the paste fit.
  | no_fit(Obstacle<K>)
  // A pasted node breaks a rule itself. The path starts with its index in the paste.
  | invalid_paste(Mismatch<K>)
  // The tree breaks a rule in a way that no insertion here could mend. The path is in that tree.
  | invalid_tree(Mismatch<K>)
  | bad_position(NoSuchPosition)
  // The work limit was reached for a paste at this position. The paste may or may not fit.
  | too_costly(List<Int>)

// The point at which a paste goes wrong.
pub data Obstacle<K: Key + Copy + Owned> {
  // Where the paste was to go.
  position: List<Int>,
  // The index of the first pasted node that can't follow those before it, whatever comes next. If
  // the paste only lacks something that can't be invented, it's the size of the paste.
  index: Size,
  // That node's kind, or none if the paste ends too soon.
  found: K?,
  // The kinds that could come in its place. If some could with no wrapper around them or any
  // earlier pasted node, only those are listed.
  expected: List<K>,
}

Refusal<K: Key + Copy + Owned + Shown> is Shown {
  fn text(self) -> Text {
    match self {
      :no_fit(Obstacle { position, index, found, expected }) =>
        "the paste doesn't fit at {position}: at its node {index}, {contrast(expected, found)}"
      :invalid_paste(mismatch) => "the paste isn't valid: {mismatch}"
      :invalid_tree(mismatch) => "the tree isn't valid: {mismatch}"
      :bad_position(problem) => "{problem}"
      :too_costly(position) => "the paste at {position} is too costly for the work limit"
    }
  }
}

// Where a refused paste was free to go. A refusal means the same in either scope, but what it says
// is only proved for a parent. Where the two are searched differently, that only saves work.
type Scope<K: Key + Copy + Owned> =
  // Among one parent's children, as for `insert`.
  | parent(read Gap<K>)
  // Into any of the levels around a caret. Routes are found in this roughened schema.
  | levels([Gap<K>], Schema<K>)

fn Schema.caret_scope(self, levels: [Gap<K>], pasted: [K], edit budget: Budget) -> Scope<K>
    fails OverBudget {
  require levels.size > 0
  claim succeeds or budget.is_limited()
  claim if succeeds and result is :parent(gap) { identical(gap, levels[0]) }

  if levels.size == 1 { return :parent(levels[0]) }
  :levels(levels, @roughened_for(levels, pasted, edit budget))
}

// Explains a paste that doesn't fit.
fn Schema.refusal<K: Key + Copy + Owned, C: Owned>(
  self,
  tree: Node<K, C>,
  position: [Int],
  scope: Scope<K>,
  pasted: [K],
  edit budget: Budget,
) -> Refusal<K> fails OverBudget {
  proved require if scope is :parent(gap) { gap.is_at(tree, position) }
  claim succeeds or budget.is_limited()
  claim fails or match result {
    :no_fit(obstacle) => if scope is :parent(_) { @explains(obstacle, tree, position, pasted) }
    :invalid_tree(_) => not @is_valid(tree)
    else => false
  }

  claim if scope is :parent(_) and succeeds and result is :invalid_tree(_) {
    every other: List<K> { not @can_fit(tree, position, other) }
  }

  claim if scope is :parent(_)
      and succeeds
      and result is :no_fit(obstacle)
      and obstacle.index < pasted.size {
    every rest: List<K> {
      not @can_fit(tree, position, pasted[..obstacle.index + 1] + rest)
    }
  }

  if not @could_start(scope, [], may_wrap: false, edit budget) {
    proof @no_fit_without_start(scope, [])
    @check(tree) catch mismatch { return :invalid_tree(mismatch) }
    if scope is :parent(_) {
      proof @valid_tree_can_start(tree, position)
      unreachable()
    }

    panic("a valid tree takes an empty paste")
  }

  index = @longest_start(scope, pasted, edit budget)
  proof @no_fit_without_start(scope, pasted[..min(index + 1, pasted.size)])
  start = pasted[..index]
  prove if scope is :parent(gap) {
    every kind: K {
      @can_start(tree, position, start + [kind], false)
          == @may_start(gap.with_paste(start + [kind]), false)
        and @can_start(tree, position, start + [kind], true)
          == @may_start(gap.with_paste(start + [kind]), true)
    }
  }

  var expected = @kinds_after(scope, start, may_wrap: false, edit budget)
  prove if scope is :parent(_) and not expected.is_empty() {
    expected.has(expected[0])
      and @definitions.has(expected[0])
      and @can_start(tree, position, start + [expected[0]], false)
  }

  if expected.is_empty() {
    expected = @kinds_after(scope, start, may_wrap: true, edit budget)
  }

  :no_fit(Obstacle { position, index, found: pasted.get(index), expected })
}

// Returns how many of the pasted nodes could start a paste that fits. An empty start has to be
// possible. If some nodes could then so could fewer, so this is a binary search.
fn Schema.longest_start(self, scope: Scope<K>, pasted: [K], edit budget: Budget) -> Size
    fails OverBudget {
  proved require if scope is :parent(gap) { @may_start(gap.with_paste([]), true) }
  claim if succeeds { result <= pasted.size } else { budget.is_limited() }
  claim if succeeds and scope is :parent(gap) {
    @may_start(gap.with_paste(pasted[..result]), true)
      and (result == pasted.size or not @may_start(gap.with_paste(pasted[..result + 1]), true))
  }

  // Probing several levels is dear, and a paste there mostly goes wrong at a kind that none holds.
  likely_end: Size? = match scope {
    :parent(_) => none
    :levels(levels, rough) =>
      routes.holdable_count(rough, levels, pasted, may_wrap: true, edit budget)
  }

  var enough = 0, too_many = (likely_end else pasted.size) + 1
  while too_many - enough > 1 {
    // The first `enough` nodes could start a paste, and the first `too_many` couldn't.
    invariant 0 <= enough < too_many <= (likely_end else pasted.size) + 1
    invariant if scope is :parent(gap) {
      @may_start(gap.with_paste(pasted[..enough]), true)
        and (too_many > pasted.size or not @may_start(gap.with_paste(pasted[..too_many]), true))
    }

    // One node is tried first, since a parent that's full can be slow to refuse more.
    size = if enough == 0 {
      1
    } else if likely_end is some(end) and end < too_many {
      end
    } else {
      (enough + too_many) / 2
    }

    if @could_start(scope, pasted[..size], may_wrap: true, edit budget) {
      enough = size
    } else {
      too_many = size
    }
  }

  enough
}

// Returns each kind that could come next in a paste that starts with these.
fn Schema.kinds_after(
  self,
  scope: Scope<K>,
  start: [K],
  may_wrap: Bool,
  edit budget: Budget,
) -> List<K> fails OverBudget {
  claim succeeds or budget.is_limited()
  claim if succeeds and scope is :parent(gap) {
    every kind: K {
      result.has(kind)
        == (@definitions.has(kind) and @may_start(gap.with_paste(start + [kind]), may_wrap))
    }
  }

  // Probing several levels is dear, and this one probe can save one for each kind.
  if scope is :levels(_, _) and not @could_start(scope, start, may_wrap, edit budget) { return [] }

  var found = List<K>()
  for at, kind in @ranked_kinds {
    invariant if scope is :parent(gap) {
      every other: K {
        found.has(other)
          == (@ranked_kinds[..at].has(other)
            and @may_start(gap.with_paste(start + [other]), may_wrap))
      }
    }

    if @could_start(scope, start + [kind], may_wrap, edit budget) { found.push(kind) }
  }

  found
}

// Whether some paste that starts with these kinds would fit.
fn Schema.could_start(
  self,
  scope: Scope<K>,
  start: [K],
  may_wrap: Bool,
  edit budget: Budget,
) -> Bool fails OverBudget {
  claim succeeds or budget.is_limited()
  claim if succeeds and scope is :parent(gap) {
    result == @may_start(gap.with_paste(start), may_wrap)
  }

  match scope {
    :parent(gap) => @probe(gap, start, may_wrap, edit budget)
    :levels(levels, rough) => routes.probe(rough, levels, start, may_wrap, edit budget)
  }
}
