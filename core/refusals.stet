// Says why an insertion was refused.

part of schemas

pub type Refusal<K: Key + Copy + Owned> =
  // Nothing that could be added makes the paste fit.
  | no_fit(Obstacle<K>)
  // A pasted node breaks a rule itself. The path starts with its index in the paste.
  | invalid_paste(Mismatch<K>)
  // The tree breaks a rule in a way that no insertion here could mend. The path is in that tree.
  | invalid_tree(Mismatch<K>)
  | bad_position(NoSuchPosition)

// The point at which a paste goes wrong.
pub data Obstacle<K: Key + Copy + Owned> {
  // Where the paste was to go.
  position: List<Int>,
  // The index of the first pasted node that can't follow those before it, whatever comes next. If
  // the paste only lacks something that can't be invented, it's the size of the paste.
  index: Size,
  // That node's kind, or none if the paste ends too soon.
  found: K?,
  // The kinds that could come in its place. Those that would take a wrapper are only listed if
  // there are no others.
  expected: List<K>,
}

Refusal<K: Key + Copy + Owned + Shown> is Shown {
  fn text(self) -> Text {
    match self {
      :no_fit(Obstacle { position, index, found, expected }) =>
        "the paste doesn't fit at {position}: at its node {index}, {contrast(expected, found)}"
      :invalid_paste(mismatch) => "the paste isn't valid: {mismatch}"
      :invalid_tree(mismatch) => "the tree isn't valid: {mismatch}"
      :bad_position(problem) => "{problem}"
    }
  }
}

// Explains a paste for which there's no plan.
fn Schema.refusal<K: Key + Copy + Owned, C: Owned>(
  self,
  tree: Node<K, C>,
  position: [Int],
  gap: Gap<K>,
  pasted: [K],
) -> Refusal<K> {
  claim match result {
    :no_fit(obstacle) =>
      obstacle.position == position and obstacle.found == pasted.get(obstacle.index)
    :invalid_tree(_) => not @is_valid(tree)
    else => false
  }

  if not @could_start(gap, [], may_wrap: false) {
    @check(tree) catch mismatch { return :invalid_tree(mismatch) }
    panic("an empty paste fits a valid tree")
  }

  // If some nodes could start a paste then so could fewer, so this is a binary search.
  sizes = List.filled_by(pasted.size, at => at + 1)
  index = sizes.partition_point(size => @could_start(gap, pasted[..size], may_wrap: true))

  var expected = @kinds_after(gap, pasted[..index], may_wrap: false)
  if expected.is_empty() {
    expected = @kinds_after(gap, pasted[..index], may_wrap: true)
  }

  :no_fit(Obstacle { position, index, found: pasted.get(index), expected })
}

fn Schema.kinds_after(self, gap: Gap<K>, start: [K], may_wrap: Bool) -> List<K> {
  @kinds().filter(kind => @could_start(gap, start + [kind], may_wrap))
}

// Whether some paste that starts with these kinds would fit.
fn Schema.could_start(self, gap: Gap<K>, start: [K], may_wrap: Bool) -> Bool {
  request = @request(gap, start) else return false
  search.find_plan(self, Request { ..request, may_wrap, is_probe: true }) is not none
}
