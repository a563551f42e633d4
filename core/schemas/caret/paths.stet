// Works out where a paste at a caret put things, from its plan.

part of schemas

// This goes inward, since a piece's place depends on what's added around it.
fn CaretPlan.describe<K: Key + Copy + Owned, C: Owned>(
  self,
  take tree: Node<K, C>,
  position: [Int],
) -> CaretInsertion<K, C> {
  claim identical(result.tree, old tree) and result.removed is none

  var insertion = Insertion { tree, pasted: [], wrappers: [], fillers: [] }, splits = List<Split>()
  top_path = position[..position.size - 1 - @left.size]
  var first_path = copy top_path, second_path = copy top_path
  var around_first: read Placement<K> = @top
  var around_second: read Placement<K> = @top
  @top.describe(edit insertion, top_path)
  for pieces in reverse @left {
    if pieces.first is some(first) {
      first_path.push(around_first.index_before())
      first.describe(edit insertion, first_path)
      around_first = first
    }

    if pieces.second is some(second) {
      second_path.push(around_second.index_after())
      second.describe(edit insertion, second_path)
      around_second = second
      if pieces.first is not none {
        splits.push(Split { first: first_path, second: second_path })
      }
    }
  }

  // That's document order.
  insertion.pasted.sort()
  insertion.wrappers.sort()
  insertion.fillers.sort()
  Insertion { tree: adjusted, pasted, wrappers, fillers } = take insertion
  CaretInsertion { tree: adjusted, pasted, wrappers, fillers, splits }
}

fn Placement.describe<K: Key + Copy + Owned, C: Owned>(
  self,
  edit insertion: Insertion<K, C>,
  path: [Int],
) {
  insertion.describe(path, @plan.steps, @gap.before.size, @to - @from)
}

// The new indexes of the node's own children that are next to the caret.
fn Placement.index_before(self) -> Int { @plan.index_of(@gap.before.size - 1) }
fn Placement.index_after(self) -> Int { @plan.index_of(@gap.before.size + @to - @from) }
