// Inserts pasted nodes into a tree, with whatever has to be added to make them fit. planning.stet
// chooses what to add, and building.stet adds it.

part of schemas

// The paths are in the new tree, in document order.
pub data Insertion<K: Key + Copy + Owned, C: Owned> {
  tree: Node<K, C>,
  // Where each pasted node went.
  pasted: List<List<Int>>,
  // The containers that were put around pasted nodes.
  wrappers: List<List<Int>>,
  // The siblings that were added. What's inside them isn't listed.
  fillers: List<List<Int>>,
}

// Returns a valid tree with the pasted nodes at this position. It adds the fewest wrappers that
// will work, and then the fewest filler nodes. The parent may be short of required children, but
// the rest of the tree has to be valid. It gives up after `work_limit` steps, unless that's none.
pub fn Schema.insert<K: Key + Copy + Owned, C: Copy + Owned>(
  self,
  take tree: Node<K, C>,
  position: [Int],
  pasted: [Node<K, C>],
  work_limit: WorkLimit? = budgets.default_work_limit,
) -> Insertion<K, C> fails Refusal<K> {
  spec paste = paste_at(old tree, position, kinds_of(pasted))

  claim if succeeds { @is_valid(result.tree) }

  // The given nodes are kept whole and in order, and only wrappers and fillers are added.
  claim if succeeds {
    paste is some(asked) and any parts: List<Part<K>> {
      @fits(asked, parts)
        and @is_rebuilt(result.tree, old tree, position, pasted, parts)
        and wrapper_count(parts) == result.wrappers.size
    }
  }

  // No other way to fit the paste has fewer wrappers.
  claim if succeeds and paste is some(asked) {
    every other: List<Part<K>> {
      if @fits(asked, other) { result.wrappers.size <= wrapper_count(other) }
    }
  }

  // Unless it's too costly, a valid paste is only refused if nothing would make it fit, or the rest
  // of the tree is invalid.
  claim fails :too_costly(_)
    or succeeds
      == (@can_fit(old tree, position, kinds_of(pasted))
        and @is_valid_except(old tree, position[..position.size - 1])
        and every node in pasted { @is_valid(node) })

  // Only a limit makes a paste too costly. That never hides a fault in the paste or in the rest of
  // the tree, and never happens to a paste that fits as it is.
  claim if fails :too_costly(at) {
    work_limit is not none
      and at == position
      and @is_valid_except(old tree, position[..position.size - 1])
      and (every node in pasted { @is_valid(node) })
      and paste is some(asked)
      and not @permits(asked.parent, asked.given)
  }

  // A refusal blames the right thing.
  claim (fails :bad_position(_)) == not (old tree).has_position(position)
  claim if fails :invalid_tree(_) { not @is_valid(old tree) }
  claim if fails :invalid_tree(_) and @is_valid_except(old tree, position[..position.size - 1]) {
    every other: List<K> { not @can_fit(old tree, position, other) }
  }

  claim if fails :invalid_paste(_) {
    any node in pasted { not @is_valid(node) }
  }

  claim if fails :no_fit(obstacle) {
    not @can_fit(old tree, position, kinds_of(pasted))
      and @explains(obstacle, old tree, position, kinds_of(pasted))
  }

  // Changing what comes after the node that's blamed would never help.
  claim if fails :no_fit(obstacle) and obstacle.index < pasted.size {
    every rest: List<K> {
      not @can_fit(old tree, position, kinds_of(pasted)[..obstacle.index + 1] + rest)
    }
  }

  // Nothing of the user's is lost, repeated, moved or made up.
  claim if succeeds {
    identical(@users_nodes_in(result.tree), @users_nodes_with(old tree, position, pasted))
  }

  gap = gap_at(tree, position) catch problem { fail :bad_position(problem) }
  parent_path = position[..position.size - 1]
  @check_inputs(tree, parent_path, pasted)

  kinds = pasted.map(node => node.kind)
  spec asked = gap.with_paste(kinds)
  var budget = Budget.new(work_limit)
  plan = {
    found = @plan(gap, kinds, edit budget)
      else fail @refusal(tree, position, :parent(gap), kinds, edit budget)
    @spend_on_building(found.steps, position.size, edit budget)
    found
  } catch OverBudget(_) {
    fail :too_costly(position)
  }

  adjusted = @splice(take tree, position, pasted, plan, proof_only(asked))
  proof @rebuilt_is_right(adjusted, old tree, position, pasted, asked, plan.parts)
  proof plans.each_wrapper_opens(plan.parts)
  var insertion = Insertion { tree: adjusted, pasted: [], wrappers: [], fillers: [] }
  insertion.describe(parent_path, plan.steps, gap.before.size, pasted.size)
  insertion
}

// Checks the pasted nodes, and all of the tree but the parent's own list of children.
fn Schema.check_inputs<K: Key + Copy + Owned, C: Owned>(
  self,
  tree: Node<K, C>,
  parent_path: [Int],
  pasted: [Node<K, C>],
) fails Refusal<K> {
  claim if not @is_valid_except(tree, parent_path) {
    fails :invalid_tree(_) and not @is_valid(tree)
  } else if every node in pasted { @is_valid(node) } {
    succeeds
  } else {
    fails :invalid_paste(_)
  }

  proof @valid_is_excusable(tree, parent_path)
  @check_except(tree, parent_path) catch mismatch { fail :invalid_tree(mismatch) }
  for index, node in pasted {
    @check(node) catch mismatch {
      fail :invalid_paste(Mismatch { ..mismatch, path: [index] + mismatch.path })
    }
  }
}
