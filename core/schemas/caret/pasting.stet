// Pastes nodes at a caret. planning.stet chooses the way, building.stet carries it out, paths.stet
// says where things went, and blanks.stet then takes out a blank that gives way.

part of schemas

// The paths are in the new tree, as for an `Insertion`.
pub data CaretInsertion<K: Key + Copy + Owned, C: Owned> {
  tree: Node<K, C>,
  pasted: List<List<Int>>,
  wrappers: List<List<Int>>,
  fillers: List<List<Int>>,
  // The nodes that were cut in two, outermost first.
  splits: List<Split>,
  // The blank that the caret was in, if it gave way.
  removed: Removal<K, C>? = none,
}

// The paths of a node's halves. The first keeps the node's content, and the second has none.
pub data Split { first: List<Int>, second: List<Int> }

// Returns a valid tree with the pasted nodes at this caret. Unlike `insert`, it may leave the nodes
// around the position, and split those that have children on both sides of it. It takes the fewest
// wrappers that will work, then the fewest splits, and then the fewest filler nodes. It gives up
// after `work_limit` steps, unless that's none. If the caret's parent is blank and its kind gives
// way, it's then removed, unless something went into it, or without it the tree would be invalid or
// its parent childless.
pub fn Schema.paste_at_caret<K: Key + Copy + Owned, C: Copy + Owned>(
  self,
  take tree: Node<K, C>,
  position: [Int],
  pasted: [Node<K, C>],
  work_limit: WorkLimit? = budgets.default_work_limit,
) -> CaretInsertion<K, C> fails Refusal<K> {
  spec paste = paste_at(old tree, position, kinds_of(pasted))
  spec are_inputs_valid = (old tree).has_position(position)
    and @is_valid_except(old tree, position[..position.size - 1])
    and every node in pasted { @is_valid(node) }
  spec fits_as_is = paste is some(asked) and @permits(asked.parent, asked.given)
  spec may_give_way = pasted.size > 0 and @is_marked_blank(old tree, position)

  claim if succeeds { @is_valid(result.tree) }

  // The given nodes are kept whole and in order, only wrappers and fillers are added, and a node is
  // only split at the caret, and if its kind allows it. A marked blank is then taken out, exactly
  // if it's spare.
  claim if succeeds {
    any whole: Node<K, C> {
      any climb: Climb<K, C> {
        @is_pasted(whole, old tree, position, pasted, climb)
          and @has_given_way(result, whole, climb.path_of_parent(position), may_give_way)
      }
    }
  }

  // Only a marked blank that the caret was in is ever removed, and it's handed back as it was.
  claim if succeeds and result.removed is some(removal) {
    may_give_way
      and identical(removal.old_path, position[..position.size - 1])
      and identical((old tree).find(removal.old_path), removal.node)
  }

  // Removing a node never leaves another without children.
  claim if succeeds and result.removed is some(removal) {
    removal.position.size > 0
      and result.tree.find(removal.position[..removal.position.size - 1]) is some(holder)
      and holder.children.size > 0
  }

  // Nothing of the user's is lost, repeated or made up, as a second half's content would be.
  claim if succeeds {
    every entry: (K, C?) {
      @copies_in([result.tree], entry) + @copies_in(result.handed_back(), entry)
        == @copies_in([old tree], entry) + @copies_in(pasted, entry)
    }
  }

  // Only a limit makes a paste too costly. That never hides a fault in the paste or in the rest of
  // the tree, and never happens to a paste that fits as it is.
  claim if fails :too_costly(at) {
    work_limit is not none and at == position and are_inputs_valid
  }

  claim if are_inputs_valid and fits_as_is { succeeds }

  // A refusal blames the right thing.
  claim (fails :bad_position(_)) == not (old tree).has_position(position)
  claim if succeeds or fails :no_fit(_) { are_inputs_valid }
  claim if fails :invalid_tree(_) { not @is_valid(old tree) }
  claim if fails :invalid_paste(_) {
    any node in pasted { not @is_valid(node) }
  }

  levels = @levels_at(tree, position) catch problem { fail :bad_position(problem) }
  @check_inputs(tree, position[..position.size - 1], pasted)

  kinds = pasted.map(node => node.kind)
  var budget = Budget.new(work_limit)
  plan = {
    found = @caret_plan(levels, kinds, edit budget) else {
      scope = @caret_scope(levels, kinds, edit budget)
      fail @refusal(tree, position, scope, kinds, edit budget)
    }

    @spend_on_pasting(found, position.size, edit budget)
    found
  } catch OverBudget(_) {
    fail :too_costly(position)
  }

  adjusted = @carry_out(take tree, position, pasted, plan, proof_only(levels))
  prove every climb: Climb<K, C> {
    if @is_pasted(adjusted, old tree, position, pasted, climb) { @is_valid(adjusted) }
  } by {
    @pasted_is_valid(adjusted, old tree, position, pasted, climb)
  }

  prove every climb: Climb<K, C> {
    every entry: (K, C?) {
      if @is_pasted(adjusted, old tree, position, pasted, climb) {
        @copies_in([adjusted], entry) == @copies_in([old tree], entry) + @copies_in(pasted, entry)
      }
    }
  } by {
    @pasted_keeps_copies(adjusted, old tree, position, pasted, climb, entry)
  }

  prove every climb: Climb<K, C> {
    if may_give_way and @is_pasted(adjusted, old tree, position, pasted, climb) {
      is_same_node(
        adjusted,
        climb.path_of_parent(position),
        old tree,
        position[..position.size - 1],
      )
    }
  } by {
    @pasted_keeps_blank(adjusted, old tree, position, pasted, climb)
  }

  insertion = plan.describe(adjusted, position)
  if pasted.is_empty() or not @is_in_blank(levels[0]) { return insertion }
  proof @plan_is_flat(plan, levels, kinds)
  @give_way(insertion, plan.path_of_blank(position), position[..position.size - 1])
}
