// Inserts pasted nodes into a tree, with whatever has to be added to make them fit.

part of schemas

// The paths are in the new tree, in document order.
pub data Insertion<K: Key + Copy + Owned, C: Owned> {
  tree: Node<K, C>,
  // Where each pasted node went.
  pasted: List<List<Int>>,
  // The containers that were put around pasted nodes.
  wrappers: List<List<Int>>,
  // The siblings that were added. What's inside them isn't listed.
  fillers: List<List<Int>>,
}

// Returns a valid tree with the pasted nodes at this position. It adds the fewest wrappers that
// will work, and then the fewest filler nodes. The parent may be short of required children, but
// the rest of the tree has to be valid.
pub fn Schema.insert<K: Key + Copy + Owned, C: Copy + Owned>(
  self,
  take tree: Node<K, C>,
  position: [Int],
  pasted: [Node<K, C>],
) -> Insertion<K, C> fails Refusal<K> {
  claim if succeeds { @is_valid(result.tree) }

  // Nothing of the user's is lost, repeated, moved or made up.
  claim if succeeds {
    identical(@users_nodes_in(result.tree), @users_nodes_with(old tree, position, pasted))
  }

  gap = gap_at(tree, position) catch problem { fail :bad_position(problem) }
  parent_path = position[..position.size - 1]
  @check_except(tree, parent_path) catch mismatch { fail :invalid_tree(mismatch) }
  for index, node in pasted {
    @check(node) catch mismatch {
      fail :invalid_paste(Mismatch { ..mismatch, path: [index] + mismatch.path })
    }
  }

  kinds = pasted.map(node => node.kind)
  plan = @plan(gap, kinds) else fail @refusal(tree, position, gap, kinds)

  var adjusted = take tree
  @splice(edit adjusted, position, pasted, plan.steps)
  _ = @check(adjusted) catch _ { panic("a plan makes the tree valid") }
  describe(adjusted, parent_path, plan.steps, gap.before.size, pasted.size)
}

// Returns the cheapest way to fit these kinds into a gap, if there is one.
fn Schema.plan(self, gap: Gap<K>, pasted: [K]) -> Plan<K>? {
  request = try @request(gap, pasted)

  // Most pastes need no wrapper, and it's much quicker to search without them.
  search.find_plan(self, request) else search.find_plan(self, Request { ..request, may_wrap: true })
}

// Returns none if the parent's kind isn't defined.
fn Schema.request(self, gap: Gap<K>, pasted: [K]) -> Request? {
  claim if result is some(request) { request.suits(self) }

  Request {
    parent: try @rank(gap.parent),
    kinds: (gap.before + pasted + gap.after).map(kind => @rank(kind)),
    paste_start: gap.before.size,
    paste_end: gap.before.size + pasted.size,
    filler_costs: List.filled_by(@definitions.size, kind => @filler_cost(kind)),
  }
}

// Puts the pasted nodes at a position that exists, and rebuilds that parent's children by a plan.
fn Schema.splice<K: Key + Copy + Owned, C: Copy + Owned>(
  self,
  edit node: Node<K, C>,
  position: [Int],
  pasted: [Node<K, C>],
  steps: [Step<K>],
) {
  claim identical(@users_nodes_in(node), @users_nodes_with(old node, position, pasted))

  index = position[0]
  if position.size > 1 {
    return @splice(edit node.children[index], position[1..], pasted, steps)
  }

  var given = replace(edit node.children, [])
  after = given.split_off(index)
  given.extend(pasted)
  given.append(after)
  node.children = @follow(steps, given)
}

fn Schema.follow<K: Key + Copy + Owned, C: Owned>(
  self,
  steps: [Step<K>],
  take given: List<Node<K, C>>,
) -> List<Node<K, C>> {
  claim identical(@users_nodes(result), @users_nodes(old given))

  var waiting = take given, children = List<Node<K, C>>()
  waiting.reverse()

  // Each wrapper that's open, with the siblings that come before it.
  var enclosing = List<(K, List<Node<K, C>>)>()
  for step in steps {
    spec taken = (old given).size - waiting.size

    invariant 0 <= taken and identical(waiting, (old given)[taken..].reversed())
    invariant identical(
      enclosing.flat_map(open => @users_nodes(open.1)) + @users_nodes(children),
      @users_nodes((old given)[..taken]),
    )

    match step {
      :take_given => children.push(waiting.pop() else panic("a plan takes each given node once"))
      :fill(kind) =>
        children.push(@filler<C>(kind) else panic("a plan only fills in what has a filler"))
      :open(kind) => enclosing.push((kind, replace(edit children, [])))
      :close => {
        (kind, siblings) = enclosing.pop() else panic("a plan only closes what it opened")
        inside = replace(edit children, siblings)
        children.push(@invent(kind, inside))
      }
    }
  }

  if not waiting.is_empty() { panic("a plan takes every given node") }
  if not enclosing.is_empty() { panic("a plan closes every wrapper") }
  children
}

// Works out where a plan put each node that's new to the tree.
fn describe<K: Key + Copy + Owned, C: Owned>(
  take tree: Node<K, C>,
  parent_path: [Int],
  steps: [Step<K>],
  paste_start: Size,
  paste_size: Size,
) -> Insertion<K, C> {
  claim identical(result.tree, old tree)

  var insertion = Insertion { tree, pasted: [], wrappers: [], fillers: [] }
  var path = parent_path + [0], taken = 0
  for step in steps {
    match step {
      :take_given => {
        if 0 <= taken - paste_start < paste_size { insertion.pasted.push(path) }
        taken += 1
      }
      :fill(_) => insertion.fillers.push(path)
      :open(_) => {
        insertion.wrappers.push(path)
        path.push(0)
        continue
      }
      :close => path.truncate(path.size - 1)
    }

    path[path.size - 1] += 1
  }

  insertion
}
