// Carries out a plan in one parent, and works out the paths of what it added.

part of schemas

// The work to make a filler node, to weigh one part of its rule, and to write one index of a path.
const node_steps = 100
const weighing_steps = 5
const index_steps = 16

// Pays in advance for a plan's fillers, and for the paths of all that it adds or wraps. One step of
// a plan can stand for billions of nodes.
fn Schema.spend_on_building(self, steps: [Step<K>], position_size: Size, edit budget: Budget)
    fails OverBudget {
  claim if fails { budget.is_limited() and not plans.adds_nothing(steps) }

  // Any of the rules might have to be weighed for each node.
  filler_steps = node_steps + weighing_steps * @most_parts
  var depth = 0
  for step in steps {
    invariant depth == 0 or not plans.adds_nothing(steps)

    path_steps = index_steps * (position_size + depth)
    match step {
      :take_given => if depth > 0 { budget.spend(path_steps) }
      :fill(kind) => budget.spend(path_steps + @filler_weights[kind].nodes * filler_steps)
      :open(_) => {
        budget.spend(path_steps)
        depth += 1
      }
      :close => depth -= 1
    }
  }
}

// Puts the pasted nodes at a position that exists, and rebuilds that parent's children by a plan.
fn Schema.splice<K: Key + Copy + Owned, C: Copy + Owned>(
  self,
  take tree: Node<K, C>,
  position: [Int],
  pasted: [Node<K, C>],
  plan: Plan<K>,
  paste: ProofOnly<Paste<K>>,
) -> Node<K, C> {
  proved require identical(paste_at(tree, position, kinds_of(pasted)), paste)
  proved require plan.is_spelled_out() and @fits(paste, plan.parts) and not paste.is_unfinished
  claim @is_rebuilt(result, old tree, position, pasted, plan.parts)

  last = position.size - 1
  var ancestors = List<Node<K, C>>()
  var node = take_apart(take tree, position[..last], edit ancestors)
  var given = replace(edit node.children, [])
  after = given.split_off(position[last])
  given.extend(pasted)
  given.append(after)
  node.children = @follow(plan, given, paste)
  spec parent = node
  adjusted = put_together(node, position[..last], ancestors, proof_only(old tree))
  proof @replaced_is_rebuilt(adjusted, old tree, position, pasted, plan.parts, parent)
  adjusted
}

fn Schema.follow<K: Key + Copy + Owned, C: Owned>(
  self,
  plan: Plan<K>,
  take given: List<Node<K, C>>,
  paste: ProofOnly<Paste<K>>,
) -> List<Node<K, C>> {
  proved require plan.is_spelled_out()
    and @fits(paste, plan.parts)
    and given.size == paste.given.size
  proved require not paste.is_unfinished
  claim @are_made(result, plan.parts, old given)

  var waiting = take given, children = List<Node<K, C>>()
  waiting.reverse()

  // Each wrapper that's open, with the siblings that come before it.
  var enclosing = List<(K, List<Node<K, C>>)>()
  spec var cursor = Cursor { parts: plan.parts, from: 0, to: waiting.size, done: 0 }
  spec var trail: [Cursor<K>] = []
  for at, step in plan.steps {
    spec taken = (old given).size - waiting.size

    invariant 0 <= taken and identical(waiting, (old given)[taken..].reversed())
    invariant taken == reach(cursor.parts, cursor.done, cursor.from)
    invariant @is_at(cursor, children, paste, old given)
    invariant @is_trail(trail, cursor, enclosing, plan.parts, paste, old given)
    invariant identical(plan.steps[at..], steps_left(trail, cursor))

    proof next_step(trail, cursor)
    prove identical(plan.steps[at..], [step] + plan.steps[at + 1..])
    match step {
      :take_given => children.push(waiting.pop() else unreachable())
      :fill(kind) => children.push(@filler<C>(kind) else unreachable())
      :open(kind) => {
        enclosing.push((kind, replace(edit children, [])))
        spec trail = trail + [cursor]
        spec cursor = cursor.inner()
        continue
      }
      :close => {
        (kind, siblings) = enclosing.pop() else unreachable()
        inside = replace(edit children, siblings)
        children.push(Node { kind, children: inside })
        spec cursor = trail[trail.size - 1]
        spec trail = trail[..trail.size - 1]
      }
    }

    spec cursor = cursor.next()
  }

  proof next_step(trail, cursor)
  children
}

// Adds the path at which a plan put each node that's new to the tree.
fn Insertion.describe(
  edit self,
  parent_path: [Int],
  steps: [Step<K>],
  paste_start: Size,
  paste_size: Size,
) {
  claim identical(@tree, old @tree)
  claim @wrappers.size == (old @wrappers).size + plans.opening_count(steps)

  var path = parent_path + [0], taken = 0
  for step in steps {
    match step {
      :take_given => {
        if 0 <= taken - paste_start < paste_size { @pasted.push(path) }
        taken += 1
      }
      :fill(_) => @fillers.push(path)
      :open(_) => {
        @wrappers.push(path)
        path.push(0)
        continue
      }
      :close => path.truncate(path.size - 1)
    }

    path[path.size - 1] += 1
  }
}
