// Checks a tree against a schema.

part of schemas

// A place where a tree breaks a rule.
pub data Mismatch<K: Key + Copy + Owned> {
  // The node that doesn't fit, or where the missing one would be.
  path: List<Int>,
  // That node's kind, or none if the children end too soon.
  found: K?,
  // The kinds that could come there. There are none if the children have to end.
  expected: List<K>,
}

Mismatch<K: Key + Copy + Owned + Shown> is Shown {
  fn text(self) -> Text { "at {@path}, {contrast(@expected, @found)}" }
}

fn contrast<K: Shown + Copy + Owned>(expected: [K], found: K?) -> Text {
  names = expected.map(kind => "{kind}")
  wanted = if names.is_empty() { "nothing more" } else { names.join(" or ") }
  "expected {wanted} but found {found.map(kind => "{kind}") else "nothing"}"
}

// A node that's waiting to be checked. It's child number `index` of a node whose path has
// `parent_depth` steps.
type Visit<K: Key + Copy + Owned, C: Owned> {
  node: read Node<K, C>,
  parent_depth: Size,
  index: Size,
  // The path from it to the node that's excused, if that's inside it or is itself.
  excused: [Int]?,
}

// Fails at the first mismatch, looking at a node's children before anything inside them. The root
// may be of any kind that's defined, so this checks fragments as well as documents.
pub fn Schema.check<K: Key + Copy + Owned, C: Owned>(self, tree: Node<K, C>) fails Mismatch<K> {
  claim succeeds == @is_valid(tree)

  @check_except(tree, none)
}

// Doesn't hold the node at the path `excused` to its rule, but does check that it has one, and
// what's inside its children.
fn Schema.check_except<K: Key + Copy + Owned, C: Owned>(self, tree: Node<K, C>, excused: [Int]?)
    fails Mismatch<K> {
  claim succeeds == @is_valid_but_for(tree, excused)

  // This is a loop so that a pasted tree can't overflow the stack, however deep it is.
  var path = List<Int>(), pending = List<Visit<K, C>>()
  var node: read Node<K, C> = tree
  var way = excused
  loop {
    invariant @is_valid_but_for(tree, excused)
      == (@is_valid_but_for(node, way) and @are_valid(pending))

    is_excused = way is some(rest) and rest.is_empty() and @definitions.has(node.kind)
    if not is_excused { @check_children(node, path) }
    spec earlier = pending
    for index, child in reverse node.children {
      invariant @are_valid(pending)
        == (@are_valid(earlier)
          and every at in index..node.children.size { @is_valid_child(node, at, way) })

      pending.push(Visit {
        node: child,
        parent_depth: path.size,
        index,
        excused: if way is some(rest) and rest.first() == index { rest[1..] } else { none },
      })
    }

    visit = pending.pop() else return
    node = visit.node
    way = visit.excused
    path.truncate(visit.parent_depth)
    path.push(visit.index)
  }
}

// Checks one node's own children, and nothing inside them.
fn Schema.check_children<K: Key + Copy + Owned, C: Owned>(self, node: Node<K, C>, path: [Int])
    fails Mismatch<K> {
  spec kinds = kinds_of(node.children)

  claim succeeds == @permits(node.kind, kinds)

  definition = @definition(node.kind)
    else fail Mismatch { path, found: node.kind, expected: @kinds() }
  var progress = Progress<K>.start(definition.children)
  for index, child in node.children {
    invariant progress.accepts(kinds[index..]) == definition.children.matches(kinds)

    prove identical(kinds[index..], [child.kind] + kinds[index + 1..])
    next = progress.after(child.kind)
    if next.is_stuck() {
      fail Mismatch { path: path + [index], found: child.kind, expected: @next_kinds(progress) }
    }

    progress = next
  }

  if not progress.may_end() {
    fail Mismatch {
      path: path + [node.children.size],
      found: none,
      expected: @next_kinds(progress),
    }
  }
}

fn Schema.next_kinds(self, progress: Progress<K>) -> List<K> {
  @kinds().filter(kind => not progress.after(kind).is_stuck())
}
