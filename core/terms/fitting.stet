// What it means for a paste to fit, and for a tree to be the result. The claims about insertions
// are stated in these terms, which share nothing with the search, and none of this is built.

part of schemas

// The kinds of a parent and of its given nodes, of which `start..end` are the pasted ones.
pub spec data Paste<K: Key + Copy + Owned> {
  parent: K,
  given: [K],
  start: Int,
  end: Int,
  // Whether the user could go on, so that nodes of any kind may follow the pasted ones.
  is_unfinished: Bool = false,
}

pub spec fn paste_at<K: Key + Copy + Owned, C: Owned>(
  tree: Node<K, C>,
  position: [Int],
  pasted: [K],
) -> Paste<K>? {
  if position.size == 0 { return none }
  parent = tree.find(position[..position.size - 1]) else return none
  index = position[position.size - 1]
  if not 0 <= index <= parent.children.size { return none }
  Paste {
    parent: parent.kind,
    given: kinds_of(parent.children[..index]) + pasted + kinds_of(parent.children[index..]),
    start: index,
    end: index + pasted.size,
  }
}

// Whether there's any way to add wrappers and fillers that makes these kinds fit at a position.
pub spec fn Schema.can_fit<K: Key + Copy + Owned, C: Owned>(
  self,
  tree: Node<K, C>,
  position: [Int],
  pasted: [K],
) -> Bool {
  paste_at(tree, position, pasted) is some(paste) and @may_fit(paste)
}

pub spec fn Schema.may_fit(self, paste: Paste<K>) -> Bool {
  opaque

  any parts: List<Part<K>> { @fits(paste, parts) }
}

// Whether a paste that fits could start with these kinds.
pub spec fn Schema.can_start<K: Key + Copy + Owned, C: Owned>(
  self,
  tree: Node<K, C>,
  position: [Int],
  start: [K],
  may_wrap: Bool,
) -> Bool {
  paste_at(tree, position, start) is some(paste) and @may_start(paste, may_wrap)
}

pub spec fn Schema.may_start(self, paste: Paste<K>, may_wrap: Bool) -> Bool {
  opaque

  any parts: List<Part<K>> {
    @fits(Paste { ..paste, is_unfinished: true }, parts) and (may_wrap or has_no_wrapper(parts))
  }
}

pub spec fn has_no_wrapper<K: Key + Copy + Owned>(parts: [Part<K>]) -> Bool {
  every part in parts { part.origin is not :wrapper }
}

// The nodes before the obstacle could start a paste, and the one at it can't follow them. The kinds
// that are expected are those that could, or if some could with no wrapper at all, just those.
pub spec fn Schema.explains<K: Key + Copy + Owned, C: Owned>(
  self,
  obstacle: Obstacle<K>,
  tree: Node<K, C>,
  position: [Int],
  pasted: [K],
) -> Bool {
  opaque

  if obstacle.index > pasted.size { return false }
  start = pasted[..obstacle.index]
  may_wrap = not any kind: K {
    @definitions.has(kind) and @can_start(tree, position, start + [kind], false)
  }

  obstacle.position == position
    and obstacle.found == pasted.get(obstacle.index)
    and @can_start(tree, position, start, true)
    and (obstacle.found is none
      or not @can_start(tree, position, pasted[..obstacle.index + 1], true))
    and every kind: K {
      obstacle.expected.has(kind)
        == (@definitions.has(kind) and @can_start(tree, position, start + [kind], may_wrap))
    }
}

// The parts hold all the given nodes in order, and they and their wrappers follow the rules.
pub spec fn Schema.fits(self, paste: Paste<K>, parts: [Part<K>]) -> Bool {
  spans(parts, 0, paste.given.size)
    and @permits(paste.parent, kinds_in(parts))
    and every part in parts { @is_legal(paste, part) }
}

pub spec fn Schema.is_legal(self, paste: Paste<K>, part: Part<K>) -> Bool {
  match part.origin {
    :given => part.to == part.from + 1
      and part.from < paste.given.size
      and paste.given[part.from] == part.kind
      and @definitions.has(part.kind)
    :filler => part.to == part.from
      and (@has_filler(part.kind)
        or (paste.is_unfinished and part.from == paste.end and @definitions.has(part.kind)))
    :wrapper => paste.start <= part.from < part.to <= paste.end
      and @may_invent(part.kind)
      and spans(part.inside, part.from, part.to)
      and @permits(part.kind, kinds_in(part.inside))
      and every inner in part.inside { @is_legal(paste, inner) }
  }
}

// The new tree differs from the earlier one only in the children of the position's parent, which
// are made as the parts say.
pub spec fn Schema.is_rebuilt<K: Key + Copy + Owned, C: Owned>(
  self,
  tree: Node<K, C>,
  earlier: Node<K, C>,
  position: [Int],
  pasted: [Node<K, C>],
  parts: [Part<K>],
) -> Bool {
  decreases position.size

  if position.size == 0 or not 0 <= position[0] <= earlier.children.size { return false }
  if tree.kind != earlier.kind or not identical(tree.content, earlier.content) { return false }
  index = position[0]
  if position.size == 1 {
    return @are_made(
      tree.children,
      parts,
      earlier.children[..index] + pasted + earlier.children[index..],
    )
  }

  index < earlier.children.size
    and tree.children.size == earlier.children.size
    and (every at, child in tree.children { at == index or identical(child, earlier.children[at]) })
    and @is_rebuilt(tree.children[index], earlier.children[index], position[1..], pasted, parts)
}

pub spec fn Schema.are_made<K: Key + Copy + Owned, C: Owned>(
  self,
  nodes: [Node<K, C>],
  parts: [Part<K>],
  given: [Node<K, C>],
) -> Bool {
  nodes.size == parts.size and every at, part in parts { @is_made(nodes[at], part, given) }
}

// A given node is kept whole, with its content and all that's inside it.
pub spec fn Schema.is_made<K: Key + Copy + Owned, C: Owned>(
  self,
  node: Node<K, C>,
  part: Part<K>,
  given: [Node<K, C>],
) -> Bool {
  match part.origin {
    :given => part.from < given.size and identical(node, given[part.from])
    :filler => node.kind == part.kind and @is_filler(node)
    :wrapper => node.kind == part.kind
      and node.content is none
      and node.children.size == part.inside.size
      and every at, inner in part.inside { @is_made(node.children[at], inner, given) }
  }
}
