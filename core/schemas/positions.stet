// A position is a gap between children. It's written as the path that a node would have if it were
// inserted there, so its last index may equal the number of children.

part of schemas

pub data NoSuchPosition { position: List<Int> }

NoSuchPosition is Shown {
  fn text(self) -> Text { "the tree has no position {@position}" }
}

// What surrounds a position: its parent's kind, and the kinds of the children on each side.
internal data Gap<K: Key + Copy + Owned> { parent: K, before: List<K>, after: List<K> }

fn Gap.with_child(self, kind: K) -> List<K> { @before + [kind] + @after }

fn gap_at<K: Key + Copy + Owned, C: Owned>(tree: Node<K, C>, position: [Int]) -> Gap<K>
    fails NoSuchPosition {
  index = position.last() else fail NoSuchPosition { position }
  parent = tree.at(position[..position.size - 1]) else fail NoSuchPosition { position }
  if not 0 <= index <= parent.children.size { fail NoSuchPosition { position } }
  Gap {
    parent: parent.kind,
    before: parent.children[..index].map(child => child.kind),
    after: parent.children[index..].map(child => child.kind),
  }
}

// Returns each kind of which one node, inserted here with nothing added, would leave the parent's
// children following its rule.
pub fn Schema.allowed_at<K: Key + Copy + Owned, C: Owned>(
  self,
  tree: Node<K, C>,
  position: [Int],
) -> List<K> fails NoSuchPosition {
  claim fails == not tree.has_position(position)
  claim if succeeds and tree.find(position[..position.size - 1]) is some(parent) {
    index = position[position.size - 1]
    every kind: K {
      result.has(kind)
        == (@definitions.has(kind)
          and @permits(
            parent.kind,
            kinds_of(parent.children[..index]) + [kind] + kinds_of(parent.children[index..]),
          ))
    }
  }

  gap = gap_at(tree, position)
  parent = @definition(gap.parent) else return []
  @kinds().filter(kind => parent.children.allows(gap.with_child(kind)))
}

// Returns each kind of which one node could be inserted here, with wrappers and fillers if it needs
// them. It only looks at the parent's children, and not at whether the rest of the tree is valid.
// There's no limit on its work.
pub fn Schema.insertable_at<K: Key + Copy + Owned, C: Owned>(
  self,
  tree: Node<K, C>,
  position: [Int],
) -> List<K> fails NoSuchPosition {
  claim fails == not tree.has_position(position)
  claim if succeeds {
    every kind: K {
      result.has(kind) == (@definitions.has(kind) and @can_fit(tree, position, [kind]))
    }
  }

  gap = gap_at(tree, position)
  @kinds().filter(kind => @can_take(gap, [kind]))
}

fn Schema.can_take(self, gap: Gap<K>, pasted: [K]) -> Bool {
  claim result == @may_fit(gap.with_paste(pasted))

  var budget = Budget.new(none)
  found = @plan(gap, pasted, edit budget) catch _ { unreachable() }
  plan = found else return false
  prove @fits(gap.with_paste(pasted), plan.parts)
  true
}
