// What a path and a position mean in a tree. The claims are stated in these terms, and none of
// this is built.

part of trees

pub spec fn Node.find(self, path: [Int]) -> Node<K, C>? {
  if path.size == 0 { return self }
  if 0 <= path[0] < @children.size { @children[path[0]].find(path[1..]) } else { none }
}

pub spec fn Node.has_position(self, position: [Int]) -> Bool {
  position.size > 0
    and @find(position[..position.size - 1]) is some(parent)
    and 0 <= position[position.size - 1] <= parent.children.size
}
