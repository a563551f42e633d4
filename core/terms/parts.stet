// A way to make a parent's children out of the given nodes, which are the children before a
// position, the pasted nodes and the children after it. The claims about insertions are stated in
// these terms, and none of this is built.

pub type Origin = given | filler | wrapper

// One child. It is, or holds, the given nodes `from..to`. Only a wrapper has parts inside it.
pub data Part<K: Key + Copy + Owned> {
  kind: K,
  origin: Origin,
  from: Size,
  to: Size,
  inside: List<Part<K>> = [],
}

// Whether the parts hold the given nodes `from..to`, each once and in order.
pub spec fn spans<K: Key + Copy + Owned>(parts: [Part<K>], from: Int, to: Int) -> Bool {
  reach(parts, parts.size, from) == to
    and every at, part in parts { part.from == reach(parts, at, from) }
}

// Where the first `count` parts end, if they start at `from`.
pub spec fn reach<K: Key + Copy + Owned>(parts: [Part<K>], count: Int, from: Int) -> Int {
  if 0 < count <= parts.size { parts[count - 1].to } else { from }
}

// The index of the part that is, or holds, a given node.
pub spec fn index_holding<K: Key + Copy + Owned>(parts: [Part<K>], given: Int) -> Int {
  parts.find_where(part => part.to > given) else 0
}

pub spec fn kinds_in<K: Key + Copy + Owned>(parts: [Part<K>]) -> [K] {
  parts.map(part => part.kind)
}

// Counts the wrappers at every depth.
pub spec fn wrapper_count<K: Key + Copy + Owned>(parts: [Part<K>]) -> Int {
  claim result >= 0

  parts.sum(part => wrappers_in(part))
}

pub spec fn wrappers_in<K: Key + Copy + Owned>(part: Part<K>) -> Int {
  claim result >= 0

  if part.origin is :wrapper { 1 + part.inside.sum(inner => wrappers_in(inner)) } else { 0 }
}
