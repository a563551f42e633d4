// Pastes that fit just as they are, which should cost no more than checking the result.

import allowed { Schema }
import ./editor { Tree, define, one }

test "one more child goes straight into 50 runs of 50" {
  schema = Schema<Text>.new([define("box", one("a").repeat(1, 50).repeat(1, 50)), define("a")])
  box = Tree { kind: "box", children: List.filled(1000, Tree { kind: "a" }) }
  for index in 0..=1000 by 100 {
    insertion = schema.insert(box, [index], [Tree { kind: "a" }])
    expect insertion.tree.children.size == 1001 and insertion.pasted == [[index]]
    expect insertion.wrappers.is_empty() and insertion.fillers.is_empty()
  }
}
