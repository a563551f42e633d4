// Pastes that fit just as they are, which should cost no more than checking the result.

import allowed { Schema }
import random
import ./support/model { Shape, World }
import ./support/notation { Tree, define, one }

test "one more child goes straight into 50 runs of 50" {
  schema = Schema<Text>.new([define("box", one("a").repeat(1, 50).repeat(1, 50)), define("a")])
  box = Tree { kind: "box", children: List.filled(1000, Tree { kind: "a" }) }
  for index in 0..=1000 by 100 {
    insertion = schema.insert(box, [index], [Tree { kind: "a" }], work_limit: 0)
    expect insertion.tree.children.size == 1001 and insertion.pasted == [[index]]
    expect insertion.wrappers.is_empty() and insertion.fillers.is_empty()
  }
}

test "whatever is cut from valid children goes straight back, however many ways they can be read" {
  var rng = random.new(1), long = 0
  leaves = Map.of([0, 1], kind => (kind, model.Tree { kind }))
  for _ in 0..40 {
    run = Shape.repeat(model.random_shape(edit rng, [0, 1], 1), 1, rng.between(20, 60))
    shape = Shape.repeat(run, 1, rng.between(20, 60))
    world = World { shapes: [:sequence([]), :sequence([]), shape], needs_content: [false; 3] }
    children = model.sample_children(edit rng, shape, leaves, extra: 50) else panic("it has leaves")
    from = rng.between(0, children.size)
    to = rng.between(from, children.size)

    cut = model.Tree { kind: 2, children: children[..from] + children[to..] }
    insertion = world.to_schema().insert(cut, [from], children[from..to], work_limit: 0)
    expect insertion.tree.children == children
    if children.size > 500 { long += 1 }
  }

  expect long > 10
}
