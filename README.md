# allowed

This package keeps a structured editor's documents valid. You say what children each kind of node may
have, such as a section holding one heading and then paragraphs or lists. The package checks a tree
against those rules, lists the kinds that may go at any position, and makes pasted nodes fit.

To make a paste fit, it can put *wrappers* around the pasted nodes, such as a list around an item, and
add *fillers* beside them, such as the heading that a section requires. At a writer's caret, it can also
split the nodes that are in the way. If nothing fits, it tells you where, and what was expected there.

## Fitting a paste
Add the package to your program with `stet add PATH_TO_THIS_FOLDER editor/allowed`. Then make a schema
from your own kinds, and call `insert` with a tree, a position and the pasted nodes. This program prints
what its comments show.

```stet
import editor/allowed { Definition, Node, Rule, Schema }

type Kind = section | heading | paragraph | list | item | text
type Rules = Rule<Kind>
type Tree = Node<Kind, Text>  // The second type is whatever you keep in a node.

fn main() {
  blocks = Rules.one_of([:paragraph, :list]).zero_or_more()
  schema = Schema<Kind>.new([
    Definition { kind: :section, children: Rules.one(:heading).then(blocks) },
    Definition { kind: :heading, children: Rules.one(:text).zero_or_more() },
    Definition { kind: :paragraph, children: Rules.one(:text).zero_or_more() },
    Definition { kind: :list, children: Rules.one(:item).one_or_more() },
    Definition { kind: :item, children: Rules.one(:paragraph).repeat(1, 3) },
    Definition { kind: :text, needs_content: true },
  ])

  // The item is wrapped in a list, and the section gets the heading that it requires.
  words = Tree { kind: :text, content: "Hello" }
  pasted = Tree { kind: :item, children: [Tree { kind: :paragraph, children: [words] }] }
  page = schema.insert(Tree { kind: :section }, [0], [pasted]).tree
  Console.print("{page.children.map(child => child.kind)}")  // [heading, list]
  Console.print("{schema.allowed_at(page, [2])}")  // [paragraph, list]

  _ = schema.insert(page, [1], [Tree { kind: :heading }]) catch refusal {
    // the paste doesn't fit at [1]: at its node 0, expected paragraph or list but found heading
    Console.print("{refusal}")
  }
}
```

A *path* lists child indexes from the root. A *position* is the path that a node would have if it were
inserted there, so `[2, 0]` is the start of the root's third child.
[demo/main.stet](demo/main.stet) is a longer program to start from.

## What's proved, and what's only tested
The compiler proves these things about every call that returns or fails.

- **Checking is exact.** A rule allows just the children that it says, if its counts are in range.
  `check` passes a tree exactly when every node's kind is defined and its children follow its rule.
- **An accepted paste leaves the tree valid, and loses nothing.** What you had and what you pasted are
  all kept, once each and in order, apart from a blank that's handed back to you. Pasted nodes stay whole.
- **Nothing that needs content is made up.** All that's added is wrappers, fillers and the second halves
  of split nodes, and those have no content.
- **`insert` uses the fewest wrappers,** and changes only the parent's children. Unless it reaches its
  limit on the work, it accepts every valid paste that could be made to fit, if the rest of the tree is
  valid.
- **`insert` says where a paste goes wrong.** It names the first pasted node that can't fit, and the
  kinds that could have. It only blames the parent's own children if no paste there would mend them.
- **`allowed_at` and `insertable_at` list exactly the kinds that fit** among the parent's children.
- **A paste at a caret only splits and removes what it may,** by the rules below. It never splits the
  root, a kind that's marked `never_split` or a kind that needs content. It removes a marked blank
  exactly when those rules say so, and hands it back as it was.
- **A refusal only calls a position, a tree or a pasted node bad if it really is.** `too_costly` only
  happens under a limit, and never to a paste that the parent takes as it is. It never hides a bad
  position, an invalid pasted node or a mismatch outside the parent's own list of children.
- **`filler` makes a valid node with as few nodes as possible,** whenever there's one of at most 2^32
  nodes that needs no content.
- **`Schema.new` keeps your definitions in order.** It refuses a kind that's undefined or defined twice,
  a bad count and an empty choice, and otherwise only fails with `impossible`.

These things are only tested, mostly against a slow model on thousands of random schemas.

- A paste at a caret is accepted whenever some way works, and takes the best way, from the fewest
  wrappers down to the ties. What its refusals say about a paste that doesn't fit, and the kinds that
  `pasteable_at` lists, are only tested too.
- Among the ways with the fewest wrappers, `insert` adds the fewest filler nodes. It and `filler` break
  ties as [NOTES.md](NOTES.md) says.
- `gives_way` changes nothing but the removal of the blank.
- The paths of pasted nodes, wrappers, fillers and splits are right. So are the path and kinds in a
  mismatch, and the order of a list of kinds.
- A schema is only `impossible` if it really is, and a bad one gets the right error.
- A higher limit changes no answer but `too_costly`.
- A limit stops a long call, the default is enough for everyday pastes, and large inputs finish.

Nothing is proved about speed, and it isn't proved that every call ends or that none panics. A call
checks its indexes, its arithmetic and a few steps of its search as it runs, and would panic if one were
wrong. A tree may be of any depth, but a very deeply nested rule or filler could overflow the stack. The
proofs are for kinds of the types that this project uses, such as Int, and the files in
[core/terms](core/terms) define their terms.

## Writing rules
Start from `one(kind)`, `one_of(kinds)` or `empty()`. Combine rules with `sequence(rules)`,
`a.then(b)` and `choice(rules)`. Count them with `repeat(least, most)`, where `most` may be none, or
with `optional()`, `zero_or_more()`, `one_or_more()` and `exactly(n)`. A kind can be of any type that
can be a Map's key.

Set `needs_content` on a kind that only the user can supply, such as text or an image. It's never
invented, as a filler or as a wrapper, and never split. Set `never_split` on any other kind that a
paste at a caret mustn't cut in two, such as a table's cell. Set `gives_way` on a kind whose blank
nodes should be [replaced by what's pasted on them](#pasting-on-a-blank-line), such as a paragraph. The
other calls ignore those two marks.

## The calls
| Call | What it does |
|-|-|
| `Schema.new(definitions)` | It fails if a kind is undefined or defined twice, or has a rule that no node could follow. |
| `check(tree)` | It fails with a `Mismatch`, which has the path, the kind that was found and the kinds that were expected. |
| `allowed_at(tree, position)` | It lists the kinds that fit there with nothing added. |
| `insertable_at(tree, position)` | It lists the kinds that fit there with the help of wrappers and fillers. |
| `insert(tree, position, pasted, work_limit)` | It returns the new tree, with the paths of the pasted nodes, the wrappers and the fillers, or fails with a `Refusal`. |
| `pasteable_at(tree, position)` | It lists the kinds of which `paste_at_caret` would take one node there. |
| `paste_at_caret(tree, position, pasted, work_limit)` | It's like `insert`, but may leave the nodes around the position and split them. It also returns the paths of each split's halves, and any blank that gave way. |
| `filler(kind)` | It makes the smallest valid node of a kind, such as a new document, unless that needs content. |

`insert` adds the fewest wrappers for the paste as a whole, so neighbors share one where they can, and
then the fewest filler nodes. Wrappers only go around pasted nodes and fillers, and nothing that's
already in the tree is split or moved to another parent. The parent may be short of required children,
and is then completed.

A `Refusal` is one of these:
- `no_fit` has the position and the first pasted node that can't fit whatever comes after it, or says
  that the paste ends too soon. It lists the kinds that could come there. If some could with no wrapper
  around them or any earlier pasted node, it lists just those.
- `invalid_paste` means that a pasted node breaks a rule itself. It isn't mended.
- `invalid_tree` means that no paste could mend the parent, or that there's a mismatch anywhere else in
  the tree. The calls that list kinds don't look for a mismatch elsewhere.
- `bad_position` means that the tree has no such position.
- `too_costly` means that the call reached [its limit](#the-limit-on-the-work).

## Pasting at a caret
When a writer pastes where they're typing, call `paste_at_caret`, and fill their menus from
`pasteable_at`. Use `insert` and `insertable_at` when the nodes have to go into one parent, as for a drop
between two blocks. Divide your own text at the caret first, so that the caret is between two nodes.

```stet
import editor/allowed { Definition, Node, Rule, Schema }

type Kind = doc | paragraph | figure | image | text
type Rules = Rule<Kind>
type Tree = Node<Kind, Text>

fn main() {
  schema = Schema<Kind>.new([
    Definition { kind: :doc, children: Rules.one_of([:paragraph, :figure]).one_or_more() },
    Definition { kind: :paragraph, children: Rules.one(:text).zero_or_more() },
    Definition { kind: :figure, children: Rules.one(:image), never_split: true },
    Definition { kind: :image, needs_content: true },
    Definition { kind: :text, needs_content: true },
  ])

  // The caret is between the two texts of a centered paragraph.
  texts = [Tree { kind: :text, content: "Hello, " }, Tree { kind: :text, content: "world" }]
  paragraph = Tree { kind: :paragraph, content: "centered", children: texts }
  page = Tree { kind: :doc, children: [paragraph] }
  Console.print("{schema.pasteable_at(page, [0, 1])}")  // [paragraph, figure, image, text]

  // `insert` would refuse the image. This splits the paragraph, and wraps the image in a figure.
  result = schema.paste_at_caret(page, [0, 1], [Tree { kind: :image, content: "heron.png" }])
  Console.print("{result.tree.children.map(child => child.kind)}")  // [paragraph, figure, paragraph]

  // A second half has no content, so this is where to give it its own id or attributes.
  for split in result.splits { Console.print("{split.first} {split.second}") }  // [0] [2]
}
```

The paste may leave the parent, then that node's parent, and so on, but never the root. A node that's
left stays whole before the caret if none of its children comes after it, and otherwise stays whole
after the caret if none comes before. Any other is split into two halves, unless its kind is
`never_split` or needs content, and then it can't be left.

The pasted nodes stay whole and in order. They go at the caret, at the end of what was left before it
or at the start of what was left after it, with wrappers and fillers as for `insert`. So pasting
`x, paragraph(y), z` into the middle of `paragraph(a b)` gives
`paragraph(a x) paragraph(y) paragraph(z b)`. The way that's chosen has, in this order:
1. the fewest wrappers
2. the fewest splits
3. the fewest filler nodes
4. the fewest nodes left
5. the fewest pasted nodes inside second halves.

If it leaves no node, the answer is `insert`'s. Refusals are as for `insert`, counting all these ways.

If ways tie on all five, **a wrapper would rather go beside a node of its own kind that the paste left
than directly inside it.** After that, pasted nodes go as early as they can. So if sections can have
subsections, headings that are pasted into the middle of a paragraph start sections beside yours. The
five counts still come first:
- A caret in a subsection may give mixed levels, since a heading that starts the second half of each
  section around it saves a wrapper.
- At the very end of a section, the paste needn't leave it, so the headings start subsections.

In rare cases a wrapper stays inside, if a wrapper of another kind could have held the same nodes there.

### Pasting on a blank line
A writer who presses Enter and pastes a block doesn't want the blank line left above it. So mark your
paragraphs with `gives_way`.

```stet
import editor/allowed { Definition, Node, Rule, Schema }

type Kind = doc | paragraph | image | text
type Rules = Rule<Kind>
type Tree = Node<Kind, Text>

fn main() {
  schema = Schema<Kind>.new([
    Definition { kind: :doc, children: Rules.one_of([:paragraph, :image]).one_or_more() },
    Definition { kind: :paragraph, children: Rules.one(:text).zero_or_more(), gives_way: true },
    Definition { kind: :image, needs_content: true },
    Definition { kind: :text, needs_content: true },
  ])

  page = Tree { kind: :doc, children: [Tree { kind: :paragraph, content: "centered" }] }
  result = schema.paste_at_caret(page, [0, 0], [Tree { kind: :image, content: "heron.png" }])
  Console.print("{result.tree.children.map(child => child.kind)}")  // [image]

  // The blank is handed back, so you can keep it for an undo or carry its attributes over.
  if result.removed is some(removal) {
    Console.print("{removal.node.content else ""} {removal.old_path}")  // centered [0]
  }
}
```

The way to paste is chosen with the blank still there, so the mark changes no refusal, no list of kinds
and nothing about what's too costly. Then the caret's own parent is removed if all of these hold:
- Its kind is marked, and it had no children. If your editor keeps an empty text in a blank line, take
  that out first.
- Something was pasted, and nothing went into it, not even a filler.
- The tree is valid without it. So it stays if it's the paragraph that an item has to start with, or a
  cell's only block when the paste lands outside the cell.
- The node or half that holds it has another child. So a bullet never loses its only line, even if an
  item may be childless.

`removed` has the `node`, its `old_path` in the tree that you gave, and the `position` in the new tree at
which putting it back gives the tree that you'd get without the mark. Those two differ if a filler was
added before it or one of its ancestors. All other paths in the answer are in the new tree.

## The limit on the work
Finding the fewest wrappers can take cubic time or worse, so `insert` and `paste_at_caret` count their
steps and give up at `work_limit`. They then fail with `too_costly`, which has the position and says
nothing about whether the paste could fit. They never settle for a worse fit. The same call always gets
the same answer, and a higher limit can only turn `too_costly` into the answer that no limit would give.

If you leave the limit out, it's `default_work_limit`. That's 1,000,000,000 steps, which take up to about
5 s and 1 GB, and are enough for everyday pastes of thousands of nodes. Pass `0` to accept only what the
parent takes as it is, or `none` for input that you trust. `check` and the calls that list kinds have no
limit.

After `too_costly`, nothing has been inserted, and you still have your tree. You can:
- Try again with a higher limit, away from the thread that draws the editor, or with none inside
  `tasks.isolated`. The work starts again from the beginning.
- Insert the paste a piece at a time. That may take more wrappers in all.
- Put the nodes in containers yourself, so that the paste fits as it is.
- Tell the writer, and offer another position or plain text.

Some schemas are still slow, mainly those with containers that can hold each other, counts in the
hundreds, or hundreds of kinds. [SPEED.md](SPEED.md) lists them, and has timings and advice on choosing a
limit.
