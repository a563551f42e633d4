# allowed

Content rules for a structured editor. You say what children each of your node kinds may have. The
package checks a tree, says what may be inserted at any position, and fits pasted nodes by adding the
siblings and containers that they need. At a writer's caret, it can also split what's in the way.

Add it to a program with `stet add PATH_TO_THIS_FOLDER editor/allowed`.

```stet
import editor/allowed { Definition, Node, Rule, Schema }

type Kind = section | heading | paragraph | list | item | text
type Rules = Rule<Kind>
type Tree = Node<Kind, Text>  // The second type is whatever you keep in a node.

fn main() {
  blocks = Rules.one_of([:paragraph, :list]).zero_or_more()
  schema = Schema<Kind>.new([
    Definition { kind: :section, children: Rules.one(:heading).then(blocks) },
    Definition { kind: :heading, children: Rules.one(:text).zero_or_more() },
    Definition { kind: :paragraph, children: Rules.one(:text).zero_or_more() },
    Definition { kind: :list, children: Rules.one(:item).one_or_more() },
    Definition { kind: :item, children: Rules.one(:paragraph).repeat(1, 3) },
    Definition { kind: :text, needs_content: true },
  ])

  // The item is wrapped in a list, and the section gets the heading that it requires.
  words = Tree { kind: :text, content: "Hello" }
  pasted = Tree { kind: :item, children: [Tree { kind: :paragraph, children: [words] }] }
  page = schema.insert(Tree { kind: :section }, [0], [pasted]).tree
  Console.print("{page.children.map(child => child.kind)}")  // [heading, list]
  Console.print("{schema.allowed_at(page, [2])}")  // [paragraph, list]

  _ = schema.insert(page, [1], [Tree { kind: :heading }]) catch refusal {
    // the paste doesn't fit at [1]: at its node 0, expected paragraph or list but found heading
    Console.print("{refusal}")
  }
}
```

[demo/main.stet](demo/main.stet) is a longer program to start from.

## Rules
Start from `one(kind)`, `one_of(kinds)` or `empty()`. Combine rules with `sequence(rules)`,
`a.then(b)` and `choice(rules)`. Count them with `repeat(least, most)`, where `most` may be none, or
with `optional()`, `zero_or_more()`, `one_or_more()` and `exactly(n)`. A kind can be of any type that
can be a Map's key.

Set `needs_content` on a kind that only the user can supply, such as text or an image. It's never
invented, as a filler or as a wrapper, and never split. Set `never_split` on any other kind that a
paste at a caret mustn't cut in two, such as a table's cell. Set `gives_way` on a kind whose blank
nodes should be [replaced by what's pasted on them](#pasting-on-a-blank-line), such as a paragraph. The
other calls ignore those two marks.

## Calls
A path lists child indexes from the root. A position is the path that a node would have if it were
inserted there, so `[2, 0]` is the start of the root's third child.

| Call | What it does |
|-|-|
| `Schema.new(definitions)` | Fails if a kind is undefined or defined twice, or has a rule that no node could follow. |
| `check(tree)` | Fails with a `Mismatch`: the path, the kind that was found and the kinds that were expected. |
| `allowed_at(tree, position)` | Lists the kinds that fit there with nothing added. |
| `insertable_at(tree, position)` | Lists the kinds that fit there with the help of wrappers and fillers. It has no limit on its work. |
| `insert(tree, position, pasted, work_limit)` | Returns the new tree, with the paths of the pasted nodes, the wrappers and the fillers. Otherwise it fails with a `Refusal`, whose `no_fit` case has the position, the first pasted node that can't fit and the kinds that could have. `work_limit` is optional, and a paste that needs more work is refused as `too_costly`. |
| `paste_at_caret(tree, position, pasted, work_limit)` | Is like `insert`, but may leave the nodes around the position and split them. It also returns the paths of each split's halves, and any blank that gave way. |
| `pasteable_at(tree, position)` | Lists the kinds of which `paste_at_caret` would take one node there. It has no limit on its work. |
| `filler(kind)` | Makes the smallest valid node of a kind, such as a new document, unless that needs content. |

`insert` adds the fewest wrappers for the paste as a whole, so neighbors share one where they can, and
then the fewest filler nodes. Invented nodes have no content. Wrappers only go around pasted nodes and
fillers, and nothing that's already in the tree is split or moved to another parent.

## Pasting at a caret
| When | Call | To fill a menu |
|-|-|-|
| A writer pastes or inserts something where they're typing, which is usually inside a paragraph. | `paste_at_caret` | `pasteable_at` |
| The nodes have to go into one parent, as for a drop between two blocks, or a change that your own code makes. | `insert` | `insertable_at` |

Divide your own text at the caret first, so that the caret is a position between two nodes.

```stet
import editor/allowed { Definition, Node, Rule, Schema }

type Kind = doc | paragraph | figure | image | text
type Rules = Rule<Kind>
type Tree = Node<Kind, Text>

fn main() {
  schema = Schema<Kind>.new([
    Definition { kind: :doc, children: Rules.one_of([:paragraph, :figure]).one_or_more() },
    Definition { kind: :paragraph, children: Rules.one(:text).zero_or_more() },
    Definition { kind: :figure, children: Rules.one(:image), never_split: true },
    Definition { kind: :image, needs_content: true },
    Definition { kind: :text, needs_content: true },
  ])

  // The caret is between the two texts of a centered paragraph.
  texts = [Tree { kind: :text, content: "Hello, " }, Tree { kind: :text, content: "world" }]
  paragraph = Tree { kind: :paragraph, content: "centered", children: texts }
  page = Tree { kind: :doc, children: [paragraph] }
  Console.print("{schema.pasteable_at(page, [0, 1])}")  // [paragraph, figure, image, text]

  // `insert` would refuse the image. This splits the paragraph, and wraps the image in a figure.
  result = schema.paste_at_caret(page, [0, 1], [Tree { kind: :image, content: "heron.png" }])
  Console.print("{result.tree.children.map(child => child.kind)}")  // [paragraph, figure, paragraph]

  // A second half has no content, so this is where to give it its own id or attributes.
  for split in result.splits { Console.print("{split.first} {split.second}") }  // [0] [2]
}
```

The paste may leave the parent, then that node's parent, and so on, but never the root. A node that's
left stays whole before the caret if none of its children comes after it, and otherwise stays whole
after the caret if none comes before. Any other is split into two halves, unless its kind is
`never_split` or needs content, and then it can't be left.

The pasted nodes stay whole and in order. They go at the caret, at the end of what was left before it
or at the start of what was left after it, with wrappers and fillers as for `insert`. So pasting
`x, paragraph(y), z` into the middle of `paragraph(a b)` gives
`paragraph(a x) paragraph(y) paragraph(z b)`. The way that's chosen has, in this order:
1. the fewest wrappers
2. the fewest splits
3. the fewest filler nodes
4. the fewest nodes left
5. the fewest pasted nodes inside second halves.

If it leaves no node, the answer is `insert`'s. Refusals are as for `insert`, counting all these ways.

If ways tie on all five, **a wrapper would rather go beside a node of its own kind that the paste left
than directly inside it.** After that, pasted nodes go as early as they can. So if sections can have
subsections, headings that are pasted into the middle of a paragraph start sections beside yours. The
five counts still come first:
- A caret in a subsection may give mixed levels, since a heading that starts the second half of each
  section around it saves a wrapper.
- At the very end of a section, the paste needn't leave it, so the headings start subsections.

In rare cases a wrapper stays inside, if a wrapper of another kind could have held the same nodes there.

### Pasting on a blank line
A writer who presses Enter and pastes a block doesn't want the blank line left above it. So mark your
paragraphs with `gives_way`.

```stet
import editor/allowed { Definition, Node, Rule, Schema }

type Kind = doc | paragraph | image | text
type Rules = Rule<Kind>
type Tree = Node<Kind, Text>

fn main() {
  schema = Schema<Kind>.new([
    Definition { kind: :doc, children: Rules.one_of([:paragraph, :image]).one_or_more() },
    Definition { kind: :paragraph, children: Rules.one(:text).zero_or_more(), gives_way: true },
    Definition { kind: :image, needs_content: true },
    Definition { kind: :text, needs_content: true },
  ])

  page = Tree { kind: :doc, children: [Tree { kind: :paragraph, content: "centered" }] }
  result = schema.paste_at_caret(page, [0, 0], [Tree { kind: :image, content: "heron.png" }])
  Console.print("{result.tree.children.map(child => child.kind)}")  // [image]

  // The blank is handed back, so you can keep it for an undo or carry its attributes over.
  if result.removed is some(removal) {
    Console.print("{removal.node.content else ""} {removal.old_path}")  // centered [0]
  }
}
```

The way to paste is chosen with the blank still there, so the mark changes no refusal, no list of kinds
and nothing about what's too costly. Then the caret's own parent is removed if all of these hold:
- Its kind is marked, and it had no children. If your editor keeps an empty text in a blank line, take
  that out first.
- Something was pasted, and nothing went into it, not even a filler.
- The tree is valid without it. So it stays if it's the paragraph that an item has to start with, or a
  cell's only block when the paste lands outside the cell.
- The node or half that holds it has another child. So a bullet never loses its only line, even if an
  item may be childless.

`removed` has the `node`, its `old_path` in the tree that you gave, and the `position` in the new tree at
which putting it back gives the tree that you'd get without the mark. Those two differ if a filler was
added before it or one of its ancestors. All other paths in the answer are in the new tree.

## The limit on the work
Finding the fewest wrappers can take cubic time or worse, so `insert` counts its steps and gives up at
a limit. It then fails with `too_costly`, which has the position and says nothing about whether the
paste could fit. It never settles for a worse fit. The same call always gets the same answer, and a
higher limit can only turn `too_costly` into the answer that no limit would give. All of this section
goes for `paste_at_caret` too, where one limit covers the whole call.

**Choosing a limit.** A step takes up to about 4 ns and a byte, in an optimized build.

| `work_limit` | When to use it |
|-|-|
| Left out, for `default_work_limit` | It's 1,000,000,000 steps, which end within about 5 s and 1 GB. The worst that's been seen is 7 s. |
| `100_000_000` | To answer within about half a second. An everyday paste takes about 5,000 steps for each node, and up to 1,000 for each of the parent's children, so this still fits 10,000 nodes. At a caret it takes about that for each half or node that could hold it, so this fits about 2,000 in a list's item. |
| `0` | To accept only what the parent takes with nothing added. At a caret, leaving a node takes work. |
| `none` | For input that you trust. A paste may then run until memory is gone. |

Explaining a refusal can take twenty times the work of fitting the same paste, and more in a schema
with many kinds. So under a low limit, a long paste that can't fit is more often `too_costly` than
`no_fit`. A later version may count steps differently.

**After `too_costly`,** nothing has been inserted. If you use your tree after the call, `insert` is
given a copy, so you still have it. You can:
- Try again with a higher limit, away from the thread that draws the editor, or with none inside
  `tasks.isolated`. The work starts again from the beginning.
- Insert the paste a piece at a time. That may take more wrappers in all.
- Put the nodes in containers yourself. A paste that fits as it is never counts as too costly.
- Tell the writer, and offer another position or plain text.

**What isn't counted:**
- Checking the tree and the paste, and whether the paste fits as it is, which costs as much as
  checking the result. That's slow for a few rules, which are under [What's still slow](#whats-still-slow).
- Taking out a blank that gives way, which costs about as much as checking its siblings.
- Copying the tree and the pasted nodes, and listing the paths of pasted nodes that aren't wrapped.
  Each path is as long as the position.
- The size of your own types. Steps assume that a kind is quick to hash and that content is small.
- The limit is tested between pieces of work, so a call can overrun by one. That only matters for a
  rule with many hundreds of parts, where one piece can take as long as `check` does.

## Speed
`insert` checks the whole tree, which takes about 0.2 s for a million nodes, and a paste that fits just
as it is takes about as long as checking the result. A paste of 10,000 mixed blocks, list items and
texts fits in under 0.1 s, and explaining why one doesn't takes about 2 s.

An article of loose headings and paragraphs takes time in proportion to its length, by either call,
even if sections can have subsections. Its chapters can be of any length. `insert` fits 10,000 such nodes
in 0.2 s.

A rule may have several limits, side by side or inside each other. Among 1,000 paragraphs in pages of up
to 20, either menu takes about 0.1 s, and among 20,000 about 2 s if every page is full. A high least
count with a limit, as in "exactly 1,000 pages", is as quick to check as any other rule.

A long run of one kind is shared out among limited containers in time that's in proportion to its
length, and the default is enough for about 150,000 nodes. The look-ahead keeps a state for each count
up to a limit of 255, so it's enough for fewer if the schema has such limits: about 70,000 with one
list of up to 250, and under 10,000 if six kinds each hold up to 250.

| Paste | With the default |
|-|-|
| 5,000 rows, where a table holds up to 1,000 | 0.04 s |
| 100,000 items, where a list holds up to 300 | 0.7 s, 0.2 GB |
| 50,000 items, where a list holds up to 250 | 1.5 s, 0.2 GB |
| 100,000 cells, 8 to a row and 1,000 rows to a table | 0.7 s, 0.2 GB |

A paste at a caret that needs a wrapper looks ahead in each node and half that could take some of it,
so it's slower the deeper the caret is. These are in a schema of sections, lists and tables:

| Paste at a caret | With the default |
|-|-|
| 100,000 paragraphs, in a paragraph | 0.1 s |
| 500,000 paragraphs, on a blank that gives way | 0.6 s |
| 10,000 items and paragraphs in turn, in a paragraph | 0.2 s |
| The same in a list inside a list, or at the end of a cell | 0.4 s |
| 250 rows, into a table of up to 100 that has 95 | 0.01 s |
| 10,000 items, into a list of up to 300 that has 299 | 0.2 s |
| 50,001 cells, 8 to a row and 1,000 rows to a table, in a paragraph | 0.4 s |
| 300 headings with nine paragraphs each, where sections have subsections | 0.4 s |

The default is enough for about 10,000 nodes at a caret that's two lists deep, or a few thousand if
they then have to be explained. It's enough for an article of about 8,000 nodes, or somewhat fewer if
the caret is in a subsection. A run that overflows the parent is quick if the parent can be split.

### What's still slow
Look for your own rules in the first column. A *loose* node is a pasted one that needs a wrapper, and a
*group* is a repeated part of a rule that isn't a node, as a page is in `(header? paragraph+){1,50}`. A
slow paste ends as `too_costly` within a few seconds. `check` and the menus have no limit, so they just
take that long.

**Kinds that can hold each other.** These are as slow at a caret as by `insert`.

| If your schema has | This is slow | For example |
|-|-|-|
| Containers that can hold each other, as a cell holds a table | Loose parts of them, mixed with other nodes | 300 cells and paragraphs in turn are too costly, and take 7 s with no limit. At a caret, 60 nodes can be enough. |
| Subsections that are inside another node, as in `section = heading body`, `body = paragraph* section*` | An article | 30 chapters take 0.5 s, and 100 are too costly. |
| Subsections, and a second kind that takes a heading, such as an aside | An article with loose texts in it | 30 chapters take 1 s, and 100 are too costly. |
| Subsections that can be followed by something else, such as a footer, or whose number is limited | An article with loose images, items or texts in it, at a caret | 100 chapters take 0.3 s, and 300 are too costly. |
| A limit on a section's subsections | An article that has to be nested to keep within it | With up to 20, 100 chapters into one section are too costly. |
| Subsections of any sort | Explaining why an article doesn't fit, unless that's at its first node | 30 chapters may be too costly, and not `no_fit`. |

**Limits and least counts.**

| If your schema has | This is slow | For example |
|-|-|-|
| A limit of hundreds on a node's children | A paste that overflows that parent, if it can't be split, or a mix of kinds that overflows a wrapper | 400 items into a list of up to 300 that has 299 are too costly, and take 7 s and 2.4 GB with no limit. |
| Limited containers inside limited containers, or inside their own kind | A run whose containers overflow their own, unless it's all that needs wrapping and the parent takes the outermost ones directly. At a caret, it also has to be all of the paste, and no node around the caret may be able to hold it or its inner containers. | 5,001 cells into a table of up to 100 rows are too costly. |
| Several limits in one rule, with room for thousands | Explaining why a paste doesn't fit, once they're all full | In 100 full pages of 50, an image is too costly at a caret, and not `no_fit`. |
| A least count of thousands | A paste that's one too many, or that needs thousands of fillers | One too many for exactly 3,000 is too costly. If 3,000,000,000 are needed, a menu runs out of memory. |
| A least count of hundreds, on a group or a choice of kinds | A menu, or a paste that doesn't fit as it is, if the group has a limit of its own, or the node has too few groups or no room for another. So is a paste that leaves a child of that node, if its children are of several kinds. | In exactly 1,000 pages of up to 20, a menu takes 2.5 s among 3,000 paragraphs. With 1,000 headers it takes 7 s, and with 300 a paste that leaves a paragraph is too costly. |
| A least count of hundreds and a limit, on a group whose sizes have a gap, as in `(a \| a a a){1000}` | `check`, and so every call | 3,000 children take 20 s. With a count of 100, 300 take 0.02 s. |

**Large schemas.** With hundreds of kinds that can hold each other, a menu takes seconds and a paste of
100 loose nodes can be too costly at a caret. With 85 kinds, both take well under a second. Dozens of
kinds that each have a limit between about 64 and 255 are as bad, and higher limits cost less.

The work also grows steeply with the length of a sequence whose parts are optional or counted:

| A sequence of | Call | 200 parts | 400 parts |
|-|-|-|-|
| Optional parts of one kind, with half as many children | `check` | 0.03 s | 0.2 s |
| The same, joined one at a time by `then` | `check` | 0.2 s | 3 s |
| Optional parts of different kinds, with half as many children | `insertable_at` | 0.3 s | 7 s |
| Parts that each take one or two of a kind, half of them taking two | `check` | 1 s | 16 s |

So give a long list of parts to `sequence`, and say a run of equal parts with one `repeat`. A long chain of
`then` slows `Schema.new` too.

## What's proved
**Rules and schemas**
- Each function that builds a rule allows exactly the children that it says, if its counts are in range.
- `Schema.new` keeps the definitions that it was given, in order. It refuses a kind that's undefined or
  defined twice, a bad count and an empty choice, and otherwise only fails with `impossible`. That it
  never calls a good schema impossible is only tested.
- `check` passes a tree exactly when every node's kind is defined and its children follow its rule.
- `allowed_at` lists exactly the kinds that would leave the parent's children following its rule.

**Insertions by `insert`**
- The new tree is valid.
- Only the parent's children change. Those that it had and those that were pasted are all kept, whole
  and in order, whether or not they have content. Only pasted ones are put inside wrappers.
- All that's added is wrappers and fillers, which have no content and are never of a kind that needs it.
- No other way to fit the paste has fewer wrappers.
- Unless it's `too_costly`, a paste is accepted exactly when the position exists, the pasted nodes are
  valid, the tree is valid apart from the parent's own list of children, and some wrappers and fillers
  would make it fit.
- A `no_fit` refusal has the position. It names the first pasted node that can't fit whatever comes
  after it, or says that the paste ends too soon. It lists exactly the kinds that could come there. If
  some could with no wrapper around them or any earlier pasted node, it lists just those.
- The parent's own list of children is only blamed if no paste at that position would mend it.
- `insertable_at` lists exactly the kinds that some wrappers and fillers would make fit among the
  parent's children. It doesn't check the rest of the tree, and if that's invalid, `insert` refuses
  them all.
- `filler` makes a valid node that needs nothing from the user, with as few nodes as possible. It finds
  one whenever there's one of at most 2^32 nodes.

**Pastes at a caret**
- The new tree is valid.
- With any removed node put back at its `position`, it's the old tree with some of the nodes around the
  caret left, each whole or split as described above. Every node that was there or was pasted is kept,
  in order, and the pasted ones are kept whole. All that's added is wrappers, fillers and second
  halves, so undoing those gives the old tree.
- The only node that's ever removed is the caret's own parent. It's removed exactly when its kind is
  marked, it had no children and got none, the paste isn't empty, and it has siblings that follow their
  parent's rule without it. So no node is left without children. It's handed back just as it was, with
  its path in the old tree.
- The root, a kind that's marked `never_split` and a kind that needs content are never split.
- No content is lost or repeated, counting a node that's handed back, and no node of a kind that needs
  content is made up.

At a caret, it's only tested that a paste gets the fewest wrappers, and that `no_fit` means that nothing
fits.

**Refusals, by either call**
- A position, a tree or a pasted node is only called bad or invalid if it really is.
- `too_costly` has the position, and only happens under a limit. It never hides a bad position, an
  invalid pasted node or a mismatch outside the parent's own list of children.
- If there's no such fault, a paste that the parent takes with nothing added is accepted under any limit.

Nothing is proved about how much work a paste takes. So it's only tested that a limit stops a long
call, that the default is enough for everyday pastes and articles, and that checks and menus are quick.

The files in [core/terms](core/terms) define the terms.

**Where the proofs stop.** They're for calls that return or fail, and for kinds of the types that this
project uses, such as Int. It isn't proved that every call ends, or that none panics. A call checks its
indexes, its arithmetic and a few steps of its search as it runs, and would panic if one were wrong. A
tree may be of any depth, but a very deeply nested rule or filler could overflow the stack.

**Only tested,** mostly against a slow model on thousands of random schemas:
- Among the ways with the fewest wrappers, `insert` adds the fewest filler nodes. It and `filler`
  break ties as [NOTES.md](NOTES.md) says.
- A paste at a caret is accepted whenever some way works, and takes the best, from the fewest wrappers
  down to the ties, such as where a wrapper goes beside its own kind. If it leaves no node, it has
  `insert`'s answer. What its `no_fit` says, when it blames the parent's own children, and the kinds
  that `pasteable_at` lists are only tested too.
- `gives_way` changes nothing but the removal: putting the node back gives exactly the tree without the
  mark, and refusals, listed kinds, what's too costly and the other calls' answers are the same.
- The paths in an insertion and of its splits, the path and kinds in a mismatch, and the order of a list of kinds.
- When a schema is `impossible`, and which error and kind are reported for a bad one.
- That a higher limit changes no answer but `too_costly`, down to the last tie.
- That large inputs finish. [test/large.stet](test/large.stet), [test/costly.stet](test/costly.stet) and
  [test/carets.stet](test/carets.stet) print their times. The time and memory that a step stands for were measured by hand.
  [test/deep.stet](test/deep.stet) runs each call on a tree that's a million levels deep.
