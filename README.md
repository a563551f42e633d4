# allowed

Content rules for a structured editor. You say what children each of your node kinds may have. The
package checks a tree, says what may be inserted at any position, and fits pasted nodes by adding the
siblings and containers that they need.

Add it to a program with `stet add PATH_TO_THIS_FOLDER editor/allowed`.

```stet
import editor/allowed { Definition, Node, Rule, Schema }

type Kind = section | heading | paragraph | list | item | text
type Rules = Rule<Kind>
type Tree = Node<Kind, Text>  // The second type is whatever you keep in a node.

fn main() {
  blocks = Rules.one_of([:paragraph, :list]).zero_or_more()
  schema = Schema<Kind>.new([
    Definition { kind: :section, children: Rules.one(:heading).then(blocks) },
    Definition { kind: :heading, children: Rules.one(:text).zero_or_more() },
    Definition { kind: :paragraph, children: Rules.one(:text).zero_or_more() },
    Definition { kind: :list, children: Rules.one(:item).one_or_more() },
    Definition { kind: :item, children: Rules.one(:paragraph).repeat(1, 3) },
    Definition { kind: :text, needs_content: true },
  ])

  // The item is wrapped in a list, and the section gets the heading that it requires.
  words = Tree { kind: :text, content: "Hello" }
  pasted = Tree { kind: :item, children: [Tree { kind: :paragraph, children: [words] }] }
  page = schema.insert(Tree { kind: :section }, [0], [pasted]).tree
  Console.print("{page.children.map(child => child.kind)}")  // [heading, list]
  Console.print("{schema.allowed_at(page, [2])}")  // [paragraph, list]

  _ = schema.insert(page, [1], [Tree { kind: :heading }]) catch refusal {
    // the paste doesn't fit at [1]: at its node 0, expected paragraph or list but found heading
    Console.print("{refusal}")
  }
}
```

[demo/main.stet](demo/main.stet) is a longer program to start from.

## Rules
Start from `one(kind)`, `one_of(kinds)` or `empty()`. Combine rules with `sequence(rules)`,
`a.then(b)` and `choice(rules)`. Count them with `repeat(least, most)`, where `most` may be none, or
with `optional()`, `zero_or_more()`, `one_or_more()` and `exactly(n)`. A kind can be of any type that
can be a Map's key.

Set `needs_content` on a kind that only the user can supply, such as text or an image. It's never
invented, as a filler or as a wrapper.

## Calls
A path lists child indexes from the root. A position is the path that a node would have if it were
inserted there, so `[2, 0]` is the start of the root's third child.

| Call | What it does |
|-|-|
| `Schema.new(definitions)` | Fails if a kind is undefined or defined twice, or has a rule that no node could follow. |
| `check(tree)` | Fails with a `Mismatch`: the path, the kind that was found and the kinds that were expected. |
| `allowed_at(tree, position)` | Lists the kinds that fit there with nothing added. |
| `insertable_at(tree, position)` | Lists the kinds that fit there with the help of wrappers and fillers. |
| `insert(tree, position, pasted)` | Returns the new tree, with the paths of the pasted nodes, the wrappers and the fillers. Otherwise it fails with a `Refusal`, whose `no_fit` case has the position, the first pasted node that can't fit and the kinds that could have. |
| `filler(kind)` | Makes the smallest valid node of a kind, such as a new document, unless that needs content. |

`insert` adds the fewest wrappers for the paste as a whole, so neighbors share one where they can, and
then the fewest filler nodes. Invented nodes have no content. Wrappers only go around pasted nodes and
fillers, and nothing that's already in the tree is split or moved to another parent.

## Speed
`insert` checks the whole tree, which takes about 0.2 s for a million nodes, and a paste that fits just
as it is takes about as long as checking the result. A paste of 10,000 mixed blocks, list items and
texts fits in under 0.1 s, and explaining why one doesn't takes about 3 s.

Finding the fewest wrappers can take cubic time or worse, and gigabytes of memory. **If strangers
choose what's pasted, limit its size or run the call in `tasks.isolated`, with limits on time and
memory.** It's slow when a paste interleaves loose parts of containers that can hold each other, or
when a count of more than about 250 decides how it fits. A high upper limit that's never reached
costs little, unless the paste is tangled too. A parent that's already full refuses at once.

| Paste | Time | Memory |
|-|-|-|
| 300 cells and paragraphs, alternating | 7 s | 0.3 GB |
| 300 paragraphs and items, alternating, and then a cell | 0.4 s | 0.1 GB |
| The same, with a limit of a million on every list of children | 21 s | 3 GB |
| 50,000 items, where a list holds up to 250 | 0.6 s | 0.7 GB |
| 1,000 items, where a list holds up to 300 | 8 s | 3.5 GB |
| 400 items, into such a list that has 299 | 4 s | 2.3 GB |
| One node too many, into a parent that takes exactly 3,000 | 11 s | 1.3 GB |

Required siblings are all made, however many there are. `Schema.new` accepts a count of billions in an
optional part, and a paste that needs that part then runs until memory is gone.

The work also grows steeply with the length of a sequence whose parts are optional or counted:

| A sequence of | Call | 200 parts | 400 parts |
|-|-|-|-|
| Optional parts of one kind, with half as many children | `check` | 0.03 s | 0.2 s |
| The same, joined one at a time by `then` | `check` | 0.2 s | 3 s |
| Optional parts of different kinds, with half as many children | `insertable_at` | 0.3 s | 7 s |
| Parts that each take one or two of a kind, half of them taking two | `check` | 1 s | 16 s |

So give a long list of parts to `sequence`, and say a run of equal parts with one `repeat`.

## What's proved
**Rules and schemas**
- Each function that builds a rule allows exactly the children that it says, if its counts are in range.
- `Schema.new` keeps the definitions that it was given, in order. It refuses a kind that's undefined or
  defined twice, a bad count and an empty choice, and otherwise only fails with `impossible`.
- `check` passes a tree exactly when every node's kind is defined and its children follow its rule.
- `allowed_at` lists exactly the kinds that would leave the parent's children following its rule.

**Insertions**
- The new tree is valid.
- Only the parent's children change. Those that it had and those that were pasted are all kept, whole
  and in order, whether or not they have content. Only pasted ones are put inside wrappers.
- All that's added is wrappers and fillers, which have no content and are never of a kind that needs it.
- No other way to fit the paste has fewer wrappers.
- A paste is accepted exactly when the position exists, the pasted nodes are valid, the tree is valid
  apart from the parent's own list of children, and some wrappers and fillers would make it fit.
- A `no_fit` refusal has the position, and the point at which the paste goes wrong: the nodes before
  it would fit if nodes of any kinds could be added after them, and no paste fits that starts with
  them and the next one, if there is one. It expects exactly the kinds that could come next in that
  sense, or if some could with no wrapper around them or any earlier pasted node, just those.
- The other refusals only blame a position, a tree or a paste that really is wrong. The parent's own
  list of children is only blamed if no paste at that position would mend it.
- `insertable_at` lists exactly the kinds that some wrappers and fillers would make fit, in the same
  sense as for `insert`.
- `filler` makes a valid node that needs nothing from the user, with as few nodes as possible. It finds
  one whenever there's one of at most 2^32 nodes.

[core/meaning.stet](core/meaning.stet), [core/validity.stet](core/validity.stet),
[core/parts.stet](core/parts.stet) and [core/fitting.stet](core/fitting.stet) define the terms.

**Where the proofs stop.** They're for calls that return or fail, and for kinds of the types that this
project uses, such as Int. It's proved that a plan or a filler never turns out to be impossible to
build, so `insert` doesn't check its own result. But it isn't proved that every call ends, or that
none panics. These are checked as it runs: indexes, overflow, and that the search's look-ahead knows
each state of a rule. A tree may be of any depth, but a rule's nesting and a filler's depth use the
stack.

**Only tested,** mostly against a slow model on thousands of random schemas:
- Among the ways with the fewest wrappers, `insert` adds the fewest filler nodes. It and `filler`
  break ties as [NOTES.md](NOTES.md) says.
- The paths in an insertion, the path and kinds in a mismatch, and the order of a list of kinds.
- When a schema is `impossible`, and which error and kind are reported for a bad one.
- That large inputs finish. [test/large.stet](test/large.stet) prints their times, and
  [test/deep.stet](test/deep.stet) runs each call on a tree that's a million levels deep.
