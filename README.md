# allowed

Content rules for a structured editor. You say what children each of your node kinds may have. The
package checks a tree, says what may be inserted at any position, and fits pasted nodes by adding the
siblings and containers that they need.

Add it to a program with `stet add PATH_TO_THIS_FOLDER editor/allowed`.

```stet
import editor/allowed { Definition, Node, Rule, Schema }

type Kind = section | heading | paragraph | list | item | text
type Rules = Rule<Kind>
type Tree = Node<Kind, Text>  // The second type is whatever you keep in a node.

fn main() {
  blocks = Rules.one_of([:paragraph, :list]).zero_or_more()
  schema = Schema<Kind>.new([
    Definition { kind: :section, children: Rules.one(:heading).then(blocks) },
    Definition { kind: :heading, children: Rules.one(:text).zero_or_more() },
    Definition { kind: :paragraph, children: Rules.one(:text).zero_or_more() },
    Definition { kind: :list, children: Rules.one(:item).one_or_more() },
    Definition { kind: :item, children: Rules.one(:paragraph).repeat(1, 3) },
    Definition { kind: :text, needs_content: true },
  ])

  // The item is wrapped in a list, and the section gets the heading that it requires.
  words = Tree { kind: :text, content: "Hello" }
  pasted = Tree { kind: :item, children: [Tree { kind: :paragraph, children: [words] }] }
  page = schema.insert(Tree { kind: :section }, [0], [pasted]).tree
  Console.print("{page.children.map(child => child.kind)}")  // [heading, list]
  Console.print("{schema.allowed_at(page, [2])}")  // [paragraph, list]

  _ = schema.insert(page, [1], [Tree { kind: :heading }]) catch refusal {
    // the paste doesn't fit at [1]: at its node 0, expected paragraph or list but found heading
    Console.print("{refusal}")
  }
}
```

[demo/main.stet](demo/main.stet) is a longer program to start from.

## Rules
Start from `one(kind)`, `one_of(kinds)` or `empty()`. Combine rules with `sequence(rules)`,
`a.then(b)` and `choice(rules)`. Count them with `repeat(least, most)`, where `most` may be none, or
with `optional()`, `zero_or_more()`, `one_or_more()` and `exactly(n)`. A kind can be of any type that
can be a Map's key.

Set `needs_content` on a kind that only the user can supply, such as text or an image. It's never
invented, as a filler or as a wrapper.

## Calls
A path lists child indexes from the root. A position is the path that a node would have if it were
inserted there, so `[2, 0]` is the start of the root's third child.

| Call | What it does |
|-|-|
| `Schema.new(definitions)` | Fails if a kind is undefined or defined twice, or has a rule that no node could follow. |
| `check(tree)` | Fails with a `Mismatch`: the path, the kind that was found and the kinds that were expected. |
| `allowed_at(tree, position)` | Lists the kinds that fit there with nothing added. |
| `insertable_at(tree, position)` | Lists the kinds that fit there with the help of wrappers and fillers. |
| `insert(tree, position, pasted)` | Returns the new tree, with the paths of the pasted nodes, the wrappers and the fillers. Otherwise it fails with a `Refusal`, whose `no_fit` case has the position, the first pasted node that can't fit and the kinds that could have. |
| `filler(kind)` | Makes the smallest valid node of a kind, such as a new document, unless that needs content. |

`insert` adds the fewest wrappers for the paste as a whole, so neighbors share one where they can, and
then the fewest filler nodes. Invented nodes have no content. Wrappers only go around pasted nodes and
fillers, and nothing that's already in the tree is split or moved to another parent.

## Speed
`insert` checks the whole tree, which takes about 0.3 s for a million nodes. A paste of 10,000 mixed
blocks, list items and texts fits in under 0.1 s, and explaining why one doesn't takes about 2 s.

Finding the fewest wrappers is cubic at worst. That shows when a paste interleaves loose parts of
containers that can hold each other, such as list items, cells and rows, or overflows a wrapper's limit
of more than about 250. 150 tangled nodes take about a second, and 300 take seven. If strangers choose
what's pasted, limit its size or run the call in `tasks.isolated`. A high upper count costs nothing,
but the work does grow with a required count.

It also grows with the length of a sequence whose parts are optional. With 200 such parts and 100
children, `check` takes under 0.05 s if the parts were given to `sequence`, and `insertable_at` or a
refusal 0.3 s. The slowest case is a long sequence that can share out the same children in many ways:
checking 300 children against 200 parts that each take one or two of them takes a second. Say that
with one `repeat` instead.

## What's proved
- `check` passes a tree exactly when every node's kind is defined and its children follow its rule.
- `allowed_at` lists exactly the kinds that would leave the parent's children following its rule.
- An insertion keeps every node that has or needs content, from the tree and from the paste, in
  document order with the paste at its position, and adds no such node. This relies on two of the
  checks below.

The proofs are for calls that return, and for kinds of the types that this project uses, such as Int.
[core/meaning.stet](core/meaning.stet) and [core/validity.stet](core/validity.stet) define their terms.

**Checked on every insertion,** with a panic if the search ever got one wrong: the new tree is valid,
every given node was placed, and no invented node is of a kind that needs content.

**Only tested,** mostly against a slow model on thousands of random schemas:
- The wrappers and then the fillers are the fewest, and a paste is only refused if nothing would work.
- `insertable_at`, `filler`, and the paths and kinds in an insertion, a mismatch or a refusal.
- Nodes that neither have nor need content are kept too, and given nodes keep their children.
- The functions that build rules and schemas build what they say.
