# Speed
This page helps you choose a limit on the work, says how long large calls take, and lists the shapes of
schema that are still slow. [README.md](README.md#the-limit-on-the-work) says what the limit guarantees.
A *menu* here is a call of `insertable_at` or `pasteable_at`.

The times were measured by hand, in an optimized build. To time many of these cases on your own machine,
build and run [test/large.stet](test/large.stet), [test/costly.stet](test/costly.stet) and
[test/carets.stet](test/carets.stet).

## Choosing a limit
A step takes up to about 4 ns and a byte, in an optimized build.

| `work_limit` | When to use it |
|-|-|
| Left out, for `default_work_limit` | It's 1,000,000,000 steps, which end within about 5 s and 1 GB. The worst that's been seen is 7 s. |
| `100_000_000` | To answer within about half a second. An everyday paste takes about 5,000 steps for each node, and up to 1,000 for each of the parent's children, so this still fits 10,000 nodes. At a caret it takes about that for each half or node that could hold it, so this fits about 2,000 in a list's item. |
| `0` | To accept only what the parent takes with nothing added. At a caret, leaving a node takes work. |
| `none` | For input that you trust. A paste may then run until memory is gone. |

Explaining a refusal can take twenty times the work of fitting the same paste, and more in a schema
with many kinds. So under a low limit, a long paste that can't fit is more often `too_costly` than
`no_fit`. A later version may count steps differently.

These things aren't counted:
- Checking the tree and the paste, and whether the paste fits as it is, which costs as much as
  checking the result. That's slow for a few rules, which are under [What's still slow](#whats-still-slow).
- Taking out a blank that gives way, which costs about as much as checking its siblings.
- Copying the tree and the pasted nodes, and listing the paths of pasted nodes that aren't wrapped.
  Each path is as long as the position.
- The size of your own types. Steps assume that a kind is quick to hash and that content is small.
- The limit is tested between pieces of work, so a call can overrun by one. That only matters for a
  rule with many hundreds of parts, where one piece can take as long as `check` does.

## What's quick
`insert` checks the whole tree, which takes about 0.2 s for a million nodes, and a paste that fits just
as it is takes about as long as checking the result. A paste of 10,000 mixed blocks, list items and
texts fits in under 0.1 s, and explaining why one doesn't takes about 2 s.

An article of loose headings and paragraphs takes time in proportion to its length, by either call,
even if sections can have subsections. Its chapters can be of any length. `insert` fits 10,000 such nodes
in 0.2 s.

A rule may have several limits, side by side or inside each other. Among 1,000 paragraphs in pages of up
to 20, either menu takes about 0.1 s, and among 20,000 about 2 s if every page is full. A high least
count with a limit, as in "exactly 1,000 pages", is as quick to check as any other rule.

A long run of one kind is shared out among limited containers in time that's in proportion to its
length, and the default is enough for about 150,000 nodes. The look-ahead keeps a state for each count
up to a limit of 255, so it's enough for fewer if the schema has such limits: about 70,000 with one
list of up to 250, and under 10,000 if six kinds each hold up to 250.

| Paste | With the default |
|-|-|
| 5,000 rows, where a table holds up to 1,000 | 0.04 s |
| 100,000 items, where a list holds up to 300 | 0.7 s, 0.2 GB |
| 50,000 items, where a list holds up to 250 | 1.5 s, 0.2 GB |
| 100,000 cells, 8 to a row and 1,000 rows to a table | 0.7 s, 0.2 GB |

A paste at a caret that needs a wrapper looks ahead in each node and half that could take some of it,
so it's slower the deeper the caret is. These are in a schema of sections, lists and tables:

| Paste at a caret | With the default |
|-|-|
| 100,000 paragraphs, in a paragraph | 0.1 s |
| 500,000 paragraphs, on a blank that gives way | 0.6 s |
| 10,000 items and paragraphs in turn, in a paragraph | 0.2 s |
| The same in a list inside a list, or at the end of a cell | 0.4 s |
| 250 rows, into a table of up to 100 that has 95 | 0.01 s |
| 10,000 items, into a list of up to 300 that has 299 | 0.2 s |
| 50,001 cells, 8 to a row and 1,000 rows to a table, in a paragraph | 0.4 s |
| 300 headings with nine paragraphs each, where sections have subsections | 0.4 s |

The default is enough for about 10,000 nodes at a caret that's two lists deep, or a few thousand if
they then have to be explained. It's enough for an article of about 8,000 nodes, or somewhat fewer if
the caret is in a subsection. A run that overflows the parent is quick if the parent can be split.

## What's still slow
Look for your own rules in the first column. A *loose* node is a pasted one that needs a wrapper, and a
*group* is a repeated part of a rule that isn't a node, as a page is in `(header? paragraph+){1,50}`. A
slow paste ends as `too_costly` within a few seconds. `check` and the menus have no limit, so they just
take that long.

**Kinds that can hold each other.** These are as slow at a caret as by `insert`.

| If your schema has | This is slow | For example |
|-|-|-|
| Containers that can hold each other, as a cell holds a table | Loose parts of them, mixed with other nodes | 300 cells and paragraphs in turn are too costly, and take 7 s with no limit. At a caret, 60 nodes can be enough. |
| Subsections that are inside another node, as in `section = heading body`, `body = paragraph* section*` | An article | 30 chapters take 0.5 s, and 100 are too costly. |
| Subsections, and a second kind that takes a heading, such as an aside | An article with loose texts in it | 30 chapters take 1 s, and 100 are too costly. |
| Subsections that can be followed by something else, such as a footer, or whose number is limited | An article with loose images, items or texts in it, at a caret | 100 chapters take 0.3 s, and 300 are too costly. |
| A limit on a section's subsections | An article that has to be nested to keep within it | With up to 20, 100 chapters into one section are too costly. |
| Subsections of any sort | Explaining why an article doesn't fit, unless that's at its first node | 30 chapters may be too costly, and not `no_fit`. |

**Limits and least counts.**

| If your schema has | This is slow | For example |
|-|-|-|
| A limit of hundreds on a node's children | A paste that overflows that parent, if it can't be split, or a mix of kinds that overflows a wrapper | 400 items into a list of up to 300 that has 299 are too costly, and take 7 s and 2.4 GB with no limit. |
| Limited containers inside limited containers, or inside their own kind | A run whose containers overflow their own, unless it's all that needs wrapping and the parent takes the outermost ones directly. At a caret, it also has to be all of the paste, and no node around the caret may be able to hold it or its inner containers. | 5,001 cells into a table of up to 100 rows are too costly. |
| Several limits in one rule, with room for thousands | Explaining why a paste doesn't fit, once they're all full | In 100 full pages of 50, an image is too costly at a caret, and not `no_fit`. |
| A least count of thousands | A paste that's one too many, or that needs thousands of fillers | One too many for exactly 3,000 is too costly. If 3,000,000,000 are needed, a menu runs out of memory. |
| A least count of hundreds, on a group or a choice of kinds | A menu, or a paste that doesn't fit as it is, if the group has a limit of its own, or the node has too few groups or no room for another. So is a paste that leaves a child of that node, if its children are of several kinds. | In exactly 1,000 pages of up to 20, a menu takes 2.5 s among 3,000 paragraphs. With 1,000 headers it takes 7 s, and with 300 a paste that leaves a paragraph is too costly. |
| A least count of hundreds and a limit, on a group whose sizes have a gap, as in `(a \| a a a){1000}` | `check`, and so every call | 3,000 children take 20 s. With a count of 100, 300 take 0.02 s. |

**Large schemas.** With hundreds of kinds that can hold each other, a menu takes seconds and a paste of
100 loose nodes can be too costly at a caret. With 85 kinds, both take well under a second. Dozens of
kinds that each have a limit between about 64 and 255 are as bad, and higher limits cost less.

The work also grows steeply with the length of a sequence whose parts are optional or counted:

| A sequence of | Call | 200 parts | 400 parts |
|-|-|-|-|
| Optional parts of one kind, with half as many children | `check` | 0.03 s | 0.2 s |
| The same, joined one at a time by `then` | `check` | 0.2 s | 3 s |
| Optional parts of different kinds, with half as many children | `insertable_at` | 0.3 s | 7 s |
| Parts that each take one or two of a kind, half of them taking two | `check` | 1 s | 16 s |

So give a long list of parts to `sequence`, and say a run of equal parts with one `repeat`. A long chain of
`then` slows `Schema.new` too.
