# Reviews

## 2027-01-09, a second review, at f055416
I found two more bugs, both in speed. I saw no wrong answer, lost content or panic. The code is the same
as in the review below, whose bug is still open. Rules are written as they are there, and times are from
`stet build`.

### Bug 1: if sections can have subsections, a pasted article is too costly
**Input.** No rule has a limit, and the kinds are defined in this order:

```
doc = section+
section = heading paragraph* section*
heading, paragraph = text*
text: no children, and needs content
```

The tree is `doc(section(heading(h) paragraph(a b) paragraph(c)))`. The paste is a flat article, as from
a web page or Markdown: a heading and then some paragraphs, several times over. Each holds one text.

| Paste | Call | The right answer | With the default | With no limit |
|-|-|-|-|-|
| 26 headings, each with 9 paragraphs | `paste_at_caret` [0, 1, 1] | 25 wrappers, 2 splits | `too_costly` | 0.8 s |
| 100 such headings | `paste_at_caret` [0, 1, 1] | 99 wrappers, 2 splits | `too_costly` | 46 s, 0.75 GB |
| 100 such headings | `insert` [1] | 100 sections, side by side | `too_costly` | 7 s |
| 4 headings, each with 249 paragraphs | `insert` [1] | 4 sections, side by side | `too_costly` | 1.8 s |

**Why.** This is an everyday paste, in nearly the schema that SPEC.md gives as its example. README.md
allows about 5,000 steps for a node, in each node or half that could hold it, and the first row's 260
nodes used up a billion. The ticket on carets asked that everyday pastes of thousands of nodes be quick.
Without `section*` in the rule, the third row gives exactly the same answer in 0.002 s, and 10,000 such
nodes at the caret take 0.05 s. `section = heading (paragraph | section)*` is just as slow. README.md's
nearest warning is of "loose parts of containers that can hold each other", shown by cells and
paragraphs in turn. A reader wouldn't take that to mean headings and their paragraphs.

### Bug 2: `check` takes many seconds if a run has both a high least count and a limit
This one is much less likely to be met.

**Input.** `doc = (header? paragraph+){1000,1000}`, where the other two kinds have no children, and a doc
of 3,000 paragraphs.

**The right answer** is that it's valid, at once. README.md gives about 0.2 s for a million nodes, and
names only long sequences as slow to check. With `{500,}` or `{1,1000}` it takes 0.001 s.

**What it did.** `check` passed it after 23 s, and `insert` of one paragraph at [1500] took 23 s as well,
since no limit covers checking. With `{500,1000}` each took 7 s.

### The earlier bug doesn't need one limit inside another
Two limits side by side show it too, so try this on its fix. Take
`doc = (paragraph | figure){0,1000} toc? (paragraph | figure){0,1000}`, where a toc has no children and
the rest is as below. Among 1,500 paragraphs, `insert` of one image at [750] is `too_costly`, though a
figure fits there as it is. Among 1,900, `insertable_at` [950] takes 9 s.

### For the owner to decide
README.md or NOTES.md names each of these gaps, and the review below doesn't list them.

1. **A blank that gives way can leave its parent empty.** With `item = paragraph*`, an item pasted on a
   blank bullet removes the paragraph and keeps its item. The writer still sees a blank bullet, which
   now has no line to put a caret in.
2. **The last tie gives pasted headings different levels.** In bug 1's schema and tree, paste
   `heading, paragraph` three times over at [0, 1, 1]. The first two become subsections of the old
   section, and the third starts a new section beside it.
3. **A schema with hundreds of kinds is slow, even with no limits in it.** I made one of 345 kinds, with
   170 inline ones that can hold each other, as in DocBook. In a doc of about 50 nodes, `pasteable_at`
   takes 2 to 4 s, and 100 items and paragraphs in turn are too costly at a caret. With 85 kinds, those
   take 0.05 s and 0.3 s. README.md only warns that many kinds slow a refusal.
4. **A long chain of `then` slows `Schema.new` too.** 400 optional parts of different kinds take 25 s,
   against 1 s by `sequence`. README.md advises `sequence`, but its table leaves this call out.

### What I tried
All of this went through built callers, which aren't committed.
- About 380,000 random calls of `insert` and `paste_at_caret`, with up to 10 pasted nodes, against a
  model of my own. This time it compared the last ties: the fillers' distances, the kinds' places and
  how early the pasted nodes go. It also compared whether a paste fits, undid each accepted one by its
  paths, and repeated each call under a low limit. Nothing differed, though one call was too costly.
- `check`'s mismatches, `filler`'s size and ties, and which of about 21,000 schemas are impossible,
  against the same model. Nothing differed.
- Over 60,000 pastes of up to thousands of nodes under a low limit, in random schemas with high counts.
  I looked for calls that outrun the limit in time or memory, and that led to bug 2.
- Runs of one kind, and of two in turn, at up to nine carets in four schemas like real editors'.
- Kinds that are texts, optionals, lists, tuples and records, and content that's itself optional.

## 2027-01-09, at 9a2348a
I found one bug, in speed. I saw no wrong answer, lost content or panic.

In the rules below, `?` is `optional()`, `*` is `zero_or_more()`, `+` is `one_or_more()`, `{1,20}` is
`repeat(1, 20)` and `|` is a choice. Times are from an optimized build.

### Bug: with one limit inside another, a menu takes a minute and one image is too costly
**Input.** A doc holds up to 50 pages of up to 20 blocks, each with an optional header and footer:

```
doc = (header? (paragraph | figure){1,20} footer?){1,50}
paragraph, header, footer = text*
figure = image
text, image: no children, and need content
```

The kinds are defined in that order. Each tree is a valid doc of childless paragraphs, except that in
the first row paragraph 500 holds two texts. The limit on the work is the default.

| Paragraphs | Call | The right answer | What it did |
|-|-|-|-|
| 1,000 | `pasteable_at` [500, 1] | [text], at once | The same, after 67 s |
| 1,000 | `insertable_at` [500] | [header, footer, text], at once | The same, after 56 s |
| 900 | `insertable_at` [450] | Every kind but doc, at once | The same, after 14 s |
| 500 | `insert` or `paste_at_caret` of one image at [250] | The image, in a figure | `too_costly` |

**Why.** README.md says to fill a menu with the first two calls, and they take no limit, so the editor
hangs. The answer needn't be slow: calling `paste_at_caret` with each of the seven kinds gives the first
row's list in under 0.2 s in all. For the last row, the doc is half full and takes a figure as it is.
README.md allows about 5,000 steps for a pasted node and 1,000 for each child, which is half a million,
and the call used up a billion. Nothing overflows, and none of README.md's slow cases is like it. With
`+` in place of `{1,50}`, both the menu and the image take 0.01 s or less among 900 paragraphs.

### For the owner to decide
README.md or NOTES.md names each of these gaps. I tried them, and each could hurt a user. The schema is
that of the ticket on blank lines (tests/writer.tests), unless a rule is given.

1. **A blank line still stays in some everyday pastes.** An item or an image pasted on a new, blank
   bullet leaves the blank above it. So does a section, or a heading and a paragraph, pasted on the
   blank line just under a heading, and a row pasted in a blank cell. This is NOTES.md's first question.
2. **A blank that requires a child is filled, and not removed.** With `doc = (paragraph | image)+` and
   `paragraph = span+`, an image pasted on a blank gives `paragraph(span) image`.
3. **An undo that uses `old_path` can break the tree.** With
   `doc = paragraph+ | header paragraph* footer`, a footer pasted on the only blank gives
   `doc(header footer)` and the old path [0]. Only `position`, which is [1], puts it back validly.
   This is NOTES.md's second question.
4. **Pastes are too costly at smaller sizes than README.md's examples.** `row, cell, paragraph` 20 times
   over, at a caret at the end of a section, is too costly at 60 nodes. With no limit it takes 3.5 s,
   and 120 nodes take 32 s and 1.1 GB. An `insert` of 150 rows into a table of 95 is too costly too.
5. **A limit of 200 costs far more than one of 1,000.** Let the doc and 40 kinds each hold up to 200
   paragraphs or nodes of those kinds. Then 50 such nodes and 50 texts in turn, pasted in a paragraph
   inside one of them, are too costly. With limits of 1,000 they take 0.02 s. With 100 kinds, three
   nodes are too costly.
6. **A menu can offer what will be refused.** If another section lacks its heading, `pasteable_at` lists
   12 kinds, and even a text is refused as `invalid_tree`. NOTES.md's rule 7 has no such exception.
7. **A refusal can blame what the paste mends.** A heading pasted at the start of
   `section(paragraph row)` is refused because a heading was expected there. The row isn't mentioned.
8. **A menu has no limit on its memory.** With `doc = paragraph{3000000000,3000000000} | text`,
   `insertable_at` in an empty doc passed 5 GB in 9 s, when I stopped it. That only matters if schemas
   can come from someone else.

### What I tried
All of this went through a built caller, which isn't committed.
- About 875,000 random cases against a model of my own, which shares nothing with tests/. It compared
  `insert`, `paste_at_caret` and `pasteable_at`: whether a paste fits, the best way down to the fewest
  nested wrappers, the paths, and a refusal's index and kinds. About 19,000 had a run of 64 to 75 nodes,
  and about 3,600 removed a blank. Counts were at and around 16 and 64, and at 257. Nothing differed. I
  didn't compare the last ties.
- About 70,000 pastes of up to 200 nodes in eight schemas like real editors', one with about 50 of HTML's
  kinds, and about 9,000 in random schemas with counts up to the largest Int. I looked for panics and
  slow calls. No call under the default limit ran far past README.md's 5 s.
- Parents with 100,000 children, carets 100 lists deep, rows of exactly 10,000 cells, schemas of 300
  kinds, a blank root, bad positions and the largest limit.
