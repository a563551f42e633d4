# Notes

## Rules that must always hold
A paste is one by `insert` or by `paste_at_caret`. At a caret, what fits counts every way to leave the
nodes around it.

1. A tree passes the check exactly when every node's children follow that node's rule.
2. An accepted paste leaves the whole tree valid.
3. A paste never loses, repeats or reorders what I had or what I pasted. If I take out what was pasted
   or added, join any halves again and put any removed node at its old path, I have exactly the tree
   that I had.
4. A kind that needs content from me is never made up.
5. My paste is wrapped in the fewest containers that will work.
6. I'm told that nothing fits only if nothing does, and I'm told where and what was expected.
7. The kinds that are listed for a position are exactly those that I can paste there with no limit on
   the work. They needn't allow for a mismatch elsewhere in the tree, which refuses them all.
8. A limit never changes my answer, except to tell me that the paste is too costly, and a paste that
   fits just as it is never counts as too costly.
9. The root, a kind that I marked as never split and a kind that needs content are never split.
10. The only node that's ever removed is a childless one of a kind that I marked, with my caret in it,
    and never an only child. I get it back, and putting it back gives exactly the tree that I'd get
    without the mark.

## Other rules
These are the ones that neither SPEC.md nor README.md gives.

**Schemas, checks and lists of kinds**
- A schema is refused for a negative count, a least count above the most, a choice with no options,
  or a kind whose smallest valid node is endless or has over 2^32 nodes. A filler that large counts as
  impossible.
- The root may be of any defined kind. `check` doesn't look at content, so a node whose kind needs
  content passes without any.
- `check` reports one mismatch, and looks at a node's children before anything inside them.
- Lists of kinds are in the order of the definitions. Nothing is listed under a parent whose kind
  isn't defined.
- The kinds that are listed for a caret depend only on the children of the nodes that a paste could
  leave or end up in.

**Fitting a paste**
- A filler may go anywhere among the parent's children, since a rule such as
  `body | header body footer` can't take a header otherwise.
- Even an empty paste completes a parent that's short of required children. At a caret, it may also
  mend a parent that breaks its rule by splitting it.
- A parent that no paste could mend is refused with its first mismatch, even if that's one that the
  paste would have mended.
- Whether a node stays whole or is split goes by the children that it had, and not by what's pasted
  into it. A node that was left counts as a child on its side of the caret, and a split one on both.
- A blank is a childless node, whatever its content. One whose kind is marked gives way even if that
  kind needs content or is never split.

**Ties**
- Among `insert`'s fits with equally many wrappers and filler nodes, the best has the fewest wrappers
  inside wrappers, then its fillers nearest the paste, and then the kinds that are defined earliest. For
  several invented nodes, their distances and their kinds' places in the definitions are added up, and
  a wrapper's place counts twice.
- Among ways at a caret that tie on README.md's five counts, the paste is shared out with the fewest
  wrappers inside wrappers, then with the fewest wrappers directly inside a node of their own kind that
  it left, or either half of one, and then with its nodes as early in the document as they can go. For
  that, the nodes that could take them are numbered in order, and each pasted node's number is added
  up. Each node then gets its share by `insert`'s rules.
- The last two of those ties may be left unsettled if a node that's left could take the same pasted
  nodes as cheaply with fewer wrappers of its own kind, as when another kind could stand in. There are
  then never more such wrappers than without the tie.
- A run of 64 or more nodes of one kind may get any of its equally good fits. At a caret it needn't go
  as early as it can, but its wrappers still go beside their own kind.
- Any of several fits that tie on everything may be chosen, and a later version may choose another.
  The same call in one version always gets the same fit.
