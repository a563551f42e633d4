# Notes

## Open questions about the spec
- **Must a paste keep the very same one of several equally good fits from version to version?** The
  ticket on articles asks that answers stay as they were. What a fit adds, and every tie below, does. But
  a search that's going badly now changes course, and may then find another fit that ties on all of
  them. Keeping the old one would take the old time. It takes a rule that reads its children in many
  ways, or a kind that holds its own, and was seen in about 1 in 10,000 long random pastes.

## Rules that must always hold
1. A tree passes the check exactly when every node's children follow that node's rule.
2. An accepted insertion leaves the whole tree valid.
3. An insertion never loses, repeats or reorders what I had or what I pasted. A node that's handed back
   doesn't count as lost.
4. A kind that needs content from me is never made up.
5. My paste is wrapped in the fewest containers that will work.
6. I'm told that nothing fits only if nothing does, and I'm told where and what was expected.
7. The kinds that are listed for a position are exactly those that I can insert there with no limit
   on the work. They needn't allow for a mismatch elsewhere in the tree, which refuses them all.
8. A limit never changes my answer, except to tell me that the paste is too costly.
9. A paste that fits just as it is never counts as too costly.
10. Rules 2 to 9 hold for a paste at a caret too, counting every way to leave the nodes around it.
11. If I take out what was pasted at a caret or added, join the halves again and put any removed node
    at its old path, I have exactly the tree that I had.
12. The root, a kind that I marked as never split and a kind that needs content are never split.
13. The only node that's ever removed is a childless one of a kind that I marked, with my caret in it.
14. When a node is removed I get it back, and putting it back gives exactly the tree that I'd get
    without the mark.
15. Removing a blank never leaves a node without children.

## Other rules
- A filler may go anywhere among the parent's children, since a rule such as
  `body | header body footer` can't take a header otherwise.
- `insert` doesn't split, wrap or move nodes that are already there, so a block that's pasted into the
  middle of a paragraph is refused.
- A kind that needs content is never a wrapper.
- A pasted node that's invalid is refused, and not mended.
- Fewer wrappers always wins, even if it takes more fillers or nests pasted nodes deeply.
- Among plans with equally many wrappers and filler nodes, the best has the fewest wrappers inside
  wrappers, then its fillers nearest the paste, and then the kinds that are defined earliest. For
  several invented nodes, their distances and their kinds' places in the definitions are added up, and
  a wrapper's place counts twice.
- A run of 64 or more nodes of one kind may get any of its equally good fits, but the same call always
  gets the same one. So may a paste whose fits tie on all of the above.
- The default limit on the work is fixed, and doesn't grow with the paste.
- The parent of an insertion may be short of required children, and is then completed, even by an
  empty paste. A mismatch anywhere else in the tree refuses the insertion.
- `allowed_at` and `insertable_at` look only at the parent's children, and list nothing under a parent
  whose kind isn't defined. Lists of kinds are in the order of the definitions.
- The root may be of any defined kind. `check` doesn't look at content, so a node whose kind needs
  content passes without any.
- `check` reports one mismatch, and looks at a node's children before anything inside them.
- If some kinds could come next with no wrapper around them or any earlier pasted node, a refusal
  expects only those. Once an earlier pasted node has needed a wrapper, it expects every kind that
  could come next, which can be most of the schema.
- A parent that no paste could mend is refused with its first mismatch, even if that's one that the
  paste would have mended.
- A bad position, an invalid pasted node and a mismatch outside the parent's own list of children are
  reported whatever the limit on the work. Any other refusal takes work, so it may be "too costly".
- A schema is refused for a negative count, a least count above the most, a choice with no options,
  or a kind whose smallest valid node is endless or has over 2^32 nodes. A filler that large counts as
  impossible.

## Other rules for a paste at a caret
- A paste fits as it is only if the caret's own parent takes it with nothing added. So the smallest
  limit refuses one that has to leave a node, even if nothing is split or added.
- Whether a node stays whole or is split goes by the children that it had, and not by what's pasted
  into it. A node that was left counts as a child on its side of the caret, and a split one on both.
- The best way has the fewest wrappers, then splits, then filler nodes, then nodes left, and then
  pasted nodes inside second halves. If it leaves no node, the answer is `insert`'s.
- Among ways that tie on those, the paste is shared out with the fewest wrappers inside wrappers, then
  with the fewest wrappers directly inside a node of their own kind that it left, and then with its
  nodes as early in the document as they can go. For that, the nodes that could take them are numbered
  in order, and each pasted node's number is added up. Each node then gets its share by `insert`'s rules.
- Both halves of a split node count as the node that was left.
- A run of 64 or more nodes of one kind needn't go as early as it can, but its wrappers still go beside
  their own kind.
- The last two of those ties may be left unsettled if a node that's left could take the same pasted
  nodes as cheaply with fewer wrappers of its own kind, as when another kind could stand in. There are
  then never more such wrappers than without the tie.
- A parent that breaks its rule may be mended by splitting it, even by an empty paste.
- The kinds that are listed for a caret depend only on the children of the nodes that a paste could
  leave or end up in.
- A blank is a childless node, whatever its content. One whose kind is marked gives way even if that
  kind needs content or is never split.
- A blank stays if the node around it can't do without it. Removing it would take a filler in its place
  or the removal of an ancestor, and rules 13 and 14 forbid those.
- A removed node goes back at its position in the new tree, for rule 14. That differs from its old path
  if the paste added a filler before it or before one of its ancestors.
- A blank that's short of required children gets fillers, as any parent does, and so it stays.
