# Notes

## Open questions about the spec
- **Does it matter which of several equally good fits a long run gets?** The tie rules below don't
  say whether a filler goes before or after its neighbors inside a wrapper, or which of two containers
  comes first. It's the same for the same call, whatever the limit. But for a run of 64 or more nodes
  of one kind it can, rarely, differ from what the package chose before such runs were made quick.
  Keeping every old choice would mean running the old, slow search.
- **Should the default limit grow with a paste of more than 10,000 nodes?** It doesn't, so that no
  paste takes more than about 5 s and 1 GB. So a run of several hundred thousand nodes is too costly
  unless the caller raises it.

## Rules that must always hold
1. A tree passes the check exactly when every node's children follow that node's rule.
2. An accepted insertion leaves the whole tree valid.
3. An insertion never loses, repeats or reorders what I had or what I pasted.
4. A kind that needs content from me is never made up.
5. My paste is wrapped in the fewest containers that will work.
6. I'm told that nothing fits only if nothing does, and I'm told where and what was expected.
7. The kinds that are listed for a position are exactly those that I can insert there with no limit
   on the work.
8. A limit never changes my answer, except to tell me that the paste is too costly.
9. A paste that fits just as it is never counts as too costly.

## Other rules
- A filler may go anywhere among the parent's children, since a rule such as
  `body | header body footer` can't take a header otherwise.
- `insert` doesn't split, wrap or move nodes that are already there, so a block that's pasted into the
  middle of a paragraph is refused.
- A kind that needs content is never a wrapper.
- A pasted node that's invalid is refused, and not mended.
- Fewer wrappers always wins, even if it takes more fillers or nests pasted nodes deeply.
- Among plans with equally many wrappers and filler nodes, the best has the fewest wrappers inside
  wrappers, then its fillers nearest the paste, and then the kinds that are defined earliest. For
  several invented nodes, their distances and their kinds' places in the definitions are added up, and
  a wrapper's place counts twice.
- The parent of an insertion may be short of required children, and is then completed, even by an
  empty paste. A mismatch anywhere else in the tree refuses the insertion.
- `allowed_at` and `insertable_at` look only at the parent's children, and list nothing under a parent
  whose kind isn't defined. Lists of kinds are in the order of the definitions.
- The root may be of any defined kind. `check` doesn't look at content, so a node whose kind needs
  content passes without any.
- `check` reports one mismatch, and looks at a node's children before anything inside them.
- If some kinds could come next with no wrapper around them or any earlier pasted node, a refusal
  expects only those. Once an earlier pasted node has needed a wrapper, it expects every kind that
  could come next, which can be most of the schema.
- A parent that no paste could mend is refused with its first mismatch, even if that's one that the
  paste would have mended.
- A bad position, an invalid pasted node and a mismatch outside the parent's own list of children are
  reported whatever the limit on the work. Any other refusal takes work, so it may be "too costly".
- A schema is refused for a negative count, a least count above the most, a choice with no options,
  or a kind whose smallest valid node is endless or has over 2^32 nodes. A filler that large counts as
  impossible.
