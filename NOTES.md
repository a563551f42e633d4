# Notes

## Open questions about the spec
- **May a filler go anywhere among the parent's children, or only beside the paste?** Anywhere, since
  a rule such as `body | header body footer` can't take a header otherwise. The nearest place wins.
- **May an insertion wrap, split or leave the nodes that are already there?** No. The spec only speaks
  of adding siblings and containers, so new containers hold just pasted nodes and fillers, and a
  block that's pasted into the middle of a paragraph is refused.
- **May a kind that needs the user's content be invented as a container?** No. The spec only forbids it
  as filler, but a link with no address is as wrong around a node as it is beside one.
- **Is a pasted node mended if its own children break the rules?** No, it's refused.
- **What should a refusal expect once an earlier pasted node has needed a wrapper?** Every kind that
  could come next, with wrappers or without, which can be most of the schema. The alternative is to
  list only the kinds that could follow directly in the parent.
- **Should `insert` ever give up on a paste that's too costly to fit?** It never does, since the spec
  asks for the fewest containers, so a few hundred nodes can take seconds and gigabytes (README.md has
  a table), and one that needs billions of required siblings never returns. The alternative is a limit
  on the work, with a refusal of its own.

## Rules that must always hold
1. A tree passes the check exactly when every node's children follow that node's rule.
2. An accepted insertion leaves the whole tree valid.
3. An insertion never loses, repeats or reorders what I had or what I pasted.
4. A kind that needs content from me is never made up.
5. My paste is wrapped in the fewest containers that will work.
6. My paste is only refused if nothing would make it fit, and I'm told where and what was expected.
7. The kinds that are listed for a position are exactly those that I can insert there.

## Other rules
- Fewer wrappers always wins, even if it takes more fillers or nests pasted nodes deeply.
- Among plans with equally many wrappers and filler nodes, the best has the fewest wrappers inside
  wrappers, then its fillers nearest the paste, and then the kinds that are defined earliest. For
  several invented nodes, their distances and their kinds' places in the definitions are added up, and
  a wrapper's place counts twice.
- The parent of an insertion may be short of required children, and is then completed, even by an
  empty paste. A mismatch anywhere else in the tree refuses the insertion.
- `allowed_at` and `insertable_at` look only at the parent's children, and list nothing under a parent
  whose kind isn't defined. Lists of kinds are in the order of the definitions.
- The root may be of any defined kind. `check` doesn't look at content, so a node whose kind needs
  content passes without any.
- `check` reports one mismatch, and looks at a node's children before anything inside them.
- If some kinds could come next with no wrapper around them or any earlier pasted node, a refusal
  expects only those.
- A parent that no paste could mend is refused with its first mismatch, even if that's one that the
  paste would have mended.
- A schema is refused for a negative count, a least count above the most, a choice with no options,
  or a kind whose smallest valid node is endless or has over 2^32 nodes. A filler that large counts as
  impossible.
