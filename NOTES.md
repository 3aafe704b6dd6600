# Notes

## Open questions
None.

## Rules that must always hold
1. A merged gap is the group's largest positive margin plus its most negative one, with zero
   standing in for either if it's absent.
2. Margins never merge through padding, a border or text.
3. Margins with none of those between them always merge, even through empty blocks and between
   parents and children, unless rule 14, 15 or 16 keeps them apart.
4. Every pruned example, saved and read back, still makes the two versions disagree, and is tiny,
   however narrowly its page disagreed and however long its group of margins was. It has at most
   three blocks, and its lengths, heights included, come to three pixels. It keeps `height`,
   `min-height`, `flow-root` or `border-box` only if the versions would agree without that word.
5. Every generated page on which the versions disagree is pruned and reported, and no other is.
6. No block is shorter than its own borders and padding, whatever the negative margins inside it,
   and even if it has `border-box` and a `height` that's less than they are.
7. The old engine's only fault is merging mixed signs in pairs. So it goes wrong only where three or
   more margins of mixed signs touch.
8. If any output was lost, even help, the exit code is 3.
9. A page gives the same answer whichever line ends it uses. LF, CR LF and CR alone each count as
   one, in an error's line number too.
10. A page with no blocks is refused, with exit code 2 and nothing on standard output.
11. `layout` says that the versions agree only if the page has a block, every block in the file was
    laid out, and each has the same top and bottom in both.
12. A block is marked "both" only if its top and bottom are the same in the two versions. Otherwise
    it shows each version's own.
13. Whatever is inside it, a block with `height` measures exactly that, or its `min-height` if
    that's larger, and no block measures less than its `min-height`. What's measured is its content,
    or with `border-box` the whole block from edge to edge. Rule 6 comes first.
14. No margin inside a `flow-root` block merges with that block's own, or with any outside it.
15. A block with `flow-root`, or with either height above zero, is never empty, so its top and
    bottom margins never merge. Margins inside it that merge with its top one stop there.
16. A block with `height` keeps its last child's bottom margin apart from its own, unless it's
    empty. `height=0` doesn't stop a block from being empty.
17. `border-box` never changes which margins merge. Rules 15 and 16 go by the heights as they were
    given, even if borders and padding leave no room for content.
18. If `layout` says that the versions agree, and prints no line about the gap below the last block,
    they also agree with a bare `block` added at the end. A page gets that line only if they agree
    on it, and wouldn't with that block.

## Other rules
- An empty block sits where CSS 2.1 puts it: at its parent's top if their top margins merge, and
  otherwise where it would be if it had a bottom border.
- The page's top is at 0, and is a barrier. Negative margins can put a block above it.
- Where a block's own borders, padding and `min-height` hold its bottom edge down, that edge is
  lower than the merged gap alone would put it, and what follows starts from there. Empty blocks at
  the end of it don't move down with that edge.
- The message for an unknown word lists every word that a block may have, in the order that they're
  printed, so `border-box` comes last.
- Pages that prune to the same example share one entry in the report. The commonest examples come
  first, and ties go to the one that was seen first.
- Below a page, each group with two or more margins that aren't zero gets a note of its merged gap.
- Pruning may move a margin to an earlier edge, or put a bare block in place of a block's bottom
  border, bottom padding or `flow-root`, so an example needn't be a part of its page.
- A page of more than 12 blocks is first cut down to three margins of the first group whose wrong gap
  shows. A shorter page isn't, so that the examples in `compare`'s usual reports stay the same.
- With `--extended`, about one block in four has a height, a minimum or `flow-root`, and each
  mixture of them is as likely as any other. No generated block has `border-box`.
