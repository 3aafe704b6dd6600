# Notes

## Open questions
None.

## Rules that must always hold
1. A merged gap is the group's largest positive margin plus its most negative one, with zero
   standing in for either if it's absent.
2. Margins never merge through a barrier, and those with no barrier between them always merge, even
   through empty blocks and between parents and children. These are the only barriers, and
   `border-box` changes none of them, even if it leaves a height no room for content.
   - Padding, a border and text are barriers.
   - No margin inside a `flow-root` block merges with that block's own, or with any outside it.
   - A block with `flow-root`, or with either height above zero, is never empty, so its top and
     bottom margins never merge. Margins inside it that merge with its top one stop there.
   - A block with `height` keeps its last child's bottom margin apart from its own, unless it's
     empty. `height=0` doesn't stop a block from being empty.
3. No block is shorter than its own borders and padding, whatever its heights or the negative
   margins inside it. Within that, a block with `height` measures exactly that, or its
   `min-height` if that's larger, and no block measures less than its `min-height`, whatever is
   inside it. What's measured is its content, or with `border-box` the whole block, edge to edge.
4. The old engine's only fault is merging mixed signs in pairs. So it goes wrong only where three or
   more margins of mixed signs touch.
5. Every generated page on which the versions disagree is pruned and reported, and no other is.
6. Every pruned example, saved and read back, still makes the two versions disagree, and is tiny,
   however narrowly its page disagreed and however long its group of margins was. It has at most
   three blocks, and its lengths, heights included, come to three pixels. It keeps `height`,
   `min-height`, `flow-root` or `border-box` only if the versions would agree without that word.
7. Agreement is never reported falsely. A block is marked "both" only if its top and bottom are the
   same in the two versions, and otherwise it shows each version's own. `layout` says that the
   versions agree only if every block in the file was laid out, and is marked "both". It adds its
   line about the last gap exactly when they agree, but wouldn't with a bare `block` at the end. A
   page with no blocks is refused, with exit code 2 and nothing on standard output.
8. A page gives the same answer whichever line ends it uses. LF, CR LF and CR alone each count as
   one, in an error's line number too.
9. If any output was lost, even help, the exit code is 3.

## Other rules
- An empty block sits where CSS 2.1 puts it: at its parent's top if their top margins merge, and
  otherwise where it would be if it had a bottom border.
- The page's top is at 0, and no margin merges past it. Negative margins can put a block above it.
- Where a block's own borders, padding and `min-height` hold its bottom edge down, that edge is
  lower than the merged gap alone would put it, and what follows starts from there. Empty blocks at
  the end of it don't move down with that edge.
- The message for an unknown word lists every word that a block may have, in the order that they're
  printed.
- Pruning may move a margin to an earlier edge, or put a bare block in place of a block's bottom
  border, bottom padding or `flow-root`, so an example needn't be a part of its page.
- A page of more than 12 blocks, which is the default for `--blocks`, is first cut down to three
  margins of the first group whose wrong gap shows. Any other is pruned by small steps alone.
- With `--extended`, about one block in four has a height, a minimum or `flow-root`, and each
  mixture of them is as likely as any other.
