# Margins That Merge

On a web page, vertical margins that touch merge into one gap, even through empty blocks and between
parents and children. An older engine, in Rust, merges them two at a time, which goes wrong when
signs are mixed: 20, -15 and 12 should make 5, but it makes 12.

This command has a replacement, which gathers each whole group of touching margins. It runs both
versions on generated pages, and prunes every disagreement to a tiny page.

## Running it

Build it with `stet build`, which needs `cargo`. That writes tmp/main, with its Rust half beside it.

    $ tmp/main compare --pages 6
    # Compared 6 pages. The two versions disagree on 3, pruned to 2 examples.

    # Example 1, from 2 pages, first seen on page 4.
    block margin-top=1 margin-bottom=-1  # both 1..1
    block margin-top=1                   # old 1..1, new 0..0
    # Margins 1, -1, 1 merge into 0.

    # Example 2, from 1 page, first seen on page 5.
    block margin-top=-1 margin-bottom=1  # both -1..-1
    block margin-top=-1                  # old -1..-1, new 0..0
    # Margins -1, 1, -1 merge into 0.

Each example is a page that you can save as a test case. `1..1` is a block's top and bottom, in
pixels down the page.

| Command | What it does |
|-|-|
| `compare [--pages 1000] [--seed 1] [--blocks 12]` | Tries generated pages of up to that many blocks, and prunes each mismatch. |
| `generate NUMBER [--seed 1] [--blocks 12]` | Prints one of those pages, before pruning. |
| `layout FILE` | Shows where both versions put a page's blocks. |
| `prune FILE` | Prunes a page of your own. |

FILE can be `-`, as in `tmp/main generate 4 | tmp/main layout -`. The exit code is 0 whether or not
the versions disagree, 1 if `prune` has nothing to prune, 2 for bad input and 3 if output was lost.

## Pages

    block padding-top=4  # A comment.
      block text=30 margin-bottom=20
      block margin-top=-15
      block margin-top=12 text=10

A block is a line, indented by two spaces more than its parent. It can have `margin-top`,
`border-top`, `padding-top`, the same three for `bottom`, and `text`, which is the height of any
text that comes before its children. Lengths are whole pixels that fit in 32 bits, and are zero if
they're left out. Only margins can be negative.

## What's proved

- A merged gap is the group's largest positive margin plus its most negative one, with zero for
  either if it's absent. Reordering or repeating margins doesn't change it (src/gaps.stet).
- Given a page's top and bottom edges in order, no group of margins reaches through padding, a
  border or text, and nothing else splits one (src/edges.stet).
- Given where a gap starts, the blocks that come below it begin exactly the merged gap lower. The one
  exception is when a block that ends in the gap has to be held open (src/layout.stet).

## What's checked as it runs

Every pruned example still makes the two versions disagree. Both are run on each page that pruning
proposes, and it's proved that such a page counts as a mismatch exactly when their answers differ
(src/comparison.stet).

## What's only tested

- Putting the edges in order, finding where each gap starts, placing empty blocks and bottom edges,
  and holding a block open so that it's no shorter than its borders and padding. The whole layout is
  compared with a slow model of CSS 2.1's rules, but hasn't been compared with a browser.
- The Rust code. It agrees with the new layout when no margins have opposite signs.
- That pruning ends, with a page that needs each of its blocks and lengths, and that `compare`
  reports every mismatch.
- Generating, reading and printing pages.
