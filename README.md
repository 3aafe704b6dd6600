# Margins That Merge

On a web page, vertical margins that touch merge into one gap, even through empty blocks and between
parents and children. An older engine, in Rust, merges them two at a time, which goes wrong when
signs are mixed: 20, -15 and 12 should make 5, but it makes 12.

This command has a replacement, which gathers each whole group of touching margins. It runs both
versions on generated pages, and prunes every disagreement to a tiny page.

## Running it

Build it with `stet build`, which needs `cargo`. That writes tmp/main, with its Rust half beside it.

    $ tmp/main compare --pages 6
    # Compared 6 pages. The two versions disagree on 3, pruned to 2 examples.

    # Example 1, from 2 pages, first seen on page 4.
    block margin-top=1 margin-bottom=-1  # both 1..1
    block margin-top=1                   # old 1..1, new 0..0
    # Margins 1, -1, 1 merge into 0.

    # Example 2, from 1 page, first seen on page 5.
    block margin-top=-1 margin-bottom=1  # both -1..-1
    block margin-top=-1                  # old -1..-1, new 0..0
    # Margins -1, 1, -1 merge into 0.

Each example is a page that you can save as a test case. `1..1` is a block's top and bottom, in
pixels down the page.

| Command | What it does |
|-|-|
| `compare [--pages 1000] [--seed 1] [--blocks 12] [--extended]` | Tries generated pages of up to that many blocks, and prunes each mismatch. |
| `generate NUMBER [--seed 1] [--blocks 12] [--extended]` | Prints one of those pages, before pruning. |
| `layout FILE` | Shows where both versions put a page's blocks. |
| `prune FILE` | Prunes a page of your own. |

`--blocks` may be from 1 to 1,000,000. A page that's read from a file has no limit, and the time that
it takes to prune is in proportion to its length. With `--extended`, some of the generated blocks
have `height`, `min-height` or `flow-root`. None has `border-box`. The same seed, number and options
give the same page in both commands.

FILE can be `-`, as in `tmp/main generate 4 | tmp/main layout -`. The exit code is 0 whether or not
the versions disagree, 1 if `prune` has nothing to prune, 2 for bad input and 3 if any output
was lost. That includes a reader such as `head` stopping early, which gets no message. If the Rust
half dies, the command prints no results, and exits with 101.

## Pages

    block padding-top=4  # A comment.
      block text=30 margin-bottom=20
      block margin-top=-15
      block margin-top=12 text=10

A block is a line, indented by two spaces more than its parent. It can have `margin-top`,
`border-top`, `padding-top`, the same three for `bottom`, and `text`, which is the height of any
text that comes before its children. Lengths are whole pixels that fit in 32 bits, and are zero if
they're left out. Only margins can be negative.

A line ends at LF, at CR LF or at CR alone, in any mixture. A page with no blocks is bad input,
even if it has comments or blank lines.

The versions disagree if any block's top or bottom differs. The space below the last block isn't
compared. To bring that gap into the comparison, add a bare `block`, with no indent, as the page's
last line. If the versions agree on a page but wouldn't with that block, `layout` says where its top
would be in each:

    block text=10 margin-bottom=20         # both 0..10
    block margin-top=-15 margin-bottom=12  # both 15..15
    # Margins 20, -15, 12 merge into 5.
    # The gap below the last block isn't compared. A bare block there would be at old 22, new 15.
    # The two versions agree.

`prune` has nothing to prune on such a page, and `compare` doesn't count it.

### Heights and flow roots

    block height=60
    block min-height=400
      block margin-top=16 flow-root
        block margin-top=12 text=30

A block can also have any mixture of these. Both heights measure its content, which is all that lies
between its top and bottom padding, including its text, unless it has `border-box` (see below).

- **`height=N`.** The content is exactly that tall. Text and children may overflow it, and what
  follows starts from the block's bottom edge. Its top margin merges with its first child's as
  usual, but its bottom margin doesn't merge with its last child's. `height=0` differs from having
  no height.
- **`min-height=N`.** The content is at least that tall, even if `height` is less. A minimum doesn't
  stop the last child's bottom margin merging with the block's, and that gap starts from the block's
  bottom edge, wherever the minimum puts it. This follows CSS 2.1's list of adjoining margins, and
  browsers may differ here.
- **`flow-root`,** which takes no value. No margin inside the block merges with its own, as if it
  had padding of no thickness.

A block with `flow-root`, or with either height above zero, is never empty, so its top and bottom
margins never merge. If its children are all empty and their margins merge with its top one, they
don't merge with its bottom one. A block that would be empty without `height=0` is still empty with
it, and every margin merges through it.

### Heights from edge to edge

    block padding-top=12 padding-bottom=12 border-bottom=1 height=64 border-box

With `border-box`, which takes no value, `height` and `min-height` measure the whole block. That
takes in its borders and padding, but not its margins. So this block is 64 pixels tall, where
without the word it's 89. The larger height still wins, and text and children may still overflow.

As in CSS, a block is never shorter than its own borders and padding, so with `height=10` this one
would be 25 pixels tall. The word doesn't apply to a block's children, never changes which margins
merge, and moves nothing on a block with neither height.

## What's proved

These hold for every run that finishes, and doesn't panic or run out of memory.

**The new layout,** from a page that has been read to the positions of its blocks:
- A merged gap is the group's largest positive margin plus its most negative one, with zero for
  either if it's absent. Reordering or repeating margins doesn't change it (src/gaps.stet).
- Each block's two edges are listed in the order that they're met going down the page. No group of
  margins reaches through padding, a border or text. Nothing else splits one, except for heights and
  flow roots, just as described above (src/edges.stet and src/grouping.stet).
- No margin inside a `flow-root` block merges with that block's own, or with any outside it. A
  block's own two margins never merge if it has `flow-root`, or either height above zero
  (src/grouping_lemmas.stet).
- Adding `border-box` to any blocks, or taking it away, never changes which margins merge
  (src/grouping_lemmas.stet).
- Every block's top and bottom are exactly where the rules in src/placement.stet put them. Those say
  where each gap starts and ends, where empty blocks sit, and when a block is held open. That they
  are CSS's rules is only tested (src/layout.stet).
- No block is shorter than its own borders and padding.
- Without `border-box`, a block with `height` has exactly that much content, or its `min-height` if
  that's larger, and no block has less than its `min-height`, whatever is inside it.
- With `border-box`, a block is at least as tall as its `min-height`. If it has a `height`, it's
  exactly as tall as the largest of that, its `min-height`, and its borders and padding together,
  whatever is inside it.
- If a block and its first child each begin with a border, padding or text, the child begins exactly
  its own top margin below that part of its parent.

**The commands** (src/main.stet, unless another file is named):
- The command that runs is the one that was asked for. For `compare`, it's also proved that it uses
  the options that it was given.
- `compare` tries each page once, and prunes it exactly when the two versions disagree on it. It
  counts each such page once, under the example that it prunes to, and keeps the number of each
  example's first page. The commonest examples come first, and a tie goes to the one that was seen
  first. The report is made from that whole list (src/survey.stet).
- A generated page has at least one block, and no more than its limit. Unless it's extended, it has
  no heights, minimums or flow roots. It never has `border-box` (src/generate.stet).
- In `layout` and `prune`, each line that has anything before its comment becomes a block, or else
  the whole page is refused (src/page_file.stet). A page with no blocks is always refused.
- `layout` shows the page that it read, and says that the versions agree exactly when every block
  has the same top and the same bottom in both (src/report.stet).
- `layout` prints its line about the gap below the last block exactly when the versions agree on the
  page, and would disagree with a bare `block` at its end. The line has that block's top in each
  version, and comes just above the verdict (src/main.stet and src/report.stet).
- If `prune` shows an example, it's the result of pruning the page that it read.
- When `layout` or `prune` shows a page, each block gets a line, in order. The line is marked "both"
  exactly when the block's top and bottom are the same in the two versions, and otherwise gives each
  version's own (src/report.stet).
- Below the page, each group with two or more margins that aren't zero gets a "Margins … merge into
  …" note, which lists those margins and gives their merged gap (src/report.stet).
- A command that has its output either writes all of it and exits with 0, or fails to and exits
  with 3. Nothing exits with 0 without a successful write, not even help.

The rest of reading the input and printing the answer is only tested, as listed below.

## What's checked as it runs

- Every pruned example still makes the two versions disagree. Both are run on each page that pruning
  proposes, and it's proved that such a page counts as a mismatch exactly when their answers differ
  (src/comparison.stet).
- The Rust code returns one position for each block.

## What's only tested

- That the layout's rules are those of CSS 2.1 and `box-sizing`. The whole layout is compared with
  a slow model of them, but hasn't been compared with a browser.
- The Rust code. It merges margins two at a time, and agrees with the new layout unless three or more
  margins of mixed signs touch. That includes how it treats heights, flow roots and `border-box`.
- That pruning ends, with a page of at most three blocks that needs each of its blocks and words,
  and whose lengths come to three pixels. That it still disagrees once it's saved and read back.
- That pruning takes time in proportion to the page's length, even if it only just disagrees.
- That `prune` says that there's nothing to prune only when the versions agree.
- Reading a page: opening the file that was named, splitting it into lines at any kind of line end,
  reading each block's indent and words, and accepting every valid page.
- Printing each block's indent and words, and what `compare`'s report says.
- That `generate` uses its number and options, and so prints the page that `compare` tried. How
  varied the generated pages are.
- Reading the command line, including the limit on `--blocks`. The help's text, and exit codes 1
  and 2.
