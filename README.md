# Margins That Merge

On a web page, vertical margins that touch merge into one gap, even through empty blocks and between
parents and children. The gap is the largest positive margin plus the most negative one. An older
engine, in Rust, merges them two at a time, which goes wrong when signs are mixed: 20, -15 and 12
should make 5, but it makes 12.

This command has a replacement, which gathers each whole group of touching margins. It shows where
the two versions disagree, on your pages or on generated ones, and prunes each disagreement to a
tiny page that you can keep as a test case.

## Trying it on a page

Build it with `stet build`, which needs `cargo`. That writes tmp/main, with its Rust half beside it.
Then write a page, with a line for each block:

    $ cat > tmp/page <<END
    block padding-top=4
      block text=30 margin-bottom=20
      block margin-top=-15
      block margin-top=12 text=10
    END

`layout` shows where each version puts the blocks. `4..34` is a block's top and bottom, in pixels
down the page. Here the old engine puts the last block 7 pixels too low.

    $ tmp/main layout tmp/page
    block padding-top=4               # old 0..56, new 0..49
      block text=30 margin-bottom=20  # both 4..34
      block margin-top=-15            # both 39..39
      block margin-top=12 text=10     # old 46..56, new 39..49
    # Margins 20, -15, 12 merge into 5.
    # The two versions disagree.

`prune` cuts the page down to a tiny one on which they still disagree. What it prints is a page too,
so you can save it and lay it out again.

    $ tmp/main prune tmp/page
    block margin-top=1 margin-bottom=-1  # both 1..1
    block margin-top=1                   # old 1..1, new 0..0
    # Margins 1, -1, 1 merge into 0.

## Searching generated pages

`compare` generates pages, and prunes every one on which the versions disagree. Pages that prune to
the same example share an entry.

    $ tmp/main compare --pages 6
    # Compared 6 pages. The two versions disagree on 3, pruned to 2 examples.

    # Example 1, from 2 pages, first seen on page 4.
    block margin-top=1 margin-bottom=-1  # both 1..1
    block margin-top=1                   # old 1..1, new 0..0
    # Margins 1, -1, 1 merge into 0.

    # Example 2, from 1 page, first seen on page 5.
    block margin-top=-1 margin-bottom=1  # both -1..-1
    block margin-top=-1                  # old -1..-1, new 0..0
    # Margins -1, 1, -1 merge into 0.

## The commands

| Command | What it does |
|-|-|
| `compare [--pages 1000] [--seed 1] [--blocks 12] [--extended]` | Tries generated pages of up to that many blocks, and prunes each mismatch. |
| `generate NUMBER [--seed 1] [--blocks 12] [--extended]` | Prints one of those pages, before pruning. |
| `layout FILE` | Shows where both versions put a page's blocks. |
| `prune FILE` | Prunes a page of your own. |

`--blocks` may be from 1 to 1,000,000. A page that's read from a file has no limit, and the time
that it takes to prune is in proportion to its length. With `--extended`, some of the generated
blocks have `height`, `min-height` or `flow-root`. None has `border-box`. The same seed, number and
options give the same page in `compare` and `generate`.

FILE can be `-`, as in `tmp/main generate 4 | tmp/main layout -`. The exit code is 0 whether or not
the versions disagree, 1 if `prune` has nothing to prune, 2 for bad input and 3 if any output
was lost. That includes a reader such as `head` stopping early, which gets no message. If the Rust
half dies, the command prints no results, and exits with 101.

## Writing a page

A block is a line, indented by two spaces more than its parent. It can have `margin-top`,
`border-top`, `padding-top`, the same three for `bottom`, and `text`, which is the height of any
text that comes before its children. Lengths are whole pixels that fit in 32 bits, and are zero if
they're left out. Only margins can be negative. A `#` begins a comment.

A line ends at LF, at CR LF or at CR alone, in any mixture. A page with no blocks is bad input,
even if it has comments or blank lines.

### The gap below the last block

The versions disagree if any block's top or bottom differs. The space below the last block isn't
compared. To bring that gap into the comparison, add a bare `block`, with no indent, as the page's
last line. If the versions agree on a page but wouldn't with that block, `layout` says where its top
would be in each:

    block text=10 margin-bottom=20         # both 0..10
    block margin-top=-15 margin-bottom=12  # both 15..15
    # Margins 20, -15, 12 merge into 5.
    # The gap below the last block isn't compared. A bare block there would be at old 22, new 15.
    # The two versions agree.

`prune` has nothing to prune on such a page, and `compare` doesn't count it.

### Heights and flow roots

    block height=60
    block min-height=400
      block margin-top=16 flow-root
        block margin-top=12 text=30

A block can also have any mixture of these. Both heights measure its content, which is all that lies
between its top and bottom padding, including its text, unless it has `border-box` (see below).

- **`height=N`.** The content is exactly that tall. Text and children may overflow it, and what
  follows starts from the block's bottom edge. Its top margin merges with its first child's as
  usual, but its bottom margin doesn't merge with its last child's. `height=0` differs from having
  no height.
- **`min-height=N`.** The content is at least that tall, even if `height` is less. A minimum doesn't
  stop the last child's bottom margin merging with the block's, and that gap starts from the block's
  bottom edge, wherever the minimum puts it. This follows CSS 2.1's list of adjoining margins, and
  browsers may differ here.
- **`flow-root`,** which takes no value. No margin inside the block merges with its own, as if it
  had padding of no thickness.

A block with `flow-root`, or with either height above zero, is never empty, so its top and bottom
margins never merge. If its children are all empty and their margins merge with its top one, they
don't merge with its bottom one. A block that would be empty without `height=0` is still empty with
it, and every margin merges through it.

### Heights from edge to edge

    block padding-top=12 padding-bottom=12 border-bottom=1 height=64 border-box

With `border-box`, which takes no value, `height` and `min-height` measure the whole block. That
takes in its borders and padding, but not its margins. So this block is 64 pixels tall, where
without the word it's 89. The larger height still wins, and text and children may still overflow.

As in CSS, a block is never shorter than its own borders and padding, so with `height=10` this one
would be 25 pixels tall. The word doesn't apply to a block's children, never changes which margins
merge, and moves nothing on a block with neither height.

## What's proved

The proofs hold for every run that finishes, and doesn't panic or run out of memory.

**The new layout merges the right margins into the right gap.** A gap is its group's largest
positive margin plus its most negative one, with zero for either if it's absent, so reordering or
repeating margins doesn't change it (src/gaps.stet). Margins are met in order down the page
(src/edges.stet). No group reaches through padding, a border or text, and nothing else splits one
except heights and flow roots, just as described above. `border-box` never changes which margins
merge (src/grouping.stet and its lemmas).

**It puts every block exactly where the rules in src/placement.stet say.** Those rules give where
each gap starts and ends, where empty blocks sit, and when a block is held open. No block is shorter
than its own borders and padding, and `height`, `min-height` and `border-box` give a block the size
that's described above, whatever is inside it. If a block and its first child each begin with a
border, padding or text, the child begins exactly its own top margin below that part of its parent
(src/layout.stet).

**`layout` and `prune` report truly on the page that they read.** Each line that has anything before
its comment becomes a block, or else the whole page is refused, as is a page with no blocks. The
example that `prune` shows is the result of pruning that page. When either shows a page, each block
gets a line, in order, which is marked "both" exactly when the versions give it the same top and
bottom, and otherwise has each version's own. Each group with two or more margins that aren't zero
gets a note of those margins and their merged gap. `layout` says that the versions agree exactly
when they do on every block. Just above that verdict, it gives a bare block's top in each version
exactly when they agree on the page, but wouldn't with that block at its end (src/main.stet,
src/page_file.stet, src/report.stet and src/last_gap.stet).

**`compare` misses no mismatch.** It tries each page once, and prunes it exactly when the versions
disagree on it. It counts each such page once, under the example that it prunes to, and keeps the
number of each example's first page. The commonest examples come first, a tie goes to the one that
was seen first, and the report is made from that whole list (src/survey.stet). A generated page has
at least one block, and no more than its limit. It never has `border-box`, and has no heights,
minimums or flow roots unless it's extended (src/generate.stet).

**The command that runs is the one that was asked for,** and `compare` and `generate` use the
options that they were given. A command that has its output either writes all of it and exits with
0, or exits with 3. Nothing exits with 0 without a successful write, not even help (src/main.stet).

## What's checked as it runs

Every pruned example still makes the two versions disagree, because both are run on each page that
pruning proposes. It's proved that such a page counts as a mismatch exactly when their answers
differ (src/comparison.stet). Each call also checks that the Rust code returned one position for
each block.

## What's only tested

**That the rules are CSS's is only tested.** The whole layout is compared with a slow model of CSS
2.1 and `box-sizing`, but it hasn't been compared with a browser.

**Nothing is proved of the Rust code.** Tests show that it merges margins two at a time, and agrees
with the new layout unless three or more margins of mixed signs touch, even among heights, flow
roots and `border-box`.

**How well pruning works is only tested.** The tests check that it ends, in time that's in
proportion to the page's length, even if the page only just disagrees. They check that an example
has at most three blocks, needs each of its blocks and words, has lengths that come to three pixels,
and still disagrees once it's saved and read back. They also check that `prune` has nothing to prune
only when the versions agree.

**The rest of the input and output is only tested.** Tests cover how the command line is read, with
its limit on `--blocks`, and how a file is opened, split into lines and read as indents and words,
so that every valid page is accepted. They also cover how a block's indent and words are printed,
the wording of the help and of `compare`'s report, exit codes 1 and 2, and how varied the generated
pages are.
