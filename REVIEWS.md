# Reviews

## 2027-01-09, second review, at 82eb328

No new bug was found. The code hasn't changed since the review below, so its slow pruning is still
there (4 s at `n` = 8,000), and its two questions for the owner are still open.

### What was tried, and was right

- **Pages on which pruning could stop before they're tiny.** A scratch copy of the layouts and of
  pruning's steps went through 18 billion pages, with every nesting of two to seven blocks, and found
  none. Margins ran from -12 to 12 on two blocks, down to -1 to 1 on seven. Up to four blocks, each
  was one of ten kinds, with text, padding, heights, `flow-root` or `border-box`, and larger pages had
  fewer kinds. The copy matched the program on 3,000 layouts, and on which of 1,596 mismatches can't
  be pruned further.
- **Pruning's speed** on 13 other shapes of page, of 3,000 to 100,000 blocks: rows of cards, long runs
  of spacers, errors that cancel or that heights hide, deep flow roots, and two narrow disagreements
  on one page. Each became three pixels in 0.2 s or less.
- **"Stays exactly as it is".** `compare` prints the same bytes as builds from before each of the last
  three tickets, with three sets of options. So does `--extended`, against the build before
  `border-box`.
- **Size.** A file of 4.4 GB, nested 66,000 deep, took 17 s in `layout` and 10 s in `prune`.
  `compare --extended` on 3,000,000 pages used 13 MB, and its 14 examples were tiny and still
  disagreed when read back.
- **How it's run.** Non-blocking pipes with a slow writer or reader, a socket, a terminal, input that
  was already partly read, an empty environment, a deleted working folder, being suspended and
  resumed, and 16 runs at once. File names such as `-x`, `help`, `./-`, and ones with a newline or
  bad UTF-8. Seeds and page numbers at the ends of 64 bits.

One oddity isn't counted as a bug. Under a very small limit on file size (`ulimit -f 10`), the call to
the Rust half fails with "too many open files", which names the wrong limit. The exit code is 101, as
README.md says for a Rust half that dies.

## 2027-01-09, at 41e329f

One bug was found, which is slow pruning on a contrived page. No wrong answer was found.

### Bug: `prune` takes minutes on a long group of margins that only just disagrees

**Input.** This page has 32,004 blocks, and is 704 KB:

    awk -v n=32000 'BEGIN {
      print "block text=10 margin-bottom=" n - 1
      print "block"
      print "  block margin-top=" n
      for (i = 0; i <= n; i++) print "  block margin-top=-1"
    }' > page
    tmp/main prune page

**The right answer** is a tiny example within seconds. A page from a file has no limit, and NOTES.md's
rule 4 covers a page "however narrowly" it disagrees. `layout` takes 0.04 s on this one, and `prune`
took 8 s on another page that had 10,000,000 blocks.

**What it did.** It gave a right example, after 129 s. Doubling `n` takes over four times as long:

| `n` | 4,000 | 8,000 | 16,000 | 32,000 | 100,000 |
|-|-|-|-|-|-|
| `prune` | 1.2 s | 6 s | 28 s | 129 s | stopped after 9 minutes, with no output |

The last three ran side by side, on four cores. The page was built to be hard, like the narrow ones
of 100,000 blocks in test/large.sh. No random or generated page that I tried was slow.

### For the owner to decide

Both are deliberate, and README.md gives them.

1. **A wrong gap below the last block still "agrees".** For this page, `layout` prints "Margins 20,
   -15, 12 merge into 5." and then "The two versions agree.", though the old engine makes that gap 12.

       block text=10 margin-bottom=20
       block margin-top=-15 margin-bottom=12

   You've settled that this gap isn't compared, but the output gives no hint of it, and README.md's
   bare `block` can't be added to the pages that `compare` makes. Of its default 1,000 pages, 397
   disagree, and 469 do with that block added. Should the output say so?

2. **`min-height` may not match a browser.** Here the last block starts at 116 in both versions,
   since the child's margin comes out below its parent, though the child ends 80 pixels higher.

       block min-height=100
         block text=20 margin-bottom=16
       block text=1

   A ticket's case asks for this, and README.md warns that browsers may differ. I had no browser to
   try it in. If one does differ, "agree" won't show it.

### What was tried, and was right

- 59,000 random pages against a separate model, with every word, `height=0`, heights below the
  padding, ties and 32-bit extremes. The new positions all matched. Each of the 20,000 mismatches
  had three or more margins of mixed signs in a group, and pruned to three pixels in at most three
  blocks, which still disagreed when read back.
- 12,500 more mismatches, from three margins at random edges of four to six blocks, among heights,
  barriers and flow roots. All pruned as small.
- `compare`'s counts against `generate | prune` on each page, both plain and extended.
- Odd text: a byte-order mark, tabs, Unicode spaces, mixed line ends, NUL, escapes, bad UTF-8,
  repeated words and odd numbers. Options at and past their limits.
- Links to the page and to the program, pipes, a folder, a page cut short, the program's own output
  as input, closed input and output, a full disk, and the Rust half missing or killed during a run.
- A page of 10,000,000 blocks, which `layout` did in 12 s and 3.8 GB.
