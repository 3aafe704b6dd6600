import ./generate
import ./old_engine { OldEngine }
import ./page { Block, Side }
import ./samples { Sketch, block, disagree, nested, page_of }

expect shorter(0) == []
expect shorter(1) == [0]
expect shorter(-3) == [0, -1, -2]
expect shorter(80) == [0, 1, 40, 70]

fn pruned(blocks: List<Block>) -> List<Block> {
  prune(Mismatch.find(Page { blocks }) else panic("the versions should disagree")).page().blocks
}

test "all that's left is three margins of one pixel" {
  blocks = [
    Block { top: Side { margin: 7, border: 1, padding: 4 } },
    block(top: 3, text: 30, depth: 1),
    block(top: 20, bottom: -15, depth: 1),
    block(top: 12, text: 10, depth: 1),
    block(top: 8, text: 16),
  ]
  expect pruned(blocks) == [block(top: 1, bottom: -1), block(top: 1)]
}

test "margins are moved up, so that a block which only carried one can go" {
  expect pruned([block(bottom: 1), block(top: -1), block(top: 1)])
    == [block(top: 1, bottom: -1), block(top: 1)]
}

test "the longest margins are pruned too" {
  blocks = [block(top: -2_147_483_648, bottom: 2_147_483_647), block(top: -2_147_483_647)]
  expect pruned(blocks) == [block(top: -1, bottom: 1), block(top: -1)]
}

// The last three margins merge into just enough to cancel the text, so the outer block is almost
// held open by both versions. With any less text it would be, and they'd agree.
test "a page is pruned even if it only just disagrees" {
  lines = each(1, 50)
  var blocks: List<Block> = [each_barrier()]
  blocks.grow_by(lines, block(text: 1, depth: 1))
  blocks.push(block(bottom: 1, depth: 1))
  blocks.push(block(bottom: i32(-1001 - lines), depth: 2))
  blocks.push(block(bottom: 1000, text: 1, depth: 3))
  expect pruned(blocks) == [block(top: 1), block(top: -1, bottom: 1, depth: 1)]
}

// At first the wrong gap shows at the top of the last inner block. Once that has been removed, only
// the outer block's bottom shows it.
test "a block's contents are tried alone even if its bottom only shows the gap after a removal" {
  blocks = [
    Block { bottom: Side { padding: 2 } },
    Block { depth: 1, top: Side { padding: 3 } },
    block(top: 30, bottom: 15, depth: 2),
    block(top: -16, depth: 3),
    block(depth: 2),
    block(),
    block(),
  ]
  expect pruned(blocks) == [block(top: 1), block(top: -1, bottom: 1, depth: 1)]
}

fn expect_well_pruned(page: Page) {
  found = Mismatch.find(page)
  expect (found is not none) == disagree(page.blocks)

  small = prune(found else return).page()
  expect small.blocks.size <= page.blocks.size
  expect_tiny(small)
}

fn total_pixels(page: Page) -> Int {
  page.blocks.sum(kept => Length.all.sum(length => kept.get(length).abs()))
}

fn expect_tiny(small: Page) {
  expect disagree(small.blocks)

  // It takes three margins to go wrong, and a pixel each is enough.
  expect small.blocks.size <= 3
  expect total_pixels(small) == 3

  for at, kept in small.blocks {
    expect not disagree(small.without(at, at + 1).blocks)
    for plainer in [
      Block { ..kept, height: none },
      Block { ..kept, is_flow_root: false },
      Block { ..kept, is_border_box: false },
    ] {
      expect plainer == kept or not disagree(with_block(small, at, plainer).blocks)
    }

    for length in Length.all.filter(length => kept.get(length) != 0) {
      var blocks = copy small.blocks
      blocks[at] = kept.with_length(length, 0) else panic("any length can be zero")
      expect not disagree(blocks)
    }
  }
}

test "a pruned page is tiny, still disagrees, and needs each of its blocks and words" (
  sketches: [Sketch],
  loose: [Block],
) {
  expect_well_pruned(page_of(sketches))
  expect_well_pruned(nested(loose))
}

// A block with each kind of barrier that can hold its bottom edge open.
fn each_barrier() -> Block {
  each(
    Block { bottom: Side { padding: 1 } },
    Block { bottom: Side { border: 1 } },
    Block { bottom: Side { border: 2, padding: 3 } },
    Block { is_flow_root: true },
  )
}

// Two long margins that nearly cancel make the narrowest disagreements, since neither can be
// shortened alone. This puts them at any two edges, in a block whose height they can use up.
test "a page with long margins that nearly cancel is pruned just as well" (sketches: [Sketch; 2]) {
  set_time_limit(120s)

  var blocks: List<Block> = [each_barrier()]
  for inner in page_of(sketches).blocks { blocks.push(Block { ..inner, depth: inner.depth + 1 }) }

  page = Page { blocks }
  inner_edges = edges.of(page).filter(edge => edge.owner > 0)
  for pushing in inner_edges {
    pushed = with_length(page, pushing.owner, margin_at(pushing), 1000)
    for pulling in inner_edges.filter(edge => edge != pushing) {
      for excess in -2..=8 {
        expect_well_pruned(with_length(pushed, pulling.owner, margin_at(pulling), -1000 - excess))
      }
    }
  }
}

// The old content is 22 pixels, and the new is 15.
test "a minimum that hides all but a pixel of a disagreement is pruned away" {
  contents = [block(bottom: 20, text: 10, depth: 1), block(top: -15, bottom: 12, depth: 1)]
  outer = each_barrier()
  expect not disagree([Block { ..outer, min_height: 22 }] + contents)
  expect pruned([Block { ..outer, min_height: 21 }] + contents)
    == [block(top: 1, bottom: -1), block(top: 1)]
}

// Without the word, or with any less padding on top, the minimum would hold both versions open.
test "a disagreement that only shows because of border-box is pruned too" {
  contents = [block(bottom: 20, text: 10, depth: 1), block(top: -15, bottom: 12, depth: 1)]
  barrier = each_barrier()
  min_height = u32(1000 + 21 + barrier.bottom.thickness())
  outer = Block { ..barrier, top: Side { padding: 1000 }, min_height, is_border_box: true }
  expect not disagree([Block { ..outer, is_border_box: false }] + contents)
  expect not disagree([Block { ..outer, top: Side { padding: 999 } }] + contents)
  expect pruned([outer] + contents) == [block(top: 1, bottom: -1), block(top: 1)]
}

// Without negative margins, these blocks bring no disagreement of their own.
fn without_negative_margins(page: Page) -> List<Block> {
  page.blocks.map(drawn => Block {
    ..drawn,
    top: Side { ..drawn.top, margin: max(drawn.top.margin, 0) },
    bottom: Side { ..drawn.bottom, margin: max(drawn.bottom.margin, 0) },
  })
}

// The length that makes a block as tall as it is.
table Filler | length: Length {
  text       | :text
  height     | :height
  min_height | :min_height
}

// The model is slow, so test/large.sh has the long pages of this kind.
type LineHeights = List<u16> where it.size <= 20

// Any block of a drawn page gets a barrier, and new contents whose last three margins just bring
// their height down to its minimum. So the versions differ by one pixel, which a shorter length
// anywhere inside hides.
test "a page that only just disagrees is pruned, wherever that is and whatever is around it" (
  above: [Sketch],
  holder: Sketch,
  lines: LineHeights,
  filler: Filler,
  least: u32,
  below: [Sketch],
) {
  set_time_limit(120s)

  around = without_negative_margins(page_of(above + [holder] + below))
  var blocks = copy around[..above.size + 1]
  edit outer = blocks[above.size]
  barrier = each_barrier()
  outer.bottom = Side { ..barrier.bottom, margin: outer.bottom.margin }
  outer.is_flow_root = barrier.is_flow_root
  outer.height = none  // It would hide the disagreement.
  (depth, height) = (outer.depth + 1, Int(outer.text) + lines.sum(line => Int(line)) + 1)
  minimum = least % height
  frame = outer.top.thickness() + outer.bottom.thickness()
  outer.min_height = u32(if outer.is_border_box { minimum + frame } else { minimum })

  for line in lines {
    blocks.push(
      block(depth: depth).with_length(filler.length, line) else panic("a u16 always fits")
    )
  }

  blocks.push(block(bottom: 1, depth: depth))
  blocks.push(block(bottom: i32(minimum - 100_000 - height), depth: depth + 1))
  blocks.push(block(bottom: 100_000, text: 1, depth: depth + 2))
  for later in around[above.size + 1..] {
    blocks.push(Block { ..later, depth: min(later.depth, depth - 1) })
  }

  expect disagree(blocks)
  expect_well_pruned(Page { blocks })
}

fn three_margins_of(blocks: List<Block>) -> List<Block> {
  var best = Mismatch.find(Page { blocks }) else panic("the versions should disagree")
  keep_three_margins(edit best)
  best.page().blocks
}

test "three margins are kept from a group whose earlier part has both signs" {
  blocks = [block(top: 20, bottom: 9), block(top: -15), block(), block(top: 3, bottom: 12), block()]
  expect three_margins_of(blocks) == [block(top: 1), block(top: -1), block(bottom: 1), block()]
}

test "three margins are kept from a group whose later part has both signs, with their parent" {
  blocks = [
    block(bottom: 12, text: 10),
    block(),
    block(top: 20, depth: 1),
    block(top: -15, text: 10, depth: 1),
  ]
  expect three_margins_of(blocks)
    == [block(bottom: 1), block(), block(top: 1, depth: 1), block(top: -1, depth: 1), block()]
}

test "the three margins come from the gap that showed, even if only a bottom edge shows it" {
  hidden = [
    Block { height: 9 },
    block(bottom: -20, text: 10, depth: 1),
    block(top: 15, bottom: -12, depth: 1),
  ]
  shown = [
    each_barrier(),
    block(bottom: 20, text: 10, depth: 1),
    block(top: -15, bottom: 12, depth: 1),
  ]
  expect three_margins_of(hidden[..] + shown)
    == [block(), block(bottom: 1, depth: 1), block(top: -1, bottom: 1, depth: 1), block()]
}

// If this step ever failed, a long page would be left to the slow ones.
test "any disagreement comes down to three margins in one step" (
  sketches: [Sketch],
  loose: [Block],
) {
  for page in [page_of(sketches), nested(loose)] {
    var best = Mismatch.find(page) else continue
    keep_three_margins(edit best)
    expect total_pixels(best.page()) == 3 and disagree(best.page().blocks)
  }
}

// Pruning's time goes into laying out pages, so this counts their blocks.
fn blocks_laid_out() -> Int { OldEngine.lay_out.calls.sum(call => call.args.blocks.size) }

// The work has to be in proportion to the page's length.
fn expect_quickly_pruned(mismatch: Mismatch) {
  before = blocks_laid_out()
  small = prune(mismatch).page()
  expect blocks_laid_out() - before <= 10 * mismatch.page().blocks.size + 200
  expect_tiny(small)
}

// An empty block with one margin, inside some bare ones.
data Spacer { wrappers: Int where 0 <= it <= 2, end: edges.End }
type Spacers = List<Spacer> where it.size > 0

// The old engine lets each spacer take a pixel off a long margin. It takes all of them to get past
// zero, and until then the margin above hides the error.
test "a long group that only just disagrees is pruned quickly, whatever its spacers are" (
  above: [Sketch],
  spacers: Spacers,
  is_swapped: Bool,
  below: [Sketch],
) {
  set_time_limit(120s)

  (count, pixel): (i32, i32) = (100, if is_swapped { -1 } else { 1 })
  var blocks = without_negative_margins(page_of(above))
  blocks.push(block(bottom: (count - 1) * pixel, text: 10))
  blocks.push(block())
  blocks.push(block(top: count * pixel, depth: 1))
  for at in 0..=count {
    spacer = spacers[at % spacers.size]
    for depth in 1..=spacer.wrappers { blocks.push(block(depth: depth)) }
    depth = spacer.wrappers + 1
    blocks.push(match spacer.end {
      :top => block(top: -pixel, depth: depth)
      :bottom => block(bottom: -pixel, depth: depth)
    })
  }

  blocks.push(block(text: 1))
  blocks.append(without_negative_margins(page_of(below)))
  expect_quickly_pruned(Mismatch.find(Page { blocks }) else panic("the versions should disagree"))
}

// A page can be long without being made to be hard, and its lengths can be huge.
test "any long page is pruned quickly" (sketches: [Sketch; 13], loose: [Block; 13], seed: Int) {
  set_time_limit(120s)

  generated = generate.numbered_page(seed, 1, 200, extended: seed % 2 == 0)
  for page in [page_of(sketches), nested(loose), generated] {
    if page.blocks.size > 12 and Mismatch.find(page) is some(found) { expect_quickly_pruned(found) }
  }
}
