import ./css_model
import ./old_engine { OldEngine }
import ./page { Block, Side }
import ./samples { Sketch, block, block_from_bits, nested, page_of, spans }

fn new_spans(blocks: List<Block>) -> List<(Int, Int)> { spans(lay_out(Page { blocks })) }

expect new_spans([]) == []

test "margins of mixed signs merge through an empty block" {
  expect new_spans([block(top: 20, bottom: -15), block(top: 12, text: 10)]) == [(20, 20), (5, 15)]
}

test "margins of mixed signs merge between parents and children" {
  blocks = [
    block(bottom: -4),
    block(bottom: 30, text: 10, depth: 1),
    block(top: 25),
    block(top: -9, text: 10, depth: 1),
  ]
  expect new_spans(blocks) == [(0, 10), (0, 10), (31, 41), (31, 41)]
}

test "borders and padding keep a child's margins inside" {
  parent = Block { top: Side { margin: 5, border: 1 }, bottom: Side { margin: 3, padding: 2 } }
  blocks = [parent, block(top: 8, bottom: 4, text: 10, depth: 1), block(text: 1)]
  expect new_spans(blocks) == [(5, 30), (14, 24), (33, 34)]
}

test "an empty first child sits at its parent's top" {
  blocks = [block(top: 1), block(top: 2, depth: 1), block(top: 9, text: 10, depth: 1)]
  expect new_spans(blocks) == [(9, 19), (9, 9), (9, 19)]
}

test "an empty last child hangs below its parent" {
  blocks = [block(text: 10), block(top: 4, bottom: 7, depth: 1), block(text: 1)]
  expect new_spans(blocks) == [(0, 10), (14, 14), (17, 18)]
}

test "a child that's pulled above its parent doesn't turn it inside out" {
  parent = Block { top: Side { border: 2 }, bottom: Side { margin: 5 } }
  blocks = [parent, block(top: -50, text: 10, depth: 1), block(text: 1)]
  expect new_spans(blocks) == [(0, 2), (-48, -38), (7, 8)]
}

fn expect_room_for_frames(page: Page) {
  for at, position in lay_out(page) {
    Block { top, bottom, .. } = page.blocks[at]
    expect position.bottom - position.top
      >= Int(top.border) + top.padding + bottom.border + bottom.padding
  }
}

test "no block is shorter than its borders and padding" (sketches: [Sketch], loose: [Block]) {
  expect_room_for_frames(page_of(sketches))
  expect_room_for_frames(nested(loose))
}

fn by_both_versions(page: Page) -> List<List<Position>> {
  [lay_out(page), OldEngine.lay_out(page.blocks)]
}

test "in both versions, what's measured is as tall as its height, and at least its minimum" (
  sketches: [Sketch],
  loose: [Block],
) {
  for page in [page_of(sketches), nested(loose)] {
    for positions in by_both_versions(page) {
      for at, one in page.blocks {
        whole = positions[at].bottom - positions[at].top
        frame = one.top.thickness() + one.bottom.thickness()
        (measured, floor) = if one.is_border_box { (whole, frame) } else { (whole - frame, 0) }
        least = max(floor, one.min_height)
        expect measured >= least
        if one.height is some(height) { expect measured == max(least, height) }
      }
    }
  }
}

// The height is fixed, so only a margin that got out could move anything else.
test "in both versions, what's in a flow root of fixed height moves nothing outside it" (
  around: [Sketch],
  root: Sketch,
  inside: [Sketch],
  place: Size,
  height: u8,
) {
  at = place % (around.size + 1)
  var bare = copy page_of(around[..at] + [root] + around[at..]).blocks
  bare[at] = Block { ..bare[at], height: u32(height), is_flow_root: true }
  depth = bare[at].depth
  for edit later in bare[at + 1..] { later.depth = min(later.depth, depth) }

  children = page_of(inside).blocks.map(child => Block { ..child, depth: child.depth + depth + 1 })
  filled = Page { blocks: bare[..at + 1] + children + bare[at + 1..] }
  outside = by_both_versions(filled).map(all => all[..at + 1] + all[at + 1 + children.size..])
  expect outside == by_both_versions(Page { blocks: bare })
}

// Takes a border box's borders and padding off its heights, as people did by hand.
fn as_content_box(one: Block) -> Block {
  if not one.is_border_box { return one }

  frame = one.top.thickness() + one.bottom.thickness()
  Block {
    ..one,
    height: one.height.map(height => u32(max(height - frame, 0))),
    min_height: u32(max(one.min_height - frame, 0)),
    is_border_box: false,
  }
}

test "in both versions, border-box is the same as subtracting the borders and padding by hand" (
  sketches: [Sketch],
  loose: [Block],
) {
  for page in [page_of(sketches), nested(loose)] {
    by_hand = Page { blocks: page.blocks.map(one => as_content_box(one)) }
    expect by_both_versions(page) == by_both_versions(by_hand)
  }
}

test "both versions follow the model for a border box with heights near its borders and padding" {
  // The borders and padding come to 0, 2, 3 or 5.
  (above, below): (u32, u32) = (each(0, 2), each(0, 3))
  contents: List<Block> = each(
    [],
    [block(top: 1, bottom: 2, depth: 1)],
    [block(top: 1, bottom: 2, text: 1, depth: 1)],
    [block(top: -9, text: 1, depth: 1)],
  )
  is_flow_root = each(false, true)
  for height in -1..=10 {
    for min_height in 0..=10 {
      box = Block {
        top: Side { margin: 4, border: above },
        bottom: Side { margin: 7, padding: below },
        height: u32.of(height),
        min_height: u32(min_height),
        is_flow_root,
        is_border_box: true,
      }

      blocks = [box] + contents + [block(text: 1)]
      expected = css_model.lay_out(blocks)
      expect by_both_versions(Page { blocks }) == [expected, expected]
    }
  }
}

test "the old engine agrees if no margins have opposite signs" (sketches: [Sketch]) {
  sign: i32 = each(1, -1)
  var blocks = copy page_of(sketches).blocks
  for edit one in blocks {
    one.top.margin = sign * i32(one.top.margin.abs())
    one.bottom.margin = sign * i32(one.bottom.margin.abs())
  }

  expect lay_out(Page { blocks }) == OldEngine.lay_out(blocks)
}

test "it agrees with the CSS model" (sketches: [Sketch], loose: [Block]) {
  for page in [page_of(sketches), nested(loose)] {
    expect lay_out(page) == css_model.lay_out(page.blocks)
  }
}

test "it agrees with the CSS model on each shape of four blocks, with each choice of barriers" {
  // No two margins are the same, and the second set has every sign flipped.
  sign: i32 = each(1, -1)
  margins: [i32] = [3, -40, 17, -8, -23, 5, 31, -12]
  depths: [Size; 4] = each(
    [0, 0, 0, 0],
    [0, 0, 0, 1],
    [0, 0, 1, 0],
    [0, 0, 1, 1],
    [0, 0, 1, 2],
    [0, 1, 0, 0],
    [0, 1, 0, 1],
    [0, 1, 1, 0],
    [0, 1, 1, 1],
    [0, 1, 1, 2],
    [0, 1, 2, 0],
    [0, 1, 2, 1],
    [0, 1, 2, 2],
    [0, 1, 2, 3],
  )
  for choice in 0..4096 {
    blocks = List.filled_by(4, at => {
      bits = u32(choice >> (3 * at))
      block_from_bits(bits, sign * margins[2 * at], sign * margins[2 * at + 1], depths[at])
    })

    expect lay_out(Page { blocks }) == css_model.lay_out(blocks)
  }
}

// One of the 96 mixtures of a top border, text, bottom padding, heights and a flow root.
fn mixed_block(mixture: Int) -> Block {
  heights: [u32?] = [none, 0, 6]
  bits = u32(mixture / 3)
  Block {
    ..block_from_bits(bits),
    height: heights[mixture % 3],
    min_height: bits & 8,
    is_flow_root: (bits & 16) != 0,
  }
}

test "both versions follow the model for every two mixtures of barriers and heights" {
  // The two blocks share the page with a plain one, which is around, between or inside them.
  plain = each(0..3)
  depths: [Size; 3] = each([0, 0, 0], [0, 0, 1], [0, 1, 0], [0, 1, 1], [0, 1, 2])
  margins: [i32] = [3, -40, 17, -8, -23, 5]
  var unmixed = List<Block>()
  for choice in 0..96 * 96 {
    var blocks: List<Block> = [mixed_block(choice / 96), mixed_block(choice % 96)]
    blocks.insert(plain, Block {})
    for at, edit one in blocks {
      one.depth = depths[at]
      one.top.margin = margins[2 * at]
      one.bottom.margin = margins[2 * at + 1]
    }

    blocks.push(block(text: 1))
    expect lay_out(Page { blocks }) == css_model.lay_out(blocks)

    // The old engine is right if no margin is negative. It's called once, on all the pages
    // together.
    for edit one in blocks {
      one.top.margin = i32(one.top.margin.abs())
      one.bottom.margin = i32(one.bottom.margin.abs())
    }

    unmixed.append(blocks)
  }

  expect OldEngine.lay_out(unmixed) == lay_out(Page { blocks: unmixed })
}
