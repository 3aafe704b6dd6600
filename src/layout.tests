import ./css_model
import ./old_engine { OldEngine }
import ./page { Block, Side }
import ./samples { Sketch, block, nested, page_of, spans }

fn new_spans(blocks: List<Block>) -> List<(Int, Int)> { spans(lay_out(Page { blocks })) }

expect new_spans([]) == []

test "margins of mixed signs merge through an empty block" {
  expect new_spans([block(top: 20, bottom: -15), block(top: 12, text: 10)]) == [(20, 20), (5, 15)]
}

test "margins of mixed signs merge between parents and children" {
  blocks = [
    block(bottom: -4),
    block(bottom: 30, text: 10, depth: 1),
    block(top: 25),
    block(top: -9, text: 10, depth: 1),
  ]
  expect new_spans(blocks) == [(0, 10), (0, 10), (31, 41), (31, 41)]
}

test "borders and padding keep a child's margins inside" {
  parent = Block { top: Side { margin: 5, border: 1 }, bottom: Side { margin: 3, padding: 2 } }
  blocks = [parent, block(top: 8, bottom: 4, text: 10, depth: 1), block(text: 1)]
  expect new_spans(blocks) == [(5, 30), (14, 24), (33, 34)]
}

test "an empty first child sits at its parent's top" {
  blocks = [block(top: 1), block(top: 2, depth: 1), block(top: 9, text: 10, depth: 1)]
  expect new_spans(blocks) == [(9, 19), (9, 9), (9, 19)]
}

test "an empty last child hangs below its parent" {
  blocks = [block(text: 10), block(top: 4, bottom: 7, depth: 1), block(text: 1)]
  expect new_spans(blocks) == [(0, 10), (14, 14), (17, 18)]
}

test "a child that's pulled above its parent doesn't turn it inside out" {
  parent = Block { top: Side { border: 2 }, bottom: Side { margin: 5 } }
  blocks = [parent, block(top: -50, text: 10, depth: 1), block(text: 1)]
  expect new_spans(blocks) == [(0, 2), (-48, -38), (7, 8)]
}

fn expect_room_for_barriers(page: Page) {
  for at, position in lay_out(page) {
    Block { top, bottom, .. } = page.blocks[at]
    expect position.bottom - position.top
      >= Int(top.border) + top.padding + bottom.border + bottom.padding
  }
}

test "no block is shorter than its borders and padding" (sketches: [Sketch], loose: [Block]) {
  expect_room_for_barriers(page_of(sketches))
  expect_room_for_barriers(nested(loose))
}

test "the old engine agrees if no margins have opposite signs" (sketches: [Sketch]) {
  sign: i32 = each(1, -1)
  var blocks = copy page_of(sketches).blocks
  for edit one in blocks {
    one.top.margin = sign * i32(one.top.margin.abs())
    one.bottom.margin = sign * i32(one.bottom.margin.abs())
  }

  expect lay_out(Page { blocks }) == OldEngine.lay_out(blocks)
}

test "it agrees with the CSS model" (sketches: [Sketch], loose: [Block]) {
  for page in [page_of(sketches), nested(loose)] {
    expect lay_out(page) == css_model.lay_out(page.blocks)
  }
}

test "it agrees with the CSS model on each shape of four blocks, with each choice of barriers" {
  // No two margins are the same, and the second set has every sign flipped.
  sign: i32 = each(1, -1)
  margins: [i32] = [3, -40, 17, -8, -23, 5, 31, -12]
  depths: [Size; 4] = each(
    [0, 0, 0, 0],
    [0, 0, 0, 1],
    [0, 0, 1, 0],
    [0, 0, 1, 1],
    [0, 0, 1, 2],
    [0, 1, 0, 0],
    [0, 1, 0, 1],
    [0, 1, 1, 0],
    [0, 1, 1, 1],
    [0, 1, 1, 2],
    [0, 1, 2, 0],
    [0, 1, 2, 1],
    [0, 1, 2, 2],
    [0, 1, 2, 3],
  )
  for choice in 0..4096 {
    blocks = List.filled_by(4, at => {
      bits = u32(choice >> (3 * at))
      Block {
        depth: depths[at],
        top: Side { margin: sign * margins[2 * at], border: bits & 1 },
        text: bits & 2,
        bottom: Side { margin: sign * margins[2 * at + 1], padding: bits & 4 },
      }
    })

    expect lay_out(Page { blocks }) == css_model.lay_out(blocks)
  }
}
