// These tests call the real Rust code.
import ./css_model { Margin }
import ./generate
import ./layout
import ./page { Page, Side }
import ./samples { Sketch, block, block_from_bits, nested, page_of, spans }

fn old_spans(blocks: [Block]) -> List<(Int, Int)> { spans(OldEngine.lay_out(blocks)) }

fn gap_between_siblings(above: i32, below: i32) -> Int {
  old_spans([block(bottom: above, text: 10), block(top: below, text: 10)])[1].0 - 10
}

expect old_spans([]) == []

test "two margins merge correctly, whatever their signs" {
  expect gap_between_siblings(20, 30) == 30
  expect gap_between_siblings(-2, -3) == -3
  expect gap_between_siblings(20, -3) == 17
}

test "a child's margins merge with its parent's" {
  blocks = [block(top: 5, bottom: 9), block(top: 8, bottom: 4, text: 10, depth: 1), block(text: 1)]
  expect old_spans(blocks) == [(8, 18), (8, 18), (27, 28)]
}

test "borders and padding keep a child's margins inside" {
  parent = Block { top: Side { margin: 5, border: 1 }, bottom: Side { padding: 2 } }
  expect old_spans([parent, block(top: 8, bottom: 4, text: 10, depth: 1)]) == [(5, 30), (14, 24)]
}

test "three margins of mixed signs go wrong" {
  // The gap should be 20 - 15. But 20 and -15 become 5, which then loses to the 12.
  blocks = [block(top: 20, bottom: -15), block(top: 12, text: 10)]
  expect old_spans(blocks) == [(20, 20), (12, 22)]
}

test "a row of margins is merged two at a time, from the top down" (row: [(i8, i8)], last: i8) {
  var blocks = List<Block>(), gap = 0
  for (top, bottom) in row {
    blocks.push(block(top, bottom))
    gap = css_model.collapsed([css_model.collapsed([gap, top]), bottom])
  }

  blocks.push(block(top: last, text: 1))
  expect old_spans(blocks)[row.size].0 == css_model.collapsed([gap, last])
}

fn set_margin(edit blocks: List<Block>, margin: Margin, width: i32) {
  match margin {
    :top(at) => blocks[at].top.margin = width
    :bottom(at) => blocks[at].bottom.margin = width
  }
}

// Takes the engine's one fault out of play. Each group with mixed signs keeps just one positive and
// one negative margin, and `choice` says which.
fn without_fault(page: Page, choice: Size) -> List<Block> {
  var blocks = copy page.blocks
  for group in css_model.groups(page.blocks) {
    positive = group.filter(margin => css_model.width_of(page.blocks, margin) > 0)
    negative = group.filter(margin => css_model.width_of(page.blocks, margin) < 0)
    if positive.is_empty() or negative.is_empty() { continue }

    kept = [positive[choice % positive.size], negative[choice / positive.size % negative.size]]
    for margin in group.filter(other => not kept.has(other)) { set_margin(edit blocks, margin, 0) }
  }

  blocks
}

test "it only goes wrong where three or more margins of mixed signs touch" (
  sketches: [Sketch],
  loose: [Block],
  choice: Size,
) {
  plain = generate.numbered_page(choice, 1, 20)
  extended = generate.numbered_page(choice, 1, 20, extended: true)
  for page in [page_of(sketches), nested(loose), plain, extended] {
    blocks = without_fault(page, choice)
    expect OldEngine.lay_out(blocks) == css_model.lay_out(blocks)
  }
}

test "any two margins of three blocks merge correctly, with each shape and choice of barriers" {
  depths: [Size; 3] = each([0, 0, 0], [0, 0, 1], [0, 1, 0], [0, 1, 1], [0, 1, 2])
  (first, second): (i32, i32) = each((7, -3), (3, -7), (-7, 3), (-3, 7))
  margins: [Margin] = [:top(0), :bottom(0), :top(1), :bottom(1), :top(2), :bottom(2)]
  for choice in 0..512 {
    bare = List.filled_by(3, at => block_from_bits(u32(choice >> (3 * at)), depth: depths[at]))

    // A call to Rust is slow, so the cases share a page, with text between them.
    var blocks = List<Block>()
    for later in 0..margins.size {
      for earlier in 0..later {
        var case = copy bare
        set_margin(edit case, margins[earlier], first)
        set_margin(edit case, margins[later], second)
        blocks.append(case + [block(text: 1)])
      }
    }

    expect OldEngine.lay_out(blocks) == layout.lay_out(Page { blocks })
  }
}

test "a last child's negative bottom margin merges with its parent's positive one" {
  blocks = [block(bottom: 9), block(bottom: -4, text: 10, depth: 1), block(text: 1)]
  expect old_spans(blocks) == [(0, 10), (0, 10), (15, 16)]
}
