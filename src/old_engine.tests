// These tests call the real Rust code.
import ./page { Side }
import ./samples { block, spans }

fn old_spans(blocks: [Block]) -> List<(Int, Int)> { spans(OldEngine.lay_out(blocks)) }

fn gap_between_siblings(above: i32, below: i32) -> Int {
  old_spans([block(bottom: above, text: 10), block(top: below, text: 10)])[1].0 - 10
}

expect old_spans([]) == []

test "two margins merge correctly, whatever their signs" {
  expect gap_between_siblings(20, 30) == 30
  expect gap_between_siblings(-2, -3) == -3
  expect gap_between_siblings(20, -3) == 17
}

test "a child's margins merge with its parent's" {
  blocks = [block(top: 5, bottom: 9), block(top: 8, bottom: 4, text: 10, depth: 1), block(text: 1)]
  expect old_spans(blocks) == [(8, 18), (8, 18), (27, 28)]
}

test "borders and padding keep a child's margins inside" {
  parent = Block { top: Side { margin: 5, border: 1 }, bottom: Side { padding: 2 } }
  expect old_spans([parent, block(top: 8, bottom: 4, text: 10, depth: 1)]) == [(5, 30), (14, 24)]
}

test "three margins of mixed signs go wrong" {
  // The gap should be 20 - 15. But 20 and -15 become 5, which then loses to the 12.
  blocks = [block(top: 20, bottom: -15), block(top: 12, text: 10)]
  expect old_spans(blocks) == [(20, 20), (12, 22)]
}
