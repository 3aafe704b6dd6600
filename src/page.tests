import ./samples { block }

// Each block's text is its index, to tell them apart.
fn remaining(depths: [Size], from: Size, to: Size) -> List<(Int, Int)> {
  blocks = List.filled_by(depths.size, at => block(text: u32(at), depth: depths[at]))
  Page { blocks }.without(from, to).blocks.map(kept => (Int(kept.text), Int(kept.depth)))
}

test "a removed block's children take its place, and don't join the block before it" {
  expect remaining([0, 0, 1, 2, 1, 0], 1, 2) == [(0, 0), (2, 0), (3, 1), (4, 0), (5, 0)]
}

test "a run of blocks can be removed across levels" {
  expect remaining([0, 1, 2, 1, 2, 3, 2], 2, 5) == [(0, 0), (1, 1), (5, 1), (6, 1)]
  expect remaining([0, 1], 0, 2) == []
}
