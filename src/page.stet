// A page of nested blocks, and where a layout puts them. All lengths are in whole pixels.

// The top or the bottom of a block, from the outside in.
pub data Side { margin: i32 = 0, border: u32 = 0, padding: u32 = 0 }

pub fn Side.barrier(self) -> Int { Int(@border) + @padding }

pub data Block {
  depth: Size = 0,  // The number of blocks that this one is inside.
  top: Side = Side {},
  text: u32 = 0,  // The height of the block's own text, which comes before its children.
  bottom: Side = Side {},
}

// The blocks are in reading order, so each is followed by those inside it. A flat list lets a page
// nest to any depth without recursion, in Stet or in Rust.
pub data Page { blocks: List<Block> }
  where every at in 0..blocks.size { blocks[at].depth <= deepest_after(blocks[..at]) }

// The greatest depth that the next block can have, which makes it a child of the last one.
pub fn deepest_after(blocks: [Block]) -> Int {
  if blocks.last() is some(last) { last.depth + 1 } else { 0 }
}

// How far down the page the outer edges of a block's borders are.
pub data Position { top: Int, bottom: Int }
