// A page of nested blocks, and where a layout puts them. All lengths are in whole pixels.

// The top or the bottom of a block, from the outside in.
pub data Side { margin: i32 = 0, border: u32 = 0, padding: u32 = 0 }

// The margin isn't a part of this.
pub fn Side.thickness(self) -> Int { Int(@border) + @padding }

pub data Block {
  depth: Size = 0,  // The number of blocks that this one is inside.
  top: Side = Side {},
  text: u32 = 0,  // The height of the block's own text, which comes before its children.
  bottom: Side = Side {},
  height: u32? = none,  // The height of its content, which is all that's inside its padding.
  min_height: u32 = 0,  // The least height of that content, even if `height` is less.
  is_flow_root: Bool = false,  // Whether it keeps the margins inside it apart from its own.
  is_border_box: Bool = false,  // Whether both heights take in its borders and padding too.
}

pub fn Block.larger_height(self) -> u32 { max(@height else 0, @min_height) }

// The least that the block can measure from edge to edge. If it has a height, it measures exactly
// this. No height squeezes its borders and padding.
pub fn Block.least_span(self) -> Int {
  frame = @top.thickness() + @bottom.thickness()
  if @is_border_box { max(frame, @larger_height()) } else { frame + @larger_height() }
}

// Each of a block's lengths, in the order that they're printed.
pub table Length | word: Str {
  margin_top     | "margin-top"
  border_top     | "border-top"
  padding_top    | "padding-top"
  text           | "text"
  padding_bottom | "padding-bottom"
  border_bottom  | "border-bottom"
  margin_bottom  | "margin-bottom"
  height         | "height"
  min_height     | "min-height"
}

// A length of zero is the same as none, unless it's the height.
pub fn Block.has(self, length: Length) -> Bool {
  if length is :height { @height is not none } else { @get(length) != 0 }
}

// Returns zero for a length that the block doesn't have.
pub fn Block.get(self, length: Length) -> Int {
  match length {
    :margin_top => @top.margin
    :border_top => @top.border
    :padding_top => @top.padding
    :text => @text
    :padding_bottom => @bottom.padding
    :border_bottom => @bottom.border
    :margin_bottom => @bottom.margin
    :height => @height else 0
    :min_height => @min_height
  }
}

// Returns none if the length can't have that many pixels.
pub fn Block.with_length(self, length: Length, pixels: Int) -> Block? {
  var block = self
  match length {
    :margin_top => block.top.margin = try i32.of(pixels)
    :border_top => block.top.border = try u32.of(pixels)
    :padding_top => block.top.padding = try u32.of(pixels)
    :text => block.text = try u32.of(pixels)
    :padding_bottom => block.bottom.padding = try u32.of(pixels)
    :border_bottom => block.bottom.border = try u32.of(pixels)
    :margin_bottom => block.bottom.margin = try i32.of(pixels)
    :height => block.height = try u32.of(pixels)
    :min_height => block.min_height = try u32.of(pixels)
  }

  block
}

// Each of the bare words that a block may have, in the order that they're printed.
pub table Flag | word: Str {
  flow_root    | "flow-root"
  border_box   | "border-box"
}

pub fn Block.has_flag(self, flag: Flag) -> Bool {
  match flag {
    :flow_root => @is_flow_root
    :border_box => @is_border_box
  }
}

pub fn Block.with_flag(self, flag: Flag, is_on: Bool) -> Block {
  match flag {
    :flow_root => Block { ..self, is_flow_root: is_on }
    :border_box => Block { ..self, is_border_box: is_on }
  }
}

// The blocks are in reading order, so each is followed by those inside it. A flat list lets a page
// nest to any depth without recursion, in Stet or in Rust.
pub data Page { blocks: List<Block> }
  where every at in 0..blocks.size { blocks[at].depth <= deepest_after(blocks[..at]) }

// The greatest depth that the next block can have, which makes it a child of the last one.
pub fn deepest_after(blocks: [Block]) -> Int {
  if blocks.last() is some(last) { last.depth + 1 } else { 0 }
}

// Adds a bare block below all the others, whose top shows where the page's last gap ends.
pub fn Page.with_bare_block(self) -> Page { Page { blocks: @blocks + [Block {}] } }

// Removes the blocks at from..to. Any others that were inside them move out to take their place.
pub fn Page.without(self, from: Size, to: Size) -> Page {
  // `kept_around[depth]` is how many remain of the blocks around one that was at that depth.
  var blocks = List<Block>(), kept_around: List<Size> = [0]
  for at, block in @blocks {
    depth = kept_around[block.depth]
    is_kept = at < from or at >= to
    if is_kept { blocks.push(Block { ..block, depth }) }

    kept_around.truncate(block.depth + 1)
    kept_around.push(if is_kept { depth + 1 } else { depth })
  }

  Page { blocks }
}

// How far down the page the outer edges of a block's borders are.
pub data Position { top: Int, bottom: Int }
