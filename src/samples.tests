// What the tests share: short ways to write pages and positions, and to judge a page.
import ./css_model
import ./old_engine { OldEngine }
import ./page { Block, Page, Position, Side, deepest_after }

pub fn block(top: i32 = 0, bottom: i32 = 0, text: u32 = 0, depth: Size = 0) -> Block {
  Block { depth, top: Side { margin: top }, text, bottom: Side { margin: bottom } }
}

// The lowest three bits say whether the block has a top border, text and bottom padding.
pub fn block_from_bits(bits: u32, top: i32 = 0, bottom: i32 = 0, depth: Size = 0) -> Block {
  Block {
    depth,
    top: Side { margin: top, border: bits & 1 },
    text: bits & 2,
    bottom: Side { margin: bottom, padding: bits & 4 },
  }
}

// This asks the Rust code afresh, and uses the model in place of the new layout.
pub fn disagree(blocks: [Block]) -> Bool { OldEngine.lay_out(blocks) != css_model.lay_out(blocks) }

pub fn spans(positions: [Position]) -> List<(Int, Int)> {
  positions.map(position => (position.top, position.bottom))
}

// A generated block. Its lengths are mostly zero or small, so that margins often touch or tie.
pub data Sketch {
  levels_up: Int where 0 <= it <= 3,
  top: SideSketch,
  text: Thickness,
  bottom: SideSketch,
  height: Thickness,  // Zero is a height too.
  min_height: Thickness,
  flow_root: Thickness,
  is_border_box: Bool,
}

pub data SideSketch { margin: Int where -9 <= it <= 9, border: Thickness, padding: Thickness }

// Only the last two of its values are solid.
pub type Thickness = Int where -9 <= it <= 2

fn SideSketch.side(self) -> Side {
  Side { margin: i32(@margin), border: pixels(@border), padding: pixels(@padding) }
}

fn pixels(thickness: Thickness) -> u32 { u32(max(thickness, 0)) }

pub fn page_of(sketches: [Sketch]) -> Page {
  var blocks = List<Block>()
  for sketch in sketches {
    depth = max(deepest_after(blocks) - sketch.levels_up, 0)
    blocks.push(Block {
      depth,
      top: sketch.top.side(),
      text: pixels(sketch.text),
      bottom: sketch.bottom.side(),
      height: u32.of(2 * sketch.height),
      min_height: 3 * pixels(sketch.min_height),
      is_flow_root: sketch.flow_root > 0,
      is_border_box: sketch.is_border_box,
    })
  }

  each_kind_of_page(blocks)
}

// Heights and flow roots cut groups of margins short, so a test tries its page without them too.
fn each_kind_of_page(blocks: [Block]) -> Page {
  plain = blocks.map(drawn => Block {
    ..drawn,
    height: none,
    min_height: 0,
    is_flow_root: false,
    is_border_box: false,
  })

  Page { blocks: if each(false, true) { blocks } else { plain } }
}

// Keeps the blocks' lengths, however large, and mends their depths.
pub fn nested(loose: [Block]) -> Page {
  var blocks = List<Block>()
  for each_block in loose {
    blocks.push(Block { ..each_block, depth: min(each_block.depth, deepest_after(blocks)) })
  }

  each_kind_of_page(blocks)
}
