// Makes random pages. Borders, padding and text are left out of most blocks, since the interesting
// groups of margins only form where nothing separates them.
import random
import ./page { Block, Page, Side, deepest_after }

pub type Count = Int where it >= 1

// A page is held in memory, so a mistyped size mustn't get this far.
pub const block_limit = 1_000_000
pub type BlockCount = Int where 1 <= it <= block_limit

// The most blocks on a page, unless the command line says otherwise.
pub const default_blocks = 12

// The page depends only on the arguments, so it can be made again without those before it.
pub fn numbered_page(
  seed: Int,
  number: Int,
  most_blocks: BlockCount,
  extended: Bool = false,
) -> Page {
  claim 1 <= result.blocks.size <= most_blocks

  // Only an extended page has heights or flow roots.
  claim extended or every block in result.blocks {
    block.height is none and block.min_height == 0 and not block.is_flow_root
  }

  // No page has border-box.
  claim every block in result.blocks { not block.is_border_box }

  var rng = random.stream(seed, number), blocks = List<Block>()
  for _ in 0..=rng.below(most_blocks) {
    var depth = deepest_after(blocks)
    while depth > 0 and rng.chance(0.55) { depth -= 1 }

    top = side(edit rng)
    text = sometimes(edit rng, 0.4, 40)
    var block = Block { depth, top, text, bottom: side(edit rng) }

    // A plain page mustn't draw any more numbers, or every seed would give different pages.
    if extended and rng.chance(0.25) { extend(edit rng, edit block) }
    blocks.push(block)
  }

  Page { blocks }
}

// Gives the block a height, a minimum, a flow of its own, or any mixture of them. The heights are
// near that of a few lines of text, so some are overflowed and some aren't filled.
fn extend(edit rng: random.Rng, edit block: Block) {
  mixture = rng.between(1, 7)  // A bit for each of the three.
  if (mixture & 1) != 0 { block.height = sometimes(edit rng, 0.75, 60) }
  if (mixture & 2) != 0 { block.min_height = u32(rng.between(1, 60)) }
  block.is_flow_root = (mixture & 4) != 0
}

fn side(edit rng: random.Rng) -> Side {
  margin = if rng.chance(0.7) { rng.between(-20, 40) } else { 0 }
  border = sometimes(edit rng, 0.1, 4)
  padding = sometimes(edit rng, 0.1, 16)
  Side { margin: i32(margin), border, padding }
}

// Returns a length from 1 to `most` with the given probability, and otherwise zero.
fn sometimes(edit rng: random.Rng, probability: F64, most: Int) -> u32 {
  if rng.chance(probability) { u32(rng.between(1, most)) } else { 0 }
}
