// Makes random pages. Borders, padding and text are left out of most blocks, since the interesting
// groups of margins only form where nothing separates them.
import random
import ./page { Block, Page, Side, deepest_after }

pub type Count = Int where it >= 1

// A page is held in memory, so a mistyped size mustn't get this far.
pub const block_limit = 1_000_000
pub type BlockCount = Int where 1 <= it <= block_limit

// The page depends only on the arguments, so it can be made again without those before it.
pub fn numbered_page(seed: Int, number: Int, most_blocks: BlockCount) -> Page {
  claim 1 <= result.blocks.size <= most_blocks

  var rng = random.stream(seed, number), blocks = List<Block>()
  for _ in 0..=rng.below(most_blocks) {
    var depth = deepest_after(blocks)
    while depth > 0 and rng.chance(0.55) { depth -= 1 }

    top = side(edit rng)
    text = sometimes(edit rng, 0.4, 40)
    blocks.push(Block { depth, top, text, bottom: side(edit rng) })
  }

  Page { blocks }
}

fn side(edit rng: random.Rng) -> Side {
  margin = if rng.chance(0.7) { rng.between(-20, 40) } else { 0 }
  border = sometimes(edit rng, 0.1, 4)
  padding = sometimes(edit rng, 0.1, 16)
  Side { margin: i32(margin), border, padding }
}

// Returns a length from 1 to `most` with the given probability, and otherwise zero.
fn sometimes(edit rng: random.Rng, probability: F64, most: Int) -> u32 {
  if rng.chance(probability) { u32(rng.between(1, most)) } else { 0 }
}
