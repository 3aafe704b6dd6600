// The engine's older spacing function, which merges margins two at a time. old_engine.rs answers
// the port.
import ./page { Block, Position }

pub port OldEngine {
  // Takes a page's blocks, and returns the position of each.
  lay_out(blocks: [Block]) readonly -> List<Position>
    guarded claim result.size == blocks.size
}
