// Short ways to write pages and positions in tests.
import ./page { Block, Position, Side }

pub fn block(top: i32 = 0, bottom: i32 = 0, text: u32 = 0, depth: Size = 0) -> Block {
  Block { depth, top: Side { margin: top }, text, bottom: Side { margin: bottom } }
}

pub fn spans(positions: [Position]) -> List<(Int, Int)> {
  positions.map(position => (position.top, position.bottom))
}
