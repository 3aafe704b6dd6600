// A page as both versions lay it out. Only `Comparison.of` makes one, so its positions always come
// from really running the two on that page.
import ./layout
import ./old_engine { OldEngine }
import ./page { Page, Position }

pub type Comparison {
  pub readonly page: Page,
  pub readonly old_positions: List<Position>,
  pub readonly new_positions: List<Position>,
}
  claim @new_positions == layout.lay_out(@page)

pub fn Comparison.of(page: Page) -> Comparison {
  claim result.page == page
  claim last OldEngine.lay_out(blocks) returned positions
    and blocks == page.blocks
    and positions == result.old_positions

  Comparison {
    page,
    old_positions: OldEngine.lay_out(page.blocks),
    new_positions: layout.lay_out(page),
  }
}

pub fn Comparison.is_mismatch(self) -> Bool { @old_positions != @new_positions }
