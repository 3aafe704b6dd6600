// A page as both versions lay it out. Only `Comparison.of` makes one, so its positions always come
// from really running the two on that page.
import ./layout
import ./old_engine { OldEngine }
import ./page { Page, Position }

pub type Comparison {
  pub readonly page: Page,
  pub readonly old_positions: List<Position>,
  pub readonly new_positions: List<Position>,
}
  claim @new_positions == layout.lay_out(@page)
  claim @old_positions.size == @page.blocks.size and @new_positions.size == @page.blocks.size

pub fn Comparison.of(take page: Page) -> Comparison {
  claim result.page == page
  claim last OldEngine.lay_out(blocks) returned positions
    and blocks == page.blocks
    and positions == result.old_positions

  (old_positions, new_positions) = (OldEngine.lay_out(page.blocks), layout.lay_out(page))
  Comparison { page, old_positions, new_positions }
}

pub fn Comparison.is_mismatch(self) -> Bool { @old_positions != @new_positions }

// A page on which the two versions put some block in different places.
pub type Mismatch { pub readonly comparison: Comparison }
  claim @comparison.old_positions != @comparison.new_positions

pub fn Mismatch.find(take page: Page) -> Mismatch? {
  claim if result is some(mismatch) { mismatch.comparison.page == page }

  // No disagreement is missed.
  claim last OldEngine.lay_out(blocks) returned positions
    and blocks == page.blocks
    and (result is none) == (positions == layout.lay_out(page))

  comparison = Comparison.of(page)
  if comparison.is_mismatch() { Mismatch { comparison } } else { none }
}

pub fn Mismatch.page(self) -> read Page { @comparison.page }
