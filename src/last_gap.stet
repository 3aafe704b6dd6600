// The gap below a page's last block. No block's position depends on it, so the two versions can
// agree on a page even though the old one gets that gap wrong.
import ./comparison { Comparison }
import ./page { Block }

// Where each version puts the top of a bare block that's added at the end of the page.
pub data WrongGap { old_top: Int, new_top: Int }

// Returns the gap if the versions agree on the page, but wouldn't with a bare block at its end.
pub fn find_wrong(comparison: Comparison) -> WrongGap? {
  spec bare = comparison.page.blocks.size
  claim if comparison.old_positions != comparison.new_positions {
    result is none
  } else {
    last Comparison.of returned followed
      and followed.page.blocks == comparison.page.blocks + [Block {}]
      and (result is none) == (followed.old_positions == followed.new_positions)
      and if result is some(gap) {
        gap.old_top == followed.old_positions[bare].top
          and gap.new_top == followed.new_positions[bare].top
      }
  }

  if comparison.is_mismatch() { return none }

  followed = Comparison.of(comparison.page.with_bare_block())
  if not followed.is_mismatch() { return none }

  added = comparison.page.blocks.size
  WrongGap {
    old_top: followed.old_positions[added].top,
    new_top: followed.new_positions[added].top,
  }
}
