// Prunes a mismatch to a small test case. Each step proposes a simpler page and runs both versions
// on it. Only a page on which they still disagree can be a Mismatch, so no other can be kept.
import ./comparison { Mismatch }
import ./page { Length, Page }

// Every step that's kept removes a block or shortens a length, so this comes to an end.
pub fn prune(take mismatch: Mismatch) -> Mismatch {
  var best = mismatch
  loop {
    before = copy best.page()
    remove_blocks(edit best)
    for at in 0..best.page().blocks.size {
      for length in Length.all { shorten(edit best, at, length) }
    }

    if best.page() == before { return best }
  }
}

fn keep_if_mismatch(edit best: Mismatch, candidate: Page) -> Bool {
  best = Mismatch.find(candidate) else return false
  true
}

// Long runs go first, so that a large page takes few tries.
fn remove_blocks(edit best: Mismatch) {
  var run = best.page().blocks.size
  while run > 1 {
    run = run.ceil_div(2)
    var from = 0
    while from < best.page().blocks.size {
      if not keep_if_mismatch(edit best, best.page().without(from, from + run)) { from += run }
    }
  }
}

fn shorten(edit best: Mismatch, at: Size, length: Length) {
  for pixels in shorter(best.page().blocks[at].get(length)) {
    var blocks = copy best.page().blocks
    blocks[at] = blocks[at].with_length(length, pixels) else panic("a shorter length always fits")
    if keep_if_mismatch(edit best, Page { blocks }) { return }
  }
}

// Returns the lengths to try in place of this one, nearest to zero first. Each is at least an
// eighth shorter, so even a huge length can't be shortened more than a few hundred times.
fn shorter(pixels: Int) -> List<Int> {
  claim every other in result { 0 <= other < pixels or pixels < other <= 0 }

  var choices = [0, pixels.sign(), pixels / 2, pixels * 7 / 8].filter(other => other != pixels)
  choices.dedup()
  choices
}
