// What the command prints. Each page in it can be read back, since all the rest is in comments.
import ./comparison { Comparison }
import ./edges
import ./gaps
import ./grouping
import ./last_gap { WrongGap }
import ./page { Page, Position }
import ./page_file
import ./placement
import ./survey { Example }

// Comments line up, unless a line is so long that it would push them all off the screen.
const widest_aligned_line = 80

// Returns the page with each block's position beside it, and its merged gaps below.
pub fn annotated(comparison: Comparison) -> Text {
  // Every block has its line, in order, with its own positions.
  spec block_lines = comparison.page.blocks.map(block => page_file.line_for(block))
  claim result.bytes
    == with_notes(block_lines, aligned_width(block_lines), comparison)
      + gap_notes(comparison.page).bytes

  lines = comparison.page.blocks.map(block => page_file.line_for(block))
  width = aligned_width(lines)
  var text = ""
  for at, line in lines {
    invariant text.bytes == with_notes(lines[..at], width, comparison)

    note = position_note(comparison.old_positions[at], comparison.new_positions[at])
    text.add("{line.pad_end(width)}  # {note}\n")
  }

  text + gap_notes(comparison.page)
}

fn aligned_width(lines: [Text]) -> Int {
  lines.map(line => line.size).filter(size => size <= widest_aligned_line).max() else 0
}

// The lines of a page's first blocks, each with its note.
spec fn with_notes(lines: [Text], width: Int, comparison: Comparison) -> [u8] {
  require lines.size <= comparison.page.blocks.size

  line = lines.last() else return []
  at = lines.size - 1
  with_notes(lines[..at], width, comparison)
    + line.bytes.pad_end(width, ' ')
    + "  # ".bytes
    + note_beside(comparison.old_positions[at], comparison.new_positions[at])
    + "\n".bytes
}

// What's said of a block. It's only marked "both" if neither of its edges differs.
spec fn note_beside(by_old: Position, by_new: Position) -> [u8] {
  old_span = signed_decimal(by_old.top) + "..".bytes + signed_decimal(by_old.bottom)
  new_span = signed_decimal(by_new.top) + "..".bytes + signed_decimal(by_new.bottom)
  if by_old.top == by_new.top and by_old.bottom == by_new.bottom { return "both ".bytes + old_span }

  "old ".bytes + old_span + ", new ".bytes + new_span
}

fn position_note(by_old: Position, by_new: Position) -> Text {
  claim result.bytes == note_beside(by_old, by_new)

  if by_old == by_new { "both {span(by_new)}" } else { "old {span(by_old)}, new {span(by_new)}" }
}

fn span(position: Position) -> Text { "{position.top}..{position.bottom}" }

// What's said of a group's margins. Those of zero change nothing, so they aren't listed, and one
// that's left alone has nothing to merge with.
spec fn note_on(margins: [i32]) -> [u8] {
  listed = margins.filter(margin => margin != 0)
  if listed.size < 2 { return [] }

  "# Margins ".bytes
    + listed.map(margin => signed_decimal(margin)).join(", ".bytes)
    + " merge into ".bytes
    + signed_decimal(gaps.merged(margins))
    + ".\n".bytes
}

fn gap_notes(page: Page) -> Text {
  // Every group has its note, in order, with the gap that the layout uses.
  spec all_edges = edges.of(page)
  claim result.bytes == grouping.groups(all_edges)
    .flat_map(group => note_on(placement.margins(all_edges[group.from..group.to])))

  page_edges = edges.of(page)
  var notes = ""
  for group in grouping.groups(page_edges) { notes.add(gap_note(group.margins(page_edges))) }
  notes
}

fn gap_note(margins: [i32]) -> Text {
  claim result.bytes == note_on(margins)

  listed = margins.filter(margin => margin != 0)
  if listed.size < 2 { return "" }

  gap = gaps.running_gaps(margins)[margins.size]
  "# Margins {listed.map(margin => "{margin}").join(", ")} merge into {gap}.\n"
}

pub fn last_gap_note(gap: WrongGap) -> Text {
  claim result.bytes
    == "# The gap below the last block isn't compared. A bare block there would be at old ".bytes
      + signed_decimal(gap.old_top)
      + ", new ".bytes
      + signed_decimal(gap.new_top)
      + ".\n".bytes

  "# The gap below the last block isn't compared. "
    + "A bare block there would be at old {gap.old_top}, new {gap.new_top}.\n"
}

// Every block of the page has the same top in both versions, and the same bottom.
spec fn is_agreed(comparison: Comparison) -> Bool {
  every at in 0..comparison.page.blocks.size {
    (by_old, by_new) = (comparison.old_positions[at], comparison.new_positions[at])
    by_old.top == by_new.top and by_old.bottom == by_new.bottom
  }
}

pub fn verdict(comparison: Comparison) -> Text {
  // With no blocks, the versions would "agree" without anything having been compared.
  proved require not comparison.page.blocks.is_empty()

  claim result
    == if is_agreed(comparison) {
      "# The two versions agree.\n"
    } else {
      "# The two versions disagree.\n"
    }

  "# The two versions {if comparison.is_mismatch() { "disagree" } else { "agree" }}.\n"
}

pub fn findings(pages: Int, examples: [Example]) -> Text {
  compared = pages.with_noun("page", "pages")
  if examples.is_empty() {
    return "# Compared {compared}, and the two versions always agree.\n"
  }

  mismatches = examples.sum(example => example.page_count)
  var text =
    "# Compared {compared}. The two versions disagree on {mismatches.with_commas()}, pruned to "
      + "{examples.size.with_noun("example", "examples")}.\n"
  for at, example in examples {
    sources = example.page_count.with_noun("page", "pages")
    text.add("\n# Example {at + 1}, from {sources}, first seen on page {example.first_page}.\n")
    text.add(annotated(example.mismatch.comparison))
  }

  text
}
