import ./comparison { Mismatch }
import ./css_model
import ./old_engine { OldEngine }
import ./page { Block }
import ./samples { Sketch, block, nested, page_of }

fn notes_on(blocks: List<Block>) -> Text { gap_notes(Page { blocks }) }

test "two margins get a note, and one by itself doesn't" {
  expect notes_on([block(top: 7, bottom: 3, text: 1), block(top: -5, text: 1)])
    == "# Margins 3, -5 merge into -2.\n"
  expect notes_on([block(top: 7), block()]) == ""
}

test "a note has every margin but those of zero, however long" {
  expect notes_on([block(top: 30, bottom: -20), block(bottom: -45)])
    == "# Margins 30, -20, -45 merge into -15.\n"
  expect notes_on([block(top: -2_147_483_648, bottom: 2_147_483_647)])
    == "# Margins -2147483648, 2147483647 merge into -1.\n"
}

fn expect_true_annotations(page: Page) {
  text = annotated(Comparison.of(page))
  expect page_file.parse(text) == page

  var expected = List<Text>()
  by_old = OldEngine.lay_out(page.blocks)
  for at, position in css_model.lay_out(page.blocks) {
    old_span = "{by_old[at].top}..{by_old[at].bottom}"
    new_span = "{position.top}..{position.bottom}"
    expected.push(
      if old_span == new_span { "both {new_span}" } else { "old {old_span}, new {new_span}" }
    )
  }

  for group in css_model.groups(page.blocks) {
    widths = group.map(margin => css_model.width_of(page.blocks, margin))
    listed = widths.filter(width => width != 0).map(width => "{width}")
    if listed.size >= 2 {
      expected.push("Margins {listed.join(", ")} merge into {css_model.collapsed(widths)}.")
    }
  }

  expect text.lines().map(line => "{line.cut_text("# ").1 else ""}") == expected
}

test "a page is printed with the model's positions and gaps" (sketches: [Sketch], loose: [Block]) {
  expect_true_annotations(page_of(sketches))
  expect_true_annotations(nested(loose))
}

test "comments line up with the longest line of up to 80 columns" {
  // Each block is inside the last, so their lines grow by two columns, from 12 to 82.
  blocks = List.filled_by(36, at => block(text: 1, depth: at))
  columns = annotated(Comparison.of(Page { blocks })).lines().map(line => line.find('#'))
  expect columns[..35].all(column => column == 82) and columns[35] == 84
}

test "the findings have every example, in order, and the total of their pages" {
  examples = List.filled_by(100, at => {
    blocks = [block(top: i32(at + 1), bottom: -1), block(top: i32(at + 1))]
    mismatch = Mismatch.find(Page { blocks }) else panic("the versions should disagree")
    Example { mismatch, first_page: 1000 + at, page_count: 101 - at }
  })

  sections = findings(20_000, examples).split_text("\n\n").map(part => "{part}")
  expect sections.size == 101
  expect sections[0]
    == "# Compared 20,000 pages. The two versions disagree on 5,150, pruned to 100 examples."
  for at, section in sections[1..] {
    expect section.lines()[0]
      == "# Example {at + 1}, from {101 - at} pages, first seen on page {1000 + at}."
    expect page_file.parse(section) == examples[at].mismatch.page()
  }
}
