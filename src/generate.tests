import ./css_model
import ./layout
import ./page { Length }

fn some_pages(extended: Bool = false) -> List<Page> {
  List.filled_by(1000, at => numbered_page(1, at + 1, 8, extended))
}

test "a page depends on its seed and its number" {
  expect numbered_page(1, 5, 50) == numbered_page(1, 5, 50)
  expect numbered_page(1, 5, 50) != numbered_page(2, 5, 50)
  expect numbered_page(1, 5, 50) != numbered_page(1, 6, 50)
}

test "pages have from one block to the most that were asked for" {
  expect Set.of(some_pages().map(page => Int(page.blocks.size))) == Set.of([1, 2, 3, 4, 5, 6, 7, 8])
}

test "pages have deep nesting, empty blocks, negative margins and each kind of length" {
  pages = some_pages()
  blocks = pages.flat_map(page => page.blocks)
  expect blocks.any(block => block.depth >= 4)
  expect blocks.any(block => block.top.margin < 0) and blocks.any(block => block.bottom.margin < 0)
  for length in Length.all {
    expect blocks.any(block => block.get(length) > 0) == (length is not :height | :min_height)
  }

  expect pages.any(page => layout.lay_out(page).any(position => position.top == position.bottom))
}

test "extended pages have every mixture of the three words, and most blocks have none" {
  mixtures = some_pages(extended: true)
    .flat_map(page => page.blocks)
    .map(block => (block.has(:height), block.has(:min_height), block.is_flow_root))
  expect Set.of(mixtures).size == 8
  expect mixtures.count(mixture => mixture == (false, false, false)) > mixtures.size * 2 / 3
}

// The height of a block's content, if it's changed to have no height of either kind.
fn natural_content(page: Page, at: Size) -> Int {
  var blocks = copy page.blocks
  blocks[at] = Block { ..blocks[at], height: none, min_height: 0 }
  position = layout.lay_out(Page { blocks })[at]
  position.bottom - position.top - blocks[at].top.thickness() - blocks[at].bottom.thickness()
}

test "extended pages have heights and minimums that are above and below their content" {
  var kinds = Set<Text>()
  for page in some_pages(extended: true) {
    for at, block in page.blocks {
      content = natural_content(page, at)
      match (block.height, block.min_height) {
        (none, 0) => {}
        (some(0), 0) => kinds.add(if content > 0 { "zero, overflowed" } else { "zero" })
        (some(height), 0) => kinds.add(if content > height { "overflowed" } else { "roomy" })
        (none, least) => kinds.add(if content < least { "held open" } else { "idle minimum" })
        (some(height), least) => kinds.add(if height < least { "raised" } else { "not raised" })
      }
    }
  }

  expect kinds.size == 8
}

test "the new layout agrees with the CSS model on generated pages" {
  extended = each(false, true)
  for number in 1..=2000 {
    page = numbered_page(1, number, 20, extended)
    expect layout.lay_out(page) == css_model.lay_out(page.blocks)
  }
}
