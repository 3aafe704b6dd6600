import ./css_model
import ./layout
import ./page { Length }

fn some_pages() -> List<Page> { List.filled_by(1000, at => numbered_page(1, at + 1, 8)) }

test "a page depends on its seed and its number" {
  expect numbered_page(1, 5, 50) == numbered_page(1, 5, 50)
  expect numbered_page(1, 5, 50) != numbered_page(2, 5, 50)
  expect numbered_page(1, 5, 50) != numbered_page(1, 6, 50)
}

test "pages have from one block to the most that were asked for" {
  expect Set.of(some_pages().map(page => Int(page.blocks.size))) == Set.of([1, 2, 3, 4, 5, 6, 7, 8])
}

test "pages have deep nesting, empty blocks, negative margins and each kind of length" {
  pages = some_pages()
  blocks = pages.flat_map(page => page.blocks)
  expect blocks.any(block => block.depth >= 4)
  expect blocks.any(block => block.top.margin < 0) and blocks.any(block => block.bottom.margin < 0)
  for length in Length.all {
    expect blocks.any(block => block.get(length) > 0) == (length is not :height | :min_height)
  }

  expect pages.any(page => layout.lay_out(page).any(position => position.top == position.bottom))
}

test "the new layout agrees with the CSS model on generated pages" {
  for number in 1..=2000 {
    page = numbered_page(1, number, 20)
    expect layout.lay_out(page) == css_model.lay_out(page.blocks)
  }
}
