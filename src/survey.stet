// Compares the two versions on many generated pages, and prunes every mismatch.
import ./comparison { Mismatch }
import ./generate { BlockCount, Count }
import ./layout
import ./old_engine { OldEngine }
import ./page { Page }
import ./prune

// Many pages prune to the same example, so it's kept once.
pub data Example {
  mismatch: Mismatch,
  first_page: Int,  // The number of the first page that was pruned to it.
  page_count: Int = 0,
}

// Returns what the page prunes to, or none if the two versions agree on it.
fn try_page(page: Page) -> Mismatch? {
  claim any OldEngine.lay_out(blocks) returned positions {
    blocks == page.blocks and (result is none) == (positions == layout.lay_out(page))
  }

  claim if result is some(mismatch) {
    any prune.prune(found) returned pruned { found.comparison.page == page and pruned == mismatch }
  }

  prune.prune(try Mismatch.find(page))
}

// What each page that has been tried was pruned to, if anything.
spec fn outcomes() -> [Page?] {
  try_page.calls.map(call => if call.result is some(some(mismatch)) {
    some(mismatch.comparison.page)
  } else {
    none
  })
}

spec fn Example.page(self) -> Page { @mismatch.comparison.page }

// The example has the right count of pages, and the right number for the first of them.
spec fn Example.is_counted(self, tried: [Page?]) -> Bool {
  @page_count == tried.count(outcome => outcome == some(@page()))
    and tried.find_where(outcome => outcome == some(@page())) == some(@first_page - 1)
}

// Tries the pages numbered from 1 to `pages`, and returns the commonest examples first.
pub fn run(
  seed: Int,
  pages: Count,
  most_blocks: BlockCount,
  extended: Bool = false,
) -> List<Example> {
  // Each page is tried once, in order.
  claim try_page.calls.size == pages
  claim before try_page(page) {
    page == generate.numbered_page(seed, try_page.calls.size + 1, most_blocks, extended)
  }

  // Each mismatch is counted once, under the example that it prunes to, and nothing else is.
  claim every outcome in outcomes() {
    if outcome is some(page) {
      any example in result { example.page() == page }
    }
  }

  claim every example in result { example.is_counted(outcomes()) }
  claim result.sum(example => example.page_count)
    == outcomes().count(outcome => outcome is not none)

  // The commonest come first, and a tie goes to the one that was seen first.
  claim every at in 1..result.size {
    (earlier, later) = (result[at - 1], result[at])
    earlier.page_count > later.page_count
      or (earlier.page_count == later.page_count and earlier.first_page <= later.first_page)
  }

  var examples = Map<Page, Example>()
  for number in 1..=pages {
    invariant try_page.calls.size == number - 1
    invariant every page, example in examples {
      example.page() == page and example.is_counted(outcomes())
    }

    invariant every outcome in outcomes() {
      if outcome is some(page) { examples.has(page) }
    }

    invariant examples.values().sum(example => example.page_count)
      == outcomes().count(outcome => outcome is not none)

    mismatch = try_page(generate.numbered_page(seed, number, most_blocks, extended)) else continue
    edit example = examples.get_or_insert(mismatch.page(), Example { mismatch, first_page: number })
    example.page_count += 1
  }

  found = examples.values()
  prove every example in found { example.is_counted(outcomes()) }
  prove every outcome in outcomes() {
    if outcome is some(page) {
      any example in found { example.page() == page }
    }
  }

  found.sorted_by(example => (-example.page_count, example.first_page))
}
