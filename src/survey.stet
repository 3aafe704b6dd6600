// Compares the two versions on many generated pages, and prunes every mismatch.
import ./comparison { Mismatch }
import ./generate { Count }
import ./page { Page }
import ./prune

// Many pages prune to the same example, so it's kept once.
pub data Example {
  mismatch: Mismatch,
  first_page: Int,  // The number of the first page that was pruned to it.
  page_count: Int = 0,
}

// Tries the pages numbered from 1 to `pages`, and returns the commonest examples first.
pub fn run(seed: Int, pages: Count, most_blocks: Count) -> List<Example> {
  var examples = Map<Page, Example>()
  for number in 1..=pages {
    found = Mismatch.find(generate.numbered_page(seed, number, most_blocks)) else continue
    mismatch = prune.prune(found)
    edit example = examples.get_or_insert(mismatch.page(), Example { mismatch, first_page: number })
    example.page_count += 1
  }

  examples.values().sorted_by(example => -example.page_count)
}
