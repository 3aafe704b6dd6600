import ./samples { disagree }

test "each page that disagrees is counted once, under the example that it prunes to" {
  (seed, extended) = (each(1, 2, -3), each(false, true))
  var pruned = List<(Int, Page)>()
  for number in 1..=100 {
    page = generate.numbered_page(seed, number, 10, extended)
    if not disagree(page.blocks) { continue }

    mismatch = Mismatch.find(page) else panic("a mismatch was missed")
    pruned.push((number, prune.prune(mismatch).page()))
  }

  examples = run(seed, 100, 10, extended)
  expect 0 < pruned.size < 100
  expect examples.sum(example => example.page_count) == pruned.size
  expect examples.map(example => -example.page_count).is_sorted()
  for example in examples {
    sources = pruned.filter(((_, page)) => page == example.mismatch.page())
    expect example.page_count == sources.size and example.first_page == sources[0].0
    expect disagree(example.mismatch.page().blocks)
  }
}

test "one block has too few margins to go wrong" { expect run(1, 500, 1).is_empty() }

test "examples that tie are listed in the order that they were first seen" {
  examples = run(1, 100, 12)
  var ties = 0
  for at in 1..examples.size {
    if examples[at - 1].page_count != examples[at].page_count { continue }

    expect examples[at - 1].first_page < examples[at].first_page
    ties += 1
  }

  expect ties > 0
}
