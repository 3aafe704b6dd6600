import ./samples { block }

test "a block's edges surround its children's, and each names its twin" {
  edges = of(Page { blocks: [block(), block(depth: 1), block(depth: 2), block(depth: 1), block()] })
  expect edges.map(edge => "{edge.end} {edge.owner}").join(", ")
    == "top 0, top 1, top 2, bottom 2, bottom 1, top 3, bottom 3, bottom 0, top 4, bottom 4"
  expect edges.map(edge => edge.twin) == [7, 4, 3, 2, 1, 6, 5, 0, 9, 8]
}
