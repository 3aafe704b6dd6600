import ./page { Side }
import ./samples { block }

fn grouped_margins(blocks: List<Block>) -> List<List<i32>> {
  page_edges = edges.of(Page { blocks })
  groups(page_edges).map(group => group.margins(page_edges))
}

expect grouped_margins([]) == []

test "a group runs out of a parent, through an empty block and into another parent" {
  blocks = [
    block(top: 1, bottom: 4),
    block(top: 2, bottom: 3, text: 10, depth: 1),
    block(top: 5, bottom: 6),
    block(top: 7, bottom: 10),
    block(top: 8, bottom: 9, text: 10, depth: 1),
  ]
  expect grouped_margins(blocks) == [[1, 2], [3, 4, 5, 6, 7, 8], [9, 10]]
}

test "one pixel of border or padding is a barrier, on its own side only" {
  barrier = each(Side { border: 1 }, Side { padding: 1 })
  parent = block(top: 1, bottom: 4)
  child = block(top: 2, bottom: 3, depth: 1)
  expect grouped_margins([parent, child]) == [[1, 2, 3, 4]]
  expect grouped_margins([Block { ..parent, top: Side { ..barrier, margin: 1 } }, child])
    == [[1], [2, 3, 4]]
  expect grouped_margins([Block { ..parent, bottom: Side { ..barrier, margin: 4 } }, child])
    == [[1, 2, 3], [4]]
}

test "a flow root is a barrier on both sides, even with nothing inside it" {
  root = Block { ..block(top: 1, bottom: 4), is_flow_root: true }
  after = block(top: 5, bottom: 6)
  expect grouped_margins([root, block(top: 2, bottom: 3, depth: 1), after])
    == [[1], [2, 3], [4, 5, 6]]
  expect grouped_margins([root, after]) == [[1], [4, 5, 6]]
}

test "a minimum only stops a group that would go right through its block" {
  parent = Block { ..block(top: 1, bottom: 4), min_height: 1 }
  expect grouped_margins([parent]) == [[1], [4]]
  expect grouped_margins([parent, block(top: 2, bottom: 3, depth: 1)]) == [[1, 2, 3], [4]]
  expect grouped_margins([parent, block(top: 2, bottom: 3, text: 1, depth: 1)]) == [[1, 2], [3, 4]]
}

test "a height stops its last child's margin, unless it's zero and the block is empty" {
  flat = Block { ..block(top: 1, bottom: 4), height: 0 }
  (empty, solid) = (block(top: 2, bottom: 3, depth: 1), block(top: 2, bottom: 3, text: 1, depth: 1))
  expect grouped_margins([flat, empty]) == [[1, 2, 3, 4]]
  expect grouped_margins([flat, solid]) == [[1, 2], [3], [4]]
  expect grouped_margins([Block { ..flat, text: 1 }, empty]) == [[1], [2, 3], [4]]
  expect grouped_margins([Block { ..flat, height: 1 }, empty]) == [[1, 2, 3], [4]]
  expect grouped_margins([Block { ..flat, min_height: 1 }, empty]) == [[1, 2, 3], [4]]
}
