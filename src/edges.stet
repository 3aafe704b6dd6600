// Lists a page's top and bottom edges in the order that they're met going down it, and gathers them
// into groups whose margins touch.
import ./page { Block, Page }

pub type End = top | bottom

pub data Edge {
  owner: Size,  // The block's index in the page.
  block: Block,
  end: End,
  twin: Size,  // The index of the block's other edge.
}

pub fn Edge.margin(self) -> i32 {
  match @end {
    :top => @block.top.margin
    :bottom => @block.bottom.margin
  }
}

// The height of what's solid between this edge's margin and the next edge's.
pub fn solid_between(above: Edge, below: Edge) -> Int {
  under = if above.end is :top { above.block.top.barrier() + above.block.text } else { 0 }
  over = if below.end is :bottom { below.block.bottom.barrier() } else { 0 }
  under + over
}

// A block that begins inside another also ends inside it.
pub spec fn is_nested(edges: [Edge]) -> Bool {
  every at, edge in edges {
    edge.twin < edges.size
      and every inner in at + 1..edge.twin + 1 { at <= edges[inner].twin < edge.twin }
  }
}

// Each edge is its twin's twin, and isn't its own.
pub spec fn is_paired(edges: [Edge]) -> Bool {
  every at, edge in edges {
    edge.twin != at and edge.twin < edges.size and edges[edge.twin].twin == at
  }
}

// Twins are the top and then the bottom of the same block.
pub spec fn twins_match(edges: [Edge]) -> Bool {
  every at, edge in edges {
    edge.twin < edges.size
      and edges[edge.twin].block == edge.block
      and (edge.end is :top) == (at < edge.twin)
  }
}

// No block that has ended began on the other side of a block that's still open.
spec fn none_cross(edges: [Edge], open: [Size]) -> Bool {
  (every later in 0..open.size {
    every earlier in 0..later { open[earlier] < open[later] }
  })
    and every top in open {
      top < edges.size
        and (every at in 0..top { edges[at].twin < top })
        and every at in top + 1..edges.size { edges[at].twin > top }
    }
}

// Where a block's top edge comes. Above it are both edges of each earlier block, except for the
// bottoms of those that it's inside.
pub spec fn top_index(blocks: [Block], owner: Int) -> Int {
  require 0 <= owner < blocks.size

  2 * owner - blocks[owner].depth
}

// Each block has a top edge in its place.
pub spec fn has_tops(edges: [Edge], blocks: [Block]) -> Bool {
  every owner in 0..blocks.size {
    at = top_index(blocks, owner)
    0 <= at < edges.size and edges[at].owner == owner and edges[at].end is :top
  }
}

// The edge is either its block's one top edge, or the bottom edge that's paired with that.
pub spec fn belongs(edges: [Edge], blocks: [Block], at: Int) -> Bool {
  require 0 <= at < edges.size

  edge = edges[at]
  edge.owner < blocks.size
    and edge.block == blocks[edge.owner]
    and edge.twin < edges.size
    and edges[edge.twin].twin == at
    and edges[edge.twin].owner == edge.owner
    and (edge.end is :top) == (at <= edge.twin)
    and min(at, edge.twin) == top_index(blocks, edge.owner)
}

pub fn of(page: Page) -> List<Edge> {
  // Only one list meets all of these.
  claim result.size == 2 * page.blocks.size
  claim has_tops(result, page.blocks)
  claim every at in 0..result.size { belongs(result, page.blocks, at) }
  claim is_paired(result) and twins_match(result) and is_nested(result)

  var edges = List<Edge>(), open = List<Size>()
  for owner, block in page.blocks {
    invariant is_nested(edges) and none_cross(edges, open)
    invariant open.size == if owner < page.blocks.size { page.blocks[owner].depth } else { 0 }
    invariant edges.size == 2 * owner - open.size
    invariant every at in 0..edges.size { belongs(edges, page.blocks, at) }
    invariant every at, edge in edges { (edge.twin == at) == open.has(at) }

    open.push(edges.size)
    edges.push(Edge { owner, block, end: :top, twin: edges.size })  // Closing it sets the twin.

    next_depth = page.blocks.get(owner + 1)?.depth else 0
    while open.size > next_depth {
      invariant is_nested(edges) and none_cross(edges, open)

      top = open.remove(open.size - 1)
      edges[top].twin = edges.size
      edges.push(Edge { ..edges[top], end: :bottom, twin: top })
    }
  }

  edges
}

// The edges at from..to.
pub data Group { from: Size, to: Size } where from < to

// A top margin has its block's border, padding and text below it, and a bottom margin has its
// block's padding and border above it. A flow root counts as having padding on both sides. The
// group that `above` is in begins at the edge `from`.
pub spec fn touch(above: Edge, below: Edge, from: Int) -> Bool {
  (above.end is :bottom
      or (above.block.top.border == 0 and above.block.top.padding == 0 and above.block.text == 0))
    and (below.end is :top or (below.block.bottom.border == 0 and below.block.bottom.padding == 0))
    and (above.end is :bottom or not above.block.is_flow_root)
    and (below.end is :top or not below.block.is_flow_root)
    and (below.end is :top or heights_allow(below.block, has_top_margin: below.twin >= from))
}

// Whether a block's heights let its bottom margin join the group above it. If its top margin is in
// that group, the block would have to be empty, and otherwise its content has to set its height.
spec fn heights_allow(block: Block, has_top_margin: Bool) -> Bool {
  if has_top_margin {
    block.min_height == 0 and (block.height is none or block.height == some(0))
  } else {
    block.height is none
  }
}

// Whether the group that began at the edge `from` ends between these two edges.
fn is_barrier_between(above: Edge, below: Edge, from: Size) -> Bool {
  if solid_between(above, below) > 0 { return true }
  if above.end is :top and above.block.is_flow_root { return true }
  if below.end is :top { return false }
  if below.block.is_flow_root { return true }

  // A group that has come all the way from this block's top goes through a height of zero too.
  if below.twin >= from { below.block.larger_height() > 0 } else { below.block.height is not none }
}

pub fn groups(edges: [Edge]) -> List<Group> {
  // Each edge is in exactly one group.
  claim if result.is_empty() {
    edges.is_empty()
  } else {
    result[0].from == 0 and result[result.size - 1].to == edges.size
  }

  claim every at in 1..result.size { result[at - 1].to == result[at].from }
  claim every group in result { group.to <= edges.size }

  // No group has a barrier inside it.
  claim every group in result {
    every at in group.from + 1..group.to { touch(edges[at - 1], edges[at], group.from) }
  }

  // Nothing else ends a group.
  claim every group in result {
    group.to == edges.size or not touch(edges[group.to - 1], edges[group.to], group.from)
  }

  var found = List<Group>(), from = 0
  for at, edge in edges {
    to = at + 1
    if to == edges.size or is_barrier_between(edge, edges[to], from) {
      found.push(Group { from, to })
      from = to
    }
  }

  found
}

pub fn Group.margins(self, edges: [Edge]) -> List<i32> {
  claim result.size == @to - @from
  claim every at, edge in edges[@from..@to] {
    result[at] == if edge.end is :top { edge.block.top.margin } else { edge.block.bottom.margin }
  }

  edges[@from..@to].map(edge => edge.margin())
}

// Each group is either all inside a flow root, or has nothing from inside it. The root's own
// margins count as outside.
pub proof fn flow_roots_keep_margins_in(page: Page) {
  spec edges = of(page)
  claim every group in groups(edges) {
    every top, root in edges {
      if root.end is :top and root.block.is_flow_root {
        (top < group.from and group.to <= root.twin)
          or group.to <= top + 1
          or root.twin <= group.from
      }
    }
  }
}

// Both margins of a block are never in one group if it's a flow root, or has a height above zero.
pub proof fn solid_blocks_are_never_empty(page: Page) {
  spec edges = of(page)
  claim every group in groups(edges) {
    every edge in edges[group.from..group.to] {
      if group.from <= edge.twin < group.to {
        not edge.block.is_flow_root
          and edge.block.min_height == 0
          and (edge.block.height else 0) == 0
      }
    }
  }
}

// Giving border-box to any blocks, or taking it away, leaves every margin in the same group.
pub proof fn border_box_never_changes_groups(one: Page, other: Page) {
  require one.blocks.size == other.blocks.size
  require every at, block in one.blocks { is_alike(block, other.blocks[at]) }

  spec (a, b) = (of(one), of(other))
  claim groups(a) == groups(b)
  claim every at, edge in a { edge.owner == b[at].owner and edge.end == b[at].end }

  prove every at in 0..a.size { a[at].end == b[at].end } by {
    prove belongs(a, one.blocks, at) and belongs(b, other.blocks, at)
  }

  same_twins(a, b, a.size)
  prove every at in 0..a.size { a[at].owner == b[at].owner }
  same_groups(a, b, min(groups(a).size, groups(b).size))
}

// The blocks are the same, apart from border-box.
spec fn is_alike(one: Block, other: Block) -> Bool {
  Block { ..one, is_border_box: other.is_border_box } == other
}

// A row of tops and bottoms can only be paired off in one way.
proof fn same_twins(a: [Edge], b: [Edge], count: Size) {
  require count <= a.size == b.size
  require is_paired(a) and twins_match(a) and is_nested(a)
  require is_paired(b) and twins_match(b) and is_nested(b)
  require every at in 0..a.size { a[at].end == b[at].end }

  claim every at in 0..count {
    if a[at].end is :bottom { a[at].twin == b[at].twin }
  }

  if count > 0 { same_twins(a, b, count - 1) }
}

proof fn same_groups(a: [Edge], b: [Edge], count: Size) {
  require a.size == b.size
  require every at, edge in a {
    edge.end == b[at].end and edge.twin == b[at].twin and is_alike(edge.block, b[at].block)
  }

  require count <= min(groups(a).size, groups(b).size)

  claim every at in 0..count { groups(a)[at] == groups(b)[at] }

  if count > 0 { same_groups(a, b, count - 1) }
}
