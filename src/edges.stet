// Lists a page's top and bottom edges in the order that they're met going down it.
import ./page { Block, Page }

pub type End = top | bottom

pub data Edge {
  owner: Size,  // The block's index in the page.
  block: Block,
  end: End,
  twin: Size,  // The index of the block's other edge.
}

pub fn Edge.margin(self) -> i32 {
  match @end {
    :top => @block.top.margin
    :bottom => @block.bottom.margin
  }
}

// The height of what's solid between this edge's margin and the next edge's.
pub fn solid_between(above: Edge, below: Edge) -> Int {
  under = if above.end is :top { above.block.top.thickness() + above.block.text } else { 0 }
  over = if below.end is :bottom { below.block.bottom.thickness() } else { 0 }
  under + over
}

// The edges pair off into the tops and bottoms of blocks, like brackets.
pub spec fn is_well_formed(edges: [Edge]) -> Bool {
  is_paired(edges) and twins_match(edges) and is_nested(edges)
}

// A block that begins inside another also ends inside it.
pub spec fn is_nested(edges: [Edge]) -> Bool {
  every at, edge in edges {
    edge.twin < edges.size
      and every inner in at + 1..edge.twin + 1 { at <= edges[inner].twin < edge.twin }
  }
}

// Each edge is its twin's twin, and isn't its own.
pub spec fn is_paired(edges: [Edge]) -> Bool {
  every at, edge in edges {
    edge.twin != at and edge.twin < edges.size and edges[edge.twin].twin == at
  }
}

// Twins are the top and then the bottom of the same block.
spec fn twins_match(edges: [Edge]) -> Bool {
  every at, edge in edges {
    edge.twin < edges.size
      and edges[edge.twin].block == edge.block
      and (edge.end is :top) == (at < edge.twin)
  }
}

// No block that has ended began on the other side of a block that's still open.
spec fn none_cross(edges: [Edge], open: [Size]) -> Bool {
  (every later in 0..open.size {
    every earlier in 0..later { open[earlier] < open[later] }
  })
    and every top in open {
      top < edges.size
        and (every at in 0..top { edges[at].twin < top })
        and every at in top + 1..edges.size { edges[at].twin > top }
    }
}

// Where a block's top edge comes. Above it are both edges of each earlier block, except for the
// bottoms of those that it's inside.
pub spec fn top_index(blocks: [Block], owner: Int) -> Int {
  require 0 <= owner < blocks.size

  2 * owner - blocks[owner].depth
}

// Each block has a top edge in its place.
pub spec fn has_tops(edges: [Edge], blocks: [Block]) -> Bool {
  every owner in 0..blocks.size {
    at = top_index(blocks, owner)
    0 <= at < edges.size and edges[at].owner == owner and edges[at].end is :top
  }
}

// The edge is either its block's one top edge, or the bottom edge that's paired with that.
pub spec fn belongs(edges: [Edge], blocks: [Block], at: Int) -> Bool {
  require 0 <= at < edges.size

  edge = edges[at]
  edge.owner < blocks.size
    and edge.block == blocks[edge.owner]
    and edge.twin < edges.size
    and edges[edge.twin].twin == at
    and edges[edge.twin].owner == edge.owner
    and (edge.end is :top) == (at <= edge.twin)
    and min(at, edge.twin) == top_index(blocks, edge.owner)
}

pub fn of(page: Page) -> List<Edge> {
  // Only one list meets all of these.
  claim result.size == 2 * page.blocks.size
  claim has_tops(result, page.blocks)
  claim every at in 0..result.size { belongs(result, page.blocks, at) }
  claim is_well_formed(result)

  var edges = List<Edge>(), open = List<Size>()
  for owner, block in page.blocks {
    invariant is_nested(edges) and none_cross(edges, open)
    invariant open.size == if owner < page.blocks.size { page.blocks[owner].depth } else { 0 }
    invariant edges.size == 2 * owner - open.size
    invariant every at in 0..edges.size { belongs(edges, page.blocks, at) }
    invariant every at, edge in edges { (edge.twin == at) == open.has(at) }

    open.push(edges.size)
    edges.push(Edge { owner, block, end: :top, twin: edges.size })  // Closing it sets the twin.

    next_depth = page.blocks.get(owner + 1)?.depth else 0
    while open.size > next_depth {
      invariant is_nested(edges) and none_cross(edges, open)

      top = open.remove(open.size - 1)
      edges[top].twin = edges.size
      edges.push(Edge { ..edges[top], end: :bottom, twin: top })
    }
  }

  edges
}

// A row of tops and bottoms can only be paired off in one way.
pub proof fn same_twins(a: [Edge], b: [Edge], count: Size) {
  require count <= a.size == b.size
  require is_well_formed(a) and is_well_formed(b)
  require every at in 0..a.size { a[at].end == b[at].end }

  claim every at in 0..count {
    if a[at].end is :bottom { a[at].twin == b[at].twin }
  }

  if count > 0 { same_twins(a, b, count - 1) }
}
