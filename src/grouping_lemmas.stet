// What follows from the way that edges are grouped, for flow roots, heights and border-box.
part of grouping

// Each group is either all inside a flow root, or has nothing from inside it. The root's own
// margins count as outside.
pub proof fn flow_roots_keep_margins_in(page: Page) {
  spec page_edges = edges.of(page)
  claim every group in groups(page_edges) {
    every top, root in page_edges {
      if root.end is :top and root.block.is_flow_root {
        (top < group.from and group.to <= root.twin)
          or group.to <= top + 1
          or root.twin <= group.from
      }
    }
  }
}

// Both margins of a block are never in one group if it's a flow root, or has a height above zero.
pub proof fn solid_blocks_are_never_empty(page: Page) {
  spec page_edges = edges.of(page)
  claim every group in groups(page_edges) {
    every edge in page_edges[group.from..group.to] {
      if group.from <= edge.twin < group.to {
        not edge.block.is_flow_root
          and edge.block.min_height == 0
          and (edge.block.height else 0) == 0
      }
    }
  }
}

// Giving border-box to any blocks, or taking it away, leaves every margin in the same group.
pub proof fn border_box_never_changes_groups(one: Page, other: Page) {
  require one.blocks.size == other.blocks.size
  require every at, block in one.blocks { is_alike(block, other.blocks[at]) }

  spec (a, b) = (edges.of(one), edges.of(other))
  claim groups(a) == groups(b)
  claim every at, edge in a { edge.owner == b[at].owner and edge.end == b[at].end }

  prove every at in 0..a.size { a[at].end == b[at].end } by {
    prove edges.belongs(a, one.blocks, at) and edges.belongs(b, other.blocks, at)
  }

  edges.same_twins(a, b, a.size)
  prove every at in 0..a.size { a[at].owner == b[at].owner }
  same_groups(a, b, min(groups(a).size, groups(b).size))
}

// The blocks are the same, apart from border-box.
spec fn is_alike(one: Block, other: Block) -> Bool {
  Block { ..one, is_border_box: other.is_border_box } == other
}

proof fn same_groups(a: [Edge], b: [Edge], count: Size) {
  require a.size == b.size
  require every at, edge in a {
    edge.end == b[at].end and edge.twin == b[at].twin and is_alike(edge.block, b[at].block)
  }

  require count <= min(groups(a).size, groups(b).size)

  claim every at in 0..count { groups(a)[at] == groups(b)[at] }

  if count > 0 { same_groups(a, b, count - 1) }
}
