// Gathers a page's edges into groups whose margins touch. A barrier is whatever ends a group: a
// border, padding, text, the inside of a flow root's edge, or a height that keeps margins apart.
part grouping_lemmas

import ./edges { Edge }
import ./page { Block, Page }

// The edges at from..to.
pub data Group { from: Size, to: Size } where from < to

// A top margin has its block's border, padding and text below it, and a bottom margin has its
// block's padding and border above it. A flow root counts as having padding on both sides. The
// group that `above` is in begins at the edge `from`.
pub spec fn touch(above: Edge, below: Edge, from: Int) -> Bool {
  (above.end is :bottom
      or (above.block.top.border == 0 and above.block.top.padding == 0 and above.block.text == 0))
    and (below.end is :top or (below.block.bottom.border == 0 and below.block.bottom.padding == 0))
    and (above.end is :bottom or not above.block.is_flow_root)
    and (below.end is :top or not below.block.is_flow_root)
    and (below.end is :top or heights_allow(below.block, has_top_margin: below.twin >= from))
}

// Whether a block's heights let its bottom margin join the group above it. If its top margin is in
// that group, the block would have to be empty, and otherwise its content has to set its height.
spec fn heights_allow(block: Block, has_top_margin: Bool) -> Bool {
  if has_top_margin {
    block.min_height == 0 and (block.height is none or block.height == some(0))
  } else {
    block.height is none
  }
}

// Whether the group that began at the edge `from` ends between these two edges.
fn is_barrier_between(above: Edge, below: Edge, from: Size) -> Bool {
  if edges.solid_between(above, below) > 0 { return true }
  if above.end is :top and above.block.is_flow_root { return true }
  if below.end is :top { return false }
  if below.block.is_flow_root { return true }

  // A group that has come all the way from this block's top goes through a height of zero too.
  if below.twin >= from { below.block.larger_height() > 0 } else { below.block.height is not none }
}

pub fn groups(page_edges: [Edge]) -> List<Group> {
  // Each edge is in exactly one group.
  claim if result.is_empty() {
    page_edges.is_empty()
  } else {
    result[0].from == 0 and result[result.size - 1].to == page_edges.size
  }

  claim every at in 1..result.size { result[at - 1].to == result[at].from }
  claim every group in result { group.to <= page_edges.size }

  // No group has a barrier inside it.
  claim every group in result {
    every at in group.from + 1..group.to { touch(page_edges[at - 1], page_edges[at], group.from) }
  }

  // Nothing else ends a group.
  claim every group in result {
    group.to == page_edges.size
      or not touch(page_edges[group.to - 1], page_edges[group.to], group.from)
  }

  var found = List<Group>(), from = 0
  for at, edge in page_edges {
    to = at + 1
    if to == page_edges.size or is_barrier_between(edge, page_edges[to], from) {
      found.push(Group { from, to })
      from = to
    }
  }

  found
}

pub fn Group.margins(self, page_edges: [Edge]) -> List<i32> {
  claim result.size == @to - @from
  claim every at, edge in page_edges[@from..@to] {
    result[at] == if edge.end is :top { edge.block.top.margin } else { edge.block.bottom.margin }
  }

  page_edges[@from..@to].map(edge => edge.margin())
}
