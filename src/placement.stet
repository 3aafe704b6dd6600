// The rules for where a page's edges go, which layout.stet is proved to follow. They leave each
// edge just one level. They use none of the layout's helpers, so a slip in one can't change them.
part placement_lemmas

import ./edges { Edge }
import ./gaps
import ./grouping { Group }
import ./page { Block, Position }

// Whether every edge has the level that these rules give it.
pub spec fn is_placed(page_edges: [Edge], groups: [Group], levels: [Int]) -> Bool {
  every index, group in groups {
    group.to <= min(page_edges.size, levels.size)
      and is_group_placed(
        page_edges,
        group,
        levels[..group.to],
        start_after(page_edges, groups[..index], levels[..group.from]),
      )
  }
}

pub spec fn is_group_placed(page_edges: [Edge], group: Group, levels: [Int], start: Int) -> Bool {
  require group.to == levels.size <= page_edges.size

  every at in group.from..group.to {
    levels[at] == level(page_edges, group, levels[..group.from], start, at)
  }
}

// The level that these positions give each edge.
pub spec fn levels_in(page_edges: [Edge], positions: [Position]) -> [Int] {
  page_edges.map(edge => {
    position = positions.get(edge.owner) else Position { top: 0, bottom: 0 }
    if edge.end is :top { position.top } else { position.bottom }
  })
}

// Where the solid thing below the last of these groups ends, and so where the next gap starts. The
// first gap starts at the page's top.
pub spec fn start_after(page_edges: [Edge], groups: [Group], levels: [Int]) -> Int {
  last = groups.last() else return 0
  if last.to >= page_edges.size { return 0 }  // No gap comes next.

  above = levels.first_items(last.from)
  start = start_after(page_edges, groups[..groups.size - 1], above)
  gap_top(page_edges, above, start, last.to)
    + gap(page_edges, last.from, last.to)
    + solid(page_edges[last.to - 1], page_edges[last.to])
}

// The height of the borders, padding and text between two margins that follow one another.
pub spec fn solid(above: Edge, below: Edge) -> Int {
  (if above.end is :top { head(above.block) } else { 0 })
    + if below.end is :bottom { below.block.bottom.padding + below.block.bottom.border } else { 0 }
}

// The height of what comes before a block's children.
pub spec fn head(block: Block) -> Int { block.top.border + block.top.padding + block.text }

// The height of a block's own borders and padding.
pub spec fn frame(block: Block) -> Int {
  block.top.border + block.top.padding + block.bottom.padding + block.bottom.border
}

pub spec fn margins(page_edges: [Edge]) -> [i32] {
  page_edges.map(edge => if edge.end is :top {
    edge.block.top.margin
  } else {
    edge.block.bottom.margin
  })
}

// The gap that the margins of the edges at from..to merge into.
pub spec fn gap(page_edges: [Edge], from: Int, to: Int) -> Int {
  require 0 <= from <= to <= page_edges.size

  gaps.merged(margins(page_edges[from..to]))
}

// Where a gap begins, going by its edges before `to`. That's `start`, unless a block that ends in
// it has a height, or has to be held open to leave room for its frame and its minimum. `above` has
// the levels of the edges above the gap.
pub spec fn gap_top(page_edges: [Edge], above: [Int], start: Int, to: Int) -> Int {
  require to <= page_edges.size

  if to <= above.size { return start }
  edge = page_edges[to - 1]
  so_far = gap_top(page_edges, above, start, to - 1)
  if edge.twin >= above.size { return so_far }

  without_content = above[edge.twin] + frame(edge.block)
  measured_from = if edge.block.is_border_box { above[edge.twin] } else { without_content }
  held_open = max(without_content, measured_from + edge.block.min_height)
  max(if edge.block.height is some(height) { measured_from + height } else { so_far }, held_open)
}

// The level of one of a group's edges, if the solid thing above the group ends at `start`.
pub spec fn level(page_edges: [Edge], group: Group, above: [Int], start: Int, at: Int) -> Int {
  require group.from <= at < group.to <= page_edges.size

  // A block that began above the gap has its bottom at the gap's top.
  if page_edges[at].twin < group.from { return gap_top(page_edges, above, start, at + 1) }

  // Any other edge goes with the outermost block around it that begins in the gap. If that's empty,
  // it sits below the margins before its own bottom one, and otherwise below them all.
  earlier = page_edges[group.from..at]
  outer = group.from + (earlier.find_where(edge => edge.twin >= at) else earlier.size)
  until = page_edges[outer].twin.clamp(group.from, group.to)
  gap_top(page_edges, above, start, until) + gap(page_edges, group.from, until)
}
