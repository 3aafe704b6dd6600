// The rules for where a page's edges go, which layout.stet is proved to follow. They leave each
// edge just one level. They use none of the layout's helpers, so a slip in one can't change them.
import ./edges { Edge, Group }
import ./gaps
import ./page { Block, Position }

// Whether every edge has the level that these rules give it.
pub spec fn is_placed(page_edges: [Edge], groups: [Group], levels: [Int]) -> Bool {
  every index, group in groups {
    group.to <= min(page_edges.size, levels.size)
      and is_group_placed(
        page_edges,
        group,
        levels[..group.to],
        start_after(page_edges, groups[..index], levels[..group.from]),
      )
  }
}

pub spec fn is_group_placed(page_edges: [Edge], group: Group, levels: [Int], start: Int) -> Bool {
  require group.to == levels.size <= page_edges.size

  every at in group.from..group.to {
    levels[at] == level(page_edges, group, levels[..group.from], start, at)
  }
}

// The level that these positions give each edge.
pub spec fn levels_in(page_edges: [Edge], positions: [Position]) -> [Int] {
  page_edges.map(edge => {
    position = positions.get(edge.owner) else Position { top: 0, bottom: 0 }
    if edge.end is :top { position.top } else { position.bottom }
  })
}

// Where the solid thing below the last of these groups ends, and so where the next gap starts. The
// first gap starts at the page's top.
pub spec fn start_after(page_edges: [Edge], groups: [Group], levels: [Int]) -> Int {
  last = groups.last() else return 0
  if last.to >= page_edges.size { return 0 }  // No gap comes next.

  above = levels.first_items(last.from)
  start = start_after(page_edges, groups[..groups.size - 1], above)
  gap_top(page_edges, above, start, last.to)
    + gap(page_edges, last.from, last.to)
    + solid(page_edges[last.to - 1], page_edges[last.to])
}

// The height of the borders, padding and text between two margins that follow one another.
pub spec fn solid(above: Edge, below: Edge) -> Int {
  (if above.end is :top { head(above.block) } else { 0 })
    + if below.end is :bottom { below.block.bottom.padding + below.block.bottom.border } else { 0 }
}

// The height of what comes before a block's children.
pub spec fn head(block: Block) -> Int { block.top.border + block.top.padding + block.text }

// The height of a block's own borders and padding.
pub spec fn frame(block: Block) -> Int {
  block.top.border + block.top.padding + block.bottom.padding + block.bottom.border
}

pub spec fn margins(page_edges: [Edge]) -> [i32] {
  page_edges.map(edge => if edge.end is :top {
    edge.block.top.margin
  } else {
    edge.block.bottom.margin
  })
}

// The gap that the margins of the edges at from..to merge into.
pub spec fn gap(page_edges: [Edge], from: Int, to: Int) -> Int {
  require 0 <= from <= to <= page_edges.size

  gaps.merged(margins(page_edges[from..to]))
}

// Where a gap begins, going by its edges before `to`. That's `start`, unless a block that ends in
// it has to be held open, to leave room for its frame. `above` has the levels of the edges above
// the gap.
pub spec fn gap_top(page_edges: [Edge], above: [Int], start: Int, to: Int) -> Int {
  require to <= page_edges.size

  if to <= above.size { return start }
  edge = page_edges[to - 1]
  so_far = gap_top(page_edges, above, start, to - 1)
  if edge.twin < above.size { max(so_far, above[edge.twin] + frame(edge.block)) } else { so_far }
}

// The level of one of a group's edges, if the solid thing above the group ends at `start`.
pub spec fn level(page_edges: [Edge], group: Group, above: [Int], start: Int, at: Int) -> Int {
  require group.from <= at < group.to <= page_edges.size

  // A block that began above the gap has its bottom at the gap's top.
  if page_edges[at].twin < group.from { return gap_top(page_edges, above, start, at + 1) }

  // Any other edge goes with the outermost block around it that begins in the gap. If that's empty,
  // it sits below the margins before its own bottom one, and otherwise below them all.
  earlier = page_edges[group.from..at]
  outer = group.from + (earlier.find_where(edge => edge.twin >= at) else earlier.size)
  until = page_edges[outer].twin.clamp(group.from, group.to)
  gap_top(page_edges, above, start, until) + gap(page_edges, group.from, until)
}

// All the edges in an outermost block that begins in the gap share its level.
pub proof fn level_inside(page_edges: [Edge], group: Group, above: [Int], start: Int, outer: Int) {
  require edges.is_nested(page_edges)
  require above.size == group.from <= outer < group.to <= page_edges.size
  require page_edges[outer].twin > outer
  require every at in group.from..outer { page_edges[at].twin < outer }

  spec until = min(page_edges[outer].twin, group.to)
  spec end = min(page_edges[outer].twin + 1, group.to)
  claim gap_top(page_edges, above, start, end) == gap_top(page_edges, above, start, outer)
  claim every at in outer..end {
    level(page_edges, group, above, start, at)
      == gap_top(page_edges, above, start, outer) + gap(page_edges, group.from, until)
  }
}

// Each block that has ended has room for its own borders and padding.
pub spec fn has_room(page_edges: [Edge], levels: [Int]) -> Bool {
  levels.size <= page_edges.size and every at in 0..levels.size {
    edge = page_edges[at]
    if edge.twin < at { levels[at] - levels[edge.twin] >= frame(edge.block) }
  }
}

pub proof fn room_is_kept(page_edges: [Edge], group: Group, levels: [Int], start: Int) {
  require edges.is_paired(page_edges)
    and edges.twins_match(page_edges)
    and edges.is_nested(page_edges)
  require group.to == levels.size <= page_edges.size
  require every at in group.from + 1..group.to { solid(page_edges[at - 1], page_edges[at]) == 0 }
  require is_group_placed(page_edges, group, levels, start)
  require has_room(page_edges, levels[..group.from])

  claim has_room(page_edges, levels)

  // A block that begins and ends in one group has no borders or padding, and no height.
  prove every at in group.from..group.to {
    top = page_edges[at].twin
    if group.from <= top < at {
      frame(page_edges[at].block) == 0 and levels[at] == levels[top]
    }
  } by {
    spec top = page_edges[at].twin
    if group.from <= top < at { prove solid(page_edges[top], page_edges[top + 1]) == 0 }
  }
}

// A top margin that has something solid on both sides is a whole gap by itself.
pub proof fn lone_margin_is_kept(page_edges: [Edge], groups: [Group], levels: [Int], at: Int) {
  require edges.is_paired(page_edges)
    and edges.twins_match(page_edges)
    and edges.is_nested(page_edges)
  require not groups.is_empty()
    and groups[0].from == 0
    and groups[groups.size - 1].to == page_edges.size
  require every index in 1..groups.size { groups[index - 1].to == groups[index].from }
  require is_placed(page_edges, groups, levels)
  require every group in groups {
    every inner in group.from + 1..group.to { solid(page_edges[inner - 1], page_edges[inner]) == 0 }
  }

  require 0 < at < page_edges.size
  require page_edges[at - 1].end is :top and head(page_edges[at - 1].block) > 0
  require page_edges[at].end is :top and head(page_edges[at].block) > 0

  claim levels[at]
    == levels[at - 1] + head(page_edges[at - 1].block) + page_edges[at].block.top.margin

  spec index = groups.find_where(group => at <= group.to) else 0
  prove groups[index].to == at
  prove groups[index + 1].from == at and groups[index + 1].to == at + 1
  spec from = groups[index].from
  spec start = start_after(page_edges, groups[..index], levels[..from])
  prove levels[..at][..from] == levels[..from] and levels[..at + 1][..at] == levels[..at]
  prove levels[at - 1] == level(page_edges, groups[index], levels[..from], start, at - 1)
  spec next = levels[at - 1] + head(page_edges[at - 1].block)
  prove start_after(page_edges, groups[..index + 1], levels[..at]) == next
  prove gap(page_edges, at, at + 1) == page_edges[at].block.top.margin
  prove levels[at] == level(page_edges, groups[index + 1], levels[..at], next, at)
}
