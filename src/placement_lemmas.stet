// What follows from the rules in placement.stet, for the layout's proofs.
part of placement

// All the edges in an outermost block that begins in the gap share its level.
pub proof fn level_inside(page_edges: [Edge], group: Group, above: [Int], start: Int, outer: Int) {
  require edges.is_nested(page_edges)
  require above.size == group.from <= outer < group.to <= page_edges.size
  require page_edges[outer].twin > outer
  require every at in group.from..outer { page_edges[at].twin < outer }

  spec until = min(page_edges[outer].twin, group.to)
  spec end = min(page_edges[outer].twin + 1, group.to)
  claim gap_top(page_edges, above, start, end) == gap_top(page_edges, above, start, outer)
  claim every at in outer..end {
    level(page_edges, group, above, start, at)
      == gap_top(page_edges, above, start, outer) + gap(page_edges, group.from, until)
  }
}

// Each block that has ended has room for its own borders and padding, and the content that its
// heights call for.
pub spec fn has_room(page_edges: [Edge], levels: [Int]) -> Bool {
  levels.size <= page_edges.size and every at in 0..levels.size {
    edge = page_edges[at]
    if edge.twin < at {
      fits(edge.block, levels[at] - levels[edge.twin] - frame(edge.block))
    }
  }
}

pub spec fn fits(block: Block, content: Int) -> Bool {
  taken = if block.is_border_box { frame(block) } else { 0 }
  least = max(block.min_height - taken, 0)
  content >= least and if block.height is some(height) { content == max(height - taken, least) }
}

pub proof fn room_is_kept(page_edges: [Edge], group: Group, levels: [Int], start: Int) {
  require edges.is_well_formed(page_edges)
  require group.to == levels.size <= page_edges.size
  require every at in group.from + 1..group.to { solid(page_edges[at - 1], page_edges[at]) == 0 }
  require every at in group.from + 1..group.to {
    grouping.touch(page_edges[at - 1], page_edges[at], group.from)
  }

  require is_group_placed(page_edges, group, levels, start)
  require has_room(page_edges, levels[..group.from])

  claim has_room(page_edges, levels)

  // A block that begins and ends in one group has no borders or padding, and no height.
  prove every at in group.from..group.to {
    top = page_edges[at].twin
    if group.from <= top < at {
      frame(page_edges[at].block) == 0 and levels[at] == levels[top]
    }
  } by {
    spec top = page_edges[at].twin
    if group.from <= top < at { prove solid(page_edges[top], page_edges[top + 1]) == 0 }
  }
}

// A top margin that has something solid on both sides is a whole gap by itself.
pub proof fn lone_margin_is_kept(page_edges: [Edge], groups: [Group], levels: [Int], at: Int) {
  require edges.is_well_formed(page_edges)
  require not groups.is_empty()
    and groups[0].from == 0
    and groups[groups.size - 1].to == page_edges.size
  require every index in 1..groups.size { groups[index - 1].to == groups[index].from }
  require is_placed(page_edges, groups, levels)
  require every group in groups {
    every inner in group.from + 1..group.to { solid(page_edges[inner - 1], page_edges[inner]) == 0 }
  }

  require 0 < at < page_edges.size
  require page_edges[at - 1].end is :top and head(page_edges[at - 1].block) > 0
  require page_edges[at].end is :top and head(page_edges[at].block) > 0

  claim levels[at]
    == levels[at - 1] + head(page_edges[at - 1].block) + page_edges[at].block.top.margin

  spec index = groups.find_where(group => at <= group.to) else 0
  prove groups[index].to == at
  prove groups[index + 1].from == at and groups[index + 1].to == at + 1
  spec from = groups[index].from
  spec start = start_after(page_edges, groups[..index], levels[..from])
  prove levels[..at][..from] == levels[..from] and levels[..at + 1][..at] == levels[..at]
  prove levels[at - 1] == level(page_edges, groups[index], levels[..from], start, at - 1)
  spec next = levels[at - 1] + head(page_edges[at - 1].block)
  prove start_after(page_edges, groups[..index + 1], levels[..at]) == next
  prove gap(page_edges, at, at + 1) == page_edges[at].block.top.margin
  prove levels[at] == level(page_edges, groups[index + 1], levels[..at], next, at)
}
