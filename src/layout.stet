// The replacement for the old engine. It goes down the page one group of touching margins at a
// time.
import ./edges { Edge }
import ./gaps
import ./grouping { Group }
import ./page { Page, Position }
import ./placement

// Returns the position of each of the page's blocks.
pub fn lay_out(page: Page) -> List<Position> {
  claim result.size == page.blocks.size

  // Every block's top and bottom are exactly where the rules put them.
  spec all_edges = edges.of(page)
  claim placement.is_placed(
    all_edges,
    grouping.groups(all_edges),
    placement.levels_in(all_edges, result),
  )

  // No block is shorter than its own borders and padding.
  claim every at, block in page.blocks {
    result[at].bottom - result[at].top >= placement.frame(block)
  }

  // Whatever is inside a block without border-box, it has at least its minimum of content. If it
  // has a height, it has exactly the larger of the two.
  claim every at, block in page.blocks {
    content = result[at].bottom - result[at].top - placement.frame(block)
    if not block.is_border_box {
      content >= block.min_height
        and if block.height is some(height) { content == max(height, block.min_height) }
    }
  }

  // With border-box, the same goes for the whole block, unless its borders and padding are taller.
  claim every at, block in page.blocks {
    whole = result[at].bottom - result[at].top
    if block.is_border_box {
      whole >= block.min_height
        and if block.height is some(height) {
          whole == max(max(height, block.min_height), placement.frame(block))
        }
    }
  }

  // If a block and its first child each begin with a border, padding or text, the child's top
  // margin is all there, inside its parent. No other margin changes it.
  claim every at in 1..page.blocks.size {
    (parent, child) = (page.blocks[at - 1], page.blocks[at])
    if child.depth > parent.depth and placement.head(parent) > 0 and placement.head(child) > 0 {
      result[at].top == result[at - 1].top + placement.head(parent) + child.top.margin
    }
  } by {
    (parent, child) = (page.blocks[at - 1], page.blocks[at])
    if child.depth > parent.depth and placement.head(parent) > 0 and placement.head(child) > 0 {
      spec top = edges.top_index(page.blocks, at)
      prove top - 1 == edges.top_index(page.blocks, at - 1)
      prove edges.belongs(all_edges, page.blocks, top - 1)
        and edges.belongs(all_edges, page.blocks, top)
      placement.lone_margin_is_kept(
        all_edges,
        grouping.groups(all_edges),
        placement.levels_in(all_edges, result),
        top,
      )
    }
  }

  page_edges = edges.of(page)
  levels = place_edges(page_edges)
  var positions = List.filled(page.blocks.size, Position { top: 0, bottom: 0 })
  for at, edge in page_edges {
    invariant positions.size == page.blocks.size
    invariant every done in 0..at {
      if page_edges[done].end is :top {
        positions[page_edges[done].owner]
          == Position { top: levels[done], bottom: levels[page_edges[done].twin] }
      }
    }

    if edge.end is :top {
      positions[edge.owner] = Position { top: levels[at], bottom: levels[edge.twin] }
    }
  }

  prove placement.levels_in(page_edges, positions) == levels
  positions
}

// Returns each edge's level, which is how far down the page it is.
fn place_edges(page_edges: [Edge]) -> List<Int> {
  proved require edges.is_well_formed(page_edges)

  claim result.size == page_edges.size
  claim placement.is_placed(page_edges, grouping.groups(page_edges), result)
  claim placement.has_room(page_edges, result)

  groups = grouping.groups(page_edges)
  var levels = List<Int>(), y = 0
  for index, group in groups {
    invariant levels.size == if index == 0 { 0 } else { groups[index - 1].to }

    // The groups so far follow the rules, and `y` is the bottom of the last one's gap.
    invariant placement.is_placed(page_edges, groups[..index], levels)
    invariant if index == 0 {
      y == 0
    } else if index < groups.size {
      y + placement.solid(page_edges[levels.size - 1], page_edges[levels.size])
        == placement.start_after(page_edges, groups[..index], levels)
    }

    if group.from > 0 {
      y += edges.solid_between(page_edges[group.from - 1], page_edges[group.from])
    }

    spec (above, start) = (levels, y)
    y = place_group(page_edges, group, y, edit levels)
    proof placement.room_is_kept(page_edges, group, levels, start)
  }

  levels
}

// The level of a block's bottom edge, which its content alone would put at `by_content`. A height
// overrules the content. Without one, the block is only held open if it would be too short.
fn bottom_level(bottom: Edge, levels: [Int], by_content: Int) -> Int {
  by_least_span = levels[bottom.twin] + bottom.block.least_span()
  if bottom.block.height is none { max(by_content, by_least_span) } else { by_least_span }
}

// Adds the levels of one group's edges. `start` is where the solid thing above the group ends, and
// the result is where the one below it begins.
fn place_group(page_edges: [Edge], group: Group, start: Int, edit levels: List<Int>) -> Int {
  require levels.size == group.from and group.to <= page_edges.size
  proved require edges.is_paired(page_edges) and edges.is_nested(page_edges)

  claim levels.size == group.to and levels[..group.from] == old levels

  // Every edge is where the rules put it, and so is the gap's bottom.
  claim every at in group.from..group.to {
    levels[at] == placement.level(page_edges, group, old levels, start, at)
  }

  claim result
    == placement.gap_top(page_edges, old levels, start, group.to)
      + placement.gap(page_edges, group.from, group.to)

  running = gaps.running_gaps(group.margins(page_edges))
  prove every to in group.from..=group.to {
    running[to - group.from] == placement.gap(page_edges, group.from, to)
  }

  // First come the bottoms of blocks that began above the gap, and any empty blocks among them.
  var gap_top = start
  while levels.size < group.to and page_edges[levels.size].twin < group.to {
    invariant gap_top == placement.gap_top(page_edges, old levels, start, levels.size)

    // The edges so far are where the rules put them.
    invariant every at in group.from..levels.size {
      levels[at] == placement.level(page_edges, group, old levels, start, at)
    }

    edge = page_edges[levels.size]
    if edge.twin < group.from {
      gap_top = bottom_level(edge, levels, gap_top)
      levels.push(gap_top)
    } else {
      // An empty block sits below the margins that come before its own bottom one. So does all that
      // is inside it.
      prove edge.twin > levels.size
      proof placement.level_inside(page_edges, group, old levels, start, levels.size)
      levels.grow_to(edge.twin + 1, gap_top + running[edge.twin - group.from])
    }
  }

  // The next block goes on below the gap, and the rest of the group is inside it.
  proof if levels.size < group.to {
    placement.level_inside(page_edges, group, old levels, start, levels.size)
  }

  gap_bottom = gap_top + running[group.to - group.from]
  levels.grow_to(group.to, gap_bottom)
  gap_bottom
}
