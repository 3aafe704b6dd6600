// A slow layout that follows the words of CSS 2.1 (sections 8.3.1 and 10.6.3), and of `box-sizing`.
// It finds the pairs of margins that adjoin, and follows them to a group. It calls none of the real
// code.
import ./page { Block, Position, Side }

// One of the margins of the block at that index.
pub type Margin = top(Int) | bottom(Int)

pub fn width_of(blocks: [Block], margin: Margin) -> Int {
  match margin {
    :top(at) => blocks[at].top.margin
    :bottom(at) => blocks[at].bottom.margin
  }
}

pub fn collapsed(widths: [Int]) -> Int {
  (widths.filter(width => width > 0).max() else 0)
    + (widths.filter(width => width < 0).min() else 0)
}

fn thickness(side: Side) -> Int { Int(side.border) + side.padding }

fn parent_of(blocks: [Block], child: Int) -> Int? {
  blocks[..child].find_last_where(block => block.depth < blocks[child].depth)
}

fn children_of(blocks: [Block], parent: Int?) -> List<Int> {
  var children = List<Int>()
  for at in 0..blocks.size {
    if parent_of(blocks, at) == parent { children.push(at) }
  }

  children
}

fn is_open_above(block: Block) -> Bool {
  thickness(block.top) == 0 and block.text == 0 and not block.is_flow_root
}

fn is_open_below(block: Block) -> Bool { thickness(block.bottom) == 0 and not block.is_flow_root }

// Whether any children are all empty, with their margins merging with the block's top margin.
fn is_hollow(blocks: [Block], at: Int) -> Bool {
  is_open_above(blocks[at]) and children_of(blocks, at).all(child => is_empty_block(blocks, child))
}

fn is_empty_block(blocks: [Block], at: Int) -> Bool {
  block = blocks[at]
  has_room = (block.height else 0) > 0 or block.min_height > 0
  is_open_below(block) and not has_room and is_hollow(blocks, at)
}

fn adjoins_last_child(blocks: [Block], at: Int) -> Bool {
  if is_empty_block(blocks, at) { return true }
  is_open_below(blocks[at]) and blocks[at].height is none and not is_hollow(blocks, at)
}

fn adjoining_pairs(blocks: [Block]) -> List<(Margin, Margin)> {
  var pairs = List<(Margin, Margin)>()
  for at, block in blocks {
    children = children_of(blocks, at)
    if is_open_above(block) and children.first() is some(first) {
      pairs.push((:top(at), :top(first)))
    }

    if adjoins_last_child(blocks, at) and children.last() is some(last) {
      pairs.push((:bottom(last), :bottom(at)))
    }

    if is_empty_block(blocks, at) and children.is_empty() { pairs.push((:top(at), :bottom(at))) }

    siblings = children_of(blocks, parent_of(blocks, at))
    if siblings.first_where(other => other > at) is some(next) {
      pairs.push((:bottom(at), :top(next)))
    }
  }

  pairs
}

fn group_of(pairs: [(Margin, Margin)], margin: Margin) -> List<Margin> {
  var group: List<Margin> = [margin]
  while pairs.first_where(((a, b)) => group.has(a) != group.has(b)) is some((a, b)) {
    group.push(if group.has(a) { b } else { a })
  }

  group
}

fn margins_inside(blocks: [Block], parent: Int?) -> List<Margin> {
  var margins = List<Margin>()
  for at in children_of(blocks, parent) {
    margins.push(:top(at))
    margins.append(margins_inside(blocks, at))
    margins.push(:bottom(at))
  }

  margins
}

// Returns each group of margins that collapse together, going down the page.
pub fn groups(blocks: [Block]) -> List<List<Margin>> {
  (pairs, margins) = (adjoining_pairs(blocks), margins_inside(blocks, none))
  var found = List<List<Margin>>()
  for margin in margins {
    if found.any(group => group.has(margin)) { continue }

    members = group_of(pairs, margin)
    found.push(margins.filter(other => members.has(other)))
  }

  found
}

type Model { blocks: List<Block>, pairs: List<(Margin, Margin)> }

fn Model.new(blocks: [Block]) -> Model { Model { blocks, pairs: adjoining_pairs(blocks) } }

fn Model.collapses(self, a: Margin, b: Margin) -> Bool { group_of(@pairs, a).has(b) }

fn Model.gap_at(self, margin: Margin) -> Int {
  collapsed(group_of(@pairs, margin).map(member => width_of(@blocks, member)))
}

fn Model.with_bottom_border(self, at: Int) -> Model {
  var blocks = copy @blocks
  blocks[at].bottom.border = 1
  Model(blocks)
}

// Places a block's children below `start`, and returns where the last solid one ends.
fn Model.place_children(self, parent: Int?, start: Int, edit positions: List<Position>) -> Int {
  var y = start
  for at in children_of(@blocks, parent) {
    block = @blocks[at]
    is_empty = @collapses(:top(at), :bottom(at))
    top = if parent is some(outer) and @collapses(:top(at), :top(outer)) {
      positions[outer].top
    } else if is_empty {
      y + @with_bottom_border(at).gap_at(:top(at))
    } else {
      y + @gap_at(:top(at))
    }

    positions[at].top = top
    content_top = top + thickness(block.top)
    var content_bottom = @place_children(at, content_top + block.text, edit positions)
    if children_of(@blocks, at).last() is some(last)
        and not @collapses(:bottom(last), :bottom(at))
        and not @collapses(:bottom(last), :top(at)) {
      content_bottom += @gap_at(:bottom(last))
    }

    // The heights measure from edge to edge, or else just the content, which is never negative.
    (from, rest) = if block.is_border_box {
      (top, 0)
    } else {
      (content_top, thickness(block.bottom))
    }

    var bottom = content_bottom + thickness(block.bottom)
    if block.height is some(height) { bottom = from + height + rest }
    bottom = max(bottom, from + block.min_height + rest)
    positions[at].bottom = max(bottom, content_top + thickness(block.bottom))
    if not is_empty { y = positions[at].bottom }
  }

  y
}

pub fn lay_out(blocks: [Block]) -> List<Position> {
  var positions = List.filled(blocks.size, Position { top: 0, bottom: 0 })
  _ = Model(blocks).place_children(none, 0, edit positions)
  positions
}
