// Prunes a mismatch to a small test case. Each step proposes a simpler page and runs both versions
// on it. Only a page on which they still disagree can be a Mismatch, so no other can be kept.
//
// A long page is first cut to three margins, which leaves it no barriers and little to prune. A
// short page isn't. Either kind then goes through the small steps until none of them changes it.
import ./comparison { Comparison, Mismatch }
import ./edges { Edge }
import ./generate
import ./grouping { Group }
import ./page { Block, Flag, Length, Page, Side }

// The cut can lead to a different example, so it's never made on the pages of compare's usual
// reports.
const longest_short_page = generate.default_blocks

pub fn prune(take mismatch: Mismatch) -> Mismatch {
  var best = mismatch
  if best.page().blocks.size > longest_short_page { keep_three_margins(edit best) }
  take_small_steps(edit best)
  best
}

fn keep_if_mismatch(edit best: Mismatch, candidate: Page) -> Bool {
  best = Mismatch.find(candidate) else return false
  true
}

// Returns the index of the first edge that the two versions put in different places.
fn first_misplaced(page_edges: [Edge], comparison: Comparison) -> Size? {
  page_edges.find_where(edge => {
    (by_old, by_new) = (comparison.old_positions[edge.owner], comparison.new_positions[edge.owner])
    if edge.end is :top { by_old.top != by_new.top } else { by_old.bottom != by_new.bottom }
  })
}

// A disagreement can need every margin of a long group, and then finding that no block can go takes
// a try for each. So this goes straight to three of the group's margins, and makes each a pixel.
//
// Three such margins go wrong if two of opposite signs merge first, since they cancel and leave the
// third. The old engine's last merge in a group joins an earlier part to a later one, and it can
// only get a gap wrong if one of those has both signs. If that's the earlier part, the group's
// first positive and negative margins merge before its last margin joins them. If it's the later
// part, the same goes from the other end.
fn keep_three_margins(edit best: Mismatch) {
  page_edges = edges.of(best.page())
  group = first_wrong_group(page_edges, best.comparison) else return
  downward = page_edges[group.from..group.to].filter(edge => edge.margin() != 0)
  for order in [downward, downward.reversed()] {
    positive = order.first_where(edge => edge.margin() > 0) else return
    negative = order.first_where(edge => edge.margin() < 0) else return
    candidate = skeleton(page_edges, [positive, negative, order[order.size - 1]])
    if keep_if_mismatch(edit best, candidate) { return }
  }
}

// A wrong gap first shows at a top edge in its group, or else at the bottom edge just below it.
fn first_wrong_group(page_edges: [Edge], comparison: Comparison) -> Group? {
  at = try first_misplaced(page_edges, comparison)
  inside = if page_edges[at].end is :top { at } else { at - 1 }
  grouping.groups(page_edges).first_where(group => inside < group.to)
}

// Returns a page that has nothing but a pixel of the margin at each of the kept edges. The blocks
// around those stay, since they decide the order of merging, and a bare one below shows the gap.
fn skeleton(page_edges: [Edge], kept: [Edge]) -> Page {
  var blocks = List<Block>()
  for at, edge in page_edges {
    is_around_kept = edge.end is :top and kept.any(inner => at <= inner.twin <= edge.twin)
    if not is_around_kept { continue }

    (top, bottom) = (skeleton_side(edge, kept), skeleton_side(page_edges[edge.twin], kept))
    blocks.push(Block { depth: edge.block.depth, top, bottom })
  }

  Page { blocks }.with_bare_block()
}

fn skeleton_side(edge: Edge, kept: [Edge]) -> Side {
  Side { margin: if kept.has(edge) { edge.margin().sign() } else { 0 } }
}

// Every step that's kept removes a block or a word, trades a block that has a barrier for a bare
// one, shortens a length or moves a margin up the page, so this comes to an end.
fn take_small_steps(edit best: Mismatch) {
  loop {
    before = copy best.page()

    // Long runs of blocks go first, since that takes fewer tries. A removal can take away the top
    // edge that showed the wrong gap, and leave only a bottom edge to show it, so each length of
    // run begins with the step for that. Taking it less often would change some pages' examples.
    var run = before.blocks.size
    while run > 1 {
      run = run.ceil_div(2)
      keep_contents_of_misplaced_block(edit best)
      remove_runs(edit best, run)
    }

    for at in 0..best.page().blocks.size {
      remove_words(edit best, at)
      for length in Length.all { shorten(edit best, at, length) }
    }

    move_margins_up(edit best)
    if best.page() == before { return }
  }
}

// If the first misplaced edge is the bottom of a block whose border, padding or flow-root keeps the
// gap inside it, this tries just what's in that block, followed by a bare one. Such an edge only
// shows a wrong gap while its block isn't held open, which can take everything inside it, but a
// bare block shows the gap whatever is above.
//
// Only short pages need this, since the cut takes the barriers out of a long one.
fn keep_contents_of_misplaced_block(edit best: Mismatch) {
  page_edges = edges.of(best.page())
  at = first_misplaced(page_edges, best.comparison) else return
  outer = page_edges[at]
  keeps_gap_in = outer.block.bottom.thickness() > 0 or outer.block.is_flow_root
  if outer.end is :top or not keeps_gap_in { return }

  blocks = page_edges[outer.twin + 1..at]
    .filter(edge => edge.end is :top)
    .map(edge => Block { ..edge.block, depth: edge.block.depth - outer.block.depth - 1 })

  // allow(slow-guard): laying the page out goes through all of its blocks anyway.
  _ = keep_if_mismatch(edit best, Page { blocks }.with_bare_block())
}

// Goes down the page, and tries it without each run of that many blocks.
fn remove_runs(edit best: Mismatch, run: Size) {
  var from = 0
  while from < best.page().blocks.size {
    if not keep_if_mismatch(edit best, best.page().without(from, from + run)) { from += run }
  }
}

// Tries the block without each word that shortening can't take away.
fn remove_words(edit best: Mismatch, at: Size) {
  if best.page().blocks[at].has(:height) {
    plainer = Block { ..best.page().blocks[at], height: none }
    _ = keep_if_mismatch(edit best, with_block(best.page(), at, plainer))
  }

  for flag in Flag.all {
    if not best.page().blocks[at].has_flag(flag) { continue }

    plainer = best.page().blocks[at].with_flag(flag, false)
    _ = keep_if_mismatch(edit best, with_block(best.page(), at, plainer))
  }
}

fn shorten(edit best: Mismatch, at: Size, length: Length) {
  for pixels in shorter(best.page().blocks[at].get(length)) {
    if keep_if_mismatch(edit best, with_length(best.page(), at, length, pixels)) { return }
  }
}

// Returns the lengths to try in place of this one, nearest to zero first. Each is at least an
// eighth shorter, so even a huge length can't be shortened more than a few hundred times.
fn shorter(pixels: Int) -> List<Int> {
  claim every other in result { 0 <= other < pixels or pixels < other <= 0 }

  var choices = [0, pixels.sign(), pixels / 2, pixels * 7 / 8].filter(other => other != pixels)
  choices.dedup()
  choices
}

// Moves each margin to the edge above it, if that has none. This often leaves a block with nothing
// to do, and it turns examples that only differ in where their margins are into the same one.
fn move_margins_up(edit best: Mismatch) {
  page_edges = edges.of(best.page())
  for at in 1..page_edges.size {
    (above, below) = (page_edges[at - 1], page_edges[at])
    pixels = best.page().blocks[below.owner].get(margin_at(below))
    if pixels == 0 or best.page().blocks[above.owner].get(margin_at(above)) != 0 { continue }

    cleared = with_length(best.page(), below.owner, margin_at(below), 0)
    _ = keep_if_mismatch(edit best, with_length(cleared, above.owner, margin_at(above), pixels))
  }
}

fn margin_at(edge: Edge) -> Length {
  if edge.end is :top { :margin_top } else { :margin_bottom }
}

fn with_length(page: Page, at: Size, length: Length, pixels: Int) -> Page {
  block =
    page.blocks[at].with_length(length, pixels) else panic("pruning never makes a length longer")
  with_block(page, at, block)
}

fn with_block(page: Page, at: Size, block: Block) -> Page {
  var blocks = copy page.blocks
  blocks[at] = block
  Page { blocks }
}
