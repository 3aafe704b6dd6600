//! The engine's older spacing function, which answers the port in old_engine.stet.
//!
//! It measures each block after its children, and hands the parent one margin for each end.

mod stet;
use stet::{Block, Position, Side};

/// Merges two margins. That's right for two, but the result forgets what went into it, so merging
/// it with a third can go wrong if the signs are mixed. The fault is kept on purpose: it's what
/// the command looks for.
fn merge(a: i64, b: i64) -> i64 {
    if a >= 0 && b >= 0 {
        a.max(b)
    } else if a <= 0 && b <= 0 {
        a.min(b)
    } else {
        a + b
    }
}

fn thickness(side: &Side) -> i64 {
    i64::from(side.border) + i64::from(side.padding)
}

/// A finished block, as its parent sees it.
struct Measured {
    top_margin: i64,
    height: i64,
    bottom_margin: i64,
    is_empty: bool,
}

/// A block whose children are still being added, or the page itself.
struct Container {
    top_margin: i64,
    /// Until something solid is found, the children's margins merge into `top_margin`. A flow
    /// root's top counts as solid.
    has_solid: bool,
    /// Where the last solid thing ended, measured from the container's top.
    filled: i64,
    /// The merged margin below that.
    pending: i64,
}

impl Container {
    fn page() -> Self {
        Self { top_margin: 0, has_solid: true, filled: 0, pending: 0 }
    }

    fn open(block: &Block) -> Self {
        let filled = thickness(&block.top) + i64::from(block.text);
        let has_solid = filled > 0 || block.is_flow_root;
        Self { top_margin: block.top.margin.into(), has_solid, filled, pending: 0 }
    }

    /// Returns how far the child's top is below the container's.
    fn add(&mut self, child: &Measured) -> i64 {
        let margin = if self.has_solid { &mut self.pending } else { &mut self.top_margin };
        *margin = merge(*margin, child.top_margin);
        let offset = if self.has_solid { self.filled + *margin } else { 0 };
        if child.is_empty {
            *margin = merge(*margin, child.bottom_margin);
        } else {
            self.has_solid = true;
            self.filled = offset + child.height;
            self.pending = child.bottom_margin;
        }
        offset
    }

    fn close(self, block: &Block) -> Measured {
        let below = thickness(&block.bottom);
        let own_margin = block.bottom.margin.into();
        let keeps_margin_in = below > 0 || block.is_flow_root || block.height.is_some();
        let (content_end, bottom_margin) = if keeps_margin_in {
            (self.filled + self.pending, own_margin)
        } else {
            (self.filled, merge(self.pending, own_margin))
        };
        let above = thickness(&block.top);
        // A border box's heights take in its borders and padding, and the content has what's left.
        let taken = if block.is_border_box { above + below } else { 0 };
        let content_of = |height: u32| (i64::from(height) - taken).max(0);
        let wanted = block.height.map_or(content_end - above, content_of);
        let content = wanted.max(content_of(block.min_height));
        Measured {
            top_margin: self.top_margin,
            height: above + content + below,
            bottom_margin,
            is_empty: !self.has_solid && content == 0 && below == 0,
        }
    }
}

/// A block's place within its parent.
#[derive(Clone, Default)]
struct Placed {
    parent: Option<usize>,
    offset: i64,
    height: i64,
}

fn place_in_parents(blocks: &[Block]) -> Vec<Placed> {
    let mut placed = vec![Placed::default(); blocks.len()];
    let mut page = Container::page();
    let mut open: Vec<(usize, Container)> = Vec::new();
    for (index, block) in blocks.iter().enumerate() {
        open.push((index, Container::open(block)));
        let next_depth = blocks.get(index + 1).map_or(0, |next| next.depth);
        while open.len() > next_depth {
            let (child, container) = open.pop().expect("the loop's test saw an open block");
            let measured = container.close(&blocks[child]);
            let (parent, offset) = match open.last_mut() {
                Some((parent, container)) => (Some(*parent), container.add(&measured)),
                None => (None, page.add(&measured)),
            };
            placed[child] = Placed { parent, offset, height: measured.height };
        }
    }
    placed
}

/// Takes a page's blocks, and returns the position of each.
pub fn lay_out(blocks: &[Block]) -> Vec<Position> {
    let mut positions: Vec<Position> = Vec::with_capacity(blocks.len());
    for block in place_in_parents(blocks) {
        let top = block.parent.map_or(0, |parent| positions[parent].top) + block.offset;
        positions.push(Position { top, bottom: top + block.height });
    }
    positions
}
