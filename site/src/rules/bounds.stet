// How near to each edge the repeats may come in one row. A row's bounds begin as its margins, and a
// make-up or a panel may move them. Unlike the margins, they aren't handed on to the next row.
import ./held { Held, Part }
import ./margins { HeldMargins, Margins }
import ./needle { Edge, Side }
import ./panel { Panel }

// `plain` stitches at an edge stay out of the repeats, whatever its shaping. `lacking` is how many
// stitches a missed increase has left the edge short.
pub data Bound { plain: Int, edge_stitches: Size, lacking: Size = 0 }
  where plain >= max(0, edge_stitches - lacking)

// How many of the edge stitches a repeat has to leave.
pub fn Bound.fewest_edge_stitches(self) -> Int { max(0, @edge_stitches - @lacking) }

pub data Bounds { right: Bound, left: Bound }

pub fn Bounds.new(margins: Margins) -> Bounds {
  Margins { edge_stitches, right, left } = margins
  Bounds {
    right: Bound { plain: right, edge_stitches },
    left: Bound { plain: left, edge_stitches },
  }
}

pub fn Bounds.at(self, edge: Edge) -> Bound {
  if edge == :right { @right } else { @left }
}

fn Bounds.at_least(self, right: Int, left: Int) -> Bounds {
  Bounds {
    right: Bound { ..@right, plain: max(@right.plain, right) },
    left: Bound { ..@left, plain: max(@left.plain, left) },
  }
}

// The bounds at the two outer edges, and at the two neck edges.
pub data HeldBounds { outer: Bounds, neck: Bounds }

pub fn HeldBounds.new(margins: HeldMargins) -> HeldBounds {
  HeldBounds { outer: Bounds(margins.outer), neck: Bounds(margins.neck) }
}

pub fn HeldBounds.of(self, part: Part) -> Bounds {
  match part {
    :whole => @outer
    :right_half => Bounds { right: @outer.right, left: @neck.left }
    :left_half => Bounds { right: @neck.right, left: @outer.left }
  }
}

// How many of a part's stitches lie between its bounds.
pub spec fn HeldBounds.room_in(self, held: Held, part: Part) -> Int {
  max(0, held.of(part).right + held.of(part).left - @of(part).right.plain - @of(part).left.plain)
}

// Keeps the repeats out of all that's outside a panel, or outside a half's share of it.
pub fn HeldBounds.around(self, panel: Panel, held: Held, split: Int) -> HeldBounds {
  // Each bound only moves inward.
  claim every part: Part {
    every edge: Edge {
      (was, now) = (@of(part).at(edge), result.of(part).at(edge))
      now.plain >= was.plain
        and now.edge_stitches == was.edge_stitches
        and now.lacking == was.lacking
    }
  }

  claim every part: Part {
    (part == :whole) != (held is :whole(_))
      or (result.of(part).right.plain >= held.of(part).right
        and result.of(part).left.plain >= held.of(part).left - panel.width())
  }

  claim every side: Side {
    held.parts(side).sum(part => result.room_in(held, part)) <= panel.width()
  }

  // Until the piece is divided, they keep nothing more out of the panel itself.
  claim if held is :whole(needle) {
    result.outer.right.plain == max(@outer.right.plain, needle.right)
      and result.outer.left.plain == max(@outer.left.plain, needle.left - panel.width())
  }

  (right, left) = (held.of(:right_half), held.of(:left_half))
  HeldBounds {
    outer: @outer.at_least(right.right, left.left - panel.width()),
    neck: @neck.at_least(left.right + max(split, 0), right.left - min(split, panel.width())),
  }
}
