// One end of a row: its shaping and its edge stitches, which lie outside the repeats.
import ./bounds { Bounds }
import ./needle { Edge }
import ./shaping { Change, total }
import ./step { Step }
import ./taper { Taper }

pub data Flank {
  // The casting on or binding off, which is an empty step if there's none.
  outermost: Step,
  taper: Taper,
  // How many edge stitches are still to be worked. The shaping's own stitches count toward them.
  edge_stitches: Int,
  // How many stitches it keeps the repeats out of.
  clearance: Int,
}

pub fn Flank.new(
  edge: Edge,
  take outermost: Step,
  changes: [Change],
  bounds: Bounds,
  is_patterned: Bool,
) -> Flank {
  (bound, taper) = (bounds.at(edge), Taper.at(edge, changes))
  from_shaping = outermost.makes() + taper.more
  needed = if is_patterned and can_give_way(changes, edge) {
    outermost.uses() - outermost.makes() + bound.fewest_edge_stitches()
  } else {
    outermost.uses() + max(0, bound.fewest_edge_stitches() - from_shaping) + taper.uses()
  }

  Flank {
    outermost,
    taper,
    edge_stitches: bound.edge_stitches - from_shaping,
    clearance: max(needed, bound.plain),
  }
}

// Binding off and increasing can be done without a repeat's stitches, if they have an edge to
// themselves.
fn can_give_way(changes: [Change], edge: Edge) -> Bool {
  total(changes, edge, :decrease) == 0
    and total(changes, edge, :cast_on) == 0
    and (total(changes, edge, :bind_off) == 0 or total(changes, edge, :increase) == 0)
}

// How many stitches the shaping uses, and how many it adds to the edge.
pub fn Flank.uses(self) -> Int { @outermost.uses() + @taper.uses() }
pub fn Flank.growth(self) -> Int { @outermost.makes() - @outermost.uses() + @taper.growth() }

// Makes do with the stitches that the repeats leave. The shaping slips back or loops on if it has
// to, and the edge stitches get what's left.
pub fn Flank.squeeze_into(edit self, room: Int) {
  if @outermost is :bind_off(edge, count) and count == room {
    @outermost = :bind_off_and_slip(edge, count)
  }

  @taper = @taper.within(room)
  @edge_stitches = min(@edge_stitches, room - @uses())
}
