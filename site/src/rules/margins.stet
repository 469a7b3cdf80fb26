// An edge's margin is the stitches there that stay plain from row to row: the edge stitches, and
// any that its shaping has left.
import ./held { Held, Part }
import ./needle { Edge }
import ./panel { Panel }
import ./shaping { Change, total }
import ./taper { Taper }

// Each margin counts inward from its edge, and holds even in a row that has no shaping.
pub data Margins { edge_stitches: Size, right: Int, left: Int }
  where right >= edge_stitches and left >= edge_stitches

pub fn Margins.new(edge_stitches: Size) -> Margins {
  claim result.edge_stitches == edge_stitches
    and every edge: Edge { result.at(edge) == edge_stitches }

  Margins { edge_stitches, right: edge_stitches, left: edge_stitches }
}

pub fn Margins.at(self, edge: Edge) -> Int {
  if edge == :right { @right } else { @left }
}

// The margins for the next row, once these changes have been worked.
pub fn Margins.after(self, changes: [Change]) -> Margins {
  claim result.edge_stitches == @edge_stitches

  // The stitches that a decrease leaves stay plain. Otherwise the repeat that it broke into could
  // fit again in the next row, and the fabric would have a plain bar across it.
  claim every edge: Edge {
    result.at(edge) >= @edge_stitches + total(changes, edge, :decrease)
  }

  // Until an edge is widened, a stitch leaves its margin only by leaving the needle.
  claim every edge: Edge {
    gained = total(changes, edge, :increase) + total(changes, edge, :cast_on)
    lost = total(changes, edge, :decrease) + total(changes, edge, :bind_off)
    if gained <= lost { @at(edge) - result.at(edge) <= lost - gained }
  }

  // A margin grows no further than this row's shaping calls for. New stitches push a decrease
  // inward.
  claim every edge: Edge {
    gained = total(changes, edge, :increase) + total(changes, edge, :cast_on)
    pushed = if total(changes, edge, :decrease) > 0 { gained } else { 0 }
    shaped = total(changes, edge, :decrease) + total(changes, edge, :increase)
    left_by_bind_off = min(total(changes, edge, :bind_off), 1)
    result.at(edge) <= max(@at(edge), max(@edge_stitches, left_by_bind_off) + shaped + pushed)
  }

  // An edge that's widened, and not decreased, keeps only its edge stitches plain from then on.
  // With none, an increase keeps just the outermost stitch.
  claim every edge: Edge {
    increased = total(changes, edge, :increase)
    is_widened = increased + total(changes, edge, :cast_on) > total(changes, edge, :bind_off)
    if is_widened and total(changes, edge, :decrease) == 0 {
      result.at(edge) == if @edge_stitches == 0 and increased > 0 { 1 } else { @edge_stitches }
    }
  }

  Margins { ..self, right: @margin_after(changes, :right), left: @margin_after(changes, :left) }
}

fn Margins.margin_after(self, changes: [Change], edge: Edge) -> Int {
  taper = Taper.at(edge, changes)
  added = total(changes, edge, :cast_on) - total(changes, edge, :bind_off)
  growth = added + taper.growth()
  if growth > 0 and taper.fewer == 0 { return max(@edge_stitches, min(taper.more, 1)) }
  if growth > 0 { return max(@edge_stitches, taper.more) + taper.fewer }

  carried = max(@edge_stitches, @at(edge) + growth)
  if taper.fewer == 0 { return carried }

  // The row's other shaping leaves its stitches outside the decreases, even where there are no
  // edge stitches.
  begun = if added < 0 { 1 } else { added }
  outside = max(@edge_stitches, begun + taper.more) + taper.more
  max(outside + taper.fewer, carried)
}

// The margins at the two outer edges, and at the two neck edges.
pub data HeldMargins { outer: Margins, neck: Margins }
  where outer.edge_stitches == neck.edge_stitches

pub fn HeldMargins.new(edge_stitches: Size) -> HeldMargins {
  HeldMargins { outer: Margins(edge_stitches), neck: Margins(edge_stitches) }
}

// A margin that's wider than its half runs on into the other, where its stitches stay plain.
pub fn HeldMargins.divided(self, halves: Held) -> HeldMargins {
  right = max(@outer.edge_stitches, @outer.right - halves.of(:right_half).count())
  left = max(@outer.edge_stitches, @outer.left - halves.of(:left_half).count())
  HeldMargins { ..self, neck: Margins { ..@neck, right, left } }
}

pub fn HeldMargins.after(self, changes: [Change]) -> HeldMargins {
  if changes.is_empty() { return self }
  HeldMargins { outer: @outer.after(at_outer(changes)), neck: @neck.after(at_neck(changes)) }
}

// Where the two halves part a panel in this row, if they did so at `split` in the row before.
pub fn HeldMargins.split_of(self, panel: Panel, held: Held, split: Int, favored: Part) -> Int {
  (right, left) = (held.of(:right_half), held.of(:left_half))
  if held is :whole(_) { return split }
  if right.count() == 0 { return 0 }
  if left.count() == 0 { return panel.width() }
  panel.move_split(split, right.left - @neck.left, @neck.right - left.right, favored)
}

fn at_outer(changes: [Change]) -> List<Change> { changes.filter(change => not change.at_neck) }
fn at_neck(changes: [Change]) -> List<Change> { changes.filter(change => change.at_neck) }
