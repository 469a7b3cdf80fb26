// How many stitches at each edge are kept out of the repeats.
import ./held { Held, Part }
import ./make_ups { MakeUp, lacking }
import ./needle { Edge, Side }
import ./panel { Panel }
import ./shaping { Change, total }
import ./taper { Taper }

// Decreases are made inside a `border` of plain stitches, as far as there's room for one. Increases
// are made in the border itself, so that they don't break a repeat. `right` and `left` hold even in
// a row that has no shaping. An edge that lacks some stitches, for a missed increase, may have that
// many fewer in its border.
pub data Margins {
  border: Size,
  right: Int,
  left: Int,
  right_lacks: Size = 0,
  left_lacks: Size = 0,
} where right >= max(0, border - right_lacks) and left >= max(0, border - left_lacks)

pub fn Margins.new(border: Size) -> Margins {
  claim result.border == border and every edge: Edge { result.at(edge) == border }

  Margins { border, right: border, left: border }
}

pub fn Margins.at(self, edge: Edge) -> Int {
  if edge == :right { @right } else { @left }
}

pub fn Margins.lacks(self, edge: Edge) -> Int {
  if edge == :right { @right_lacks } else { @left_lacks }
}

// How much of the border a repeat has to leave.
pub fn Margins.border_at(self, edge: Edge) -> Int { max(0, @border - @lacks(edge)) }

// The margins for the next row, once these changes have been worked.
pub fn Margins.after(self, changes: [Change]) -> Margins {
  claim result.border == @border

  // The stitches that a decrease leaves stay plain. Otherwise the repeat that it broke into could
  // fit again in the next row, and the fabric would have a plain bar across it.
  claim every edge: Edge { result.at(edge) >= @border + total(changes, edge, :decrease) }

  // Until an edge is widened, a stitch leaves its margin only by leaving the needle.
  claim every edge: Edge {
    gained = total(changes, edge, :increase) + total(changes, edge, :cast_on)
    lost = total(changes, edge, :decrease) + total(changes, edge, :bind_off)
    if gained <= lost { @at(edge) - result.at(edge) <= lost - gained }
  }

  // A margin grows no further than this row's shaping calls for. New stitches push a decrease
  // inward.
  claim every edge: Edge {
    gained = total(changes, edge, :increase) + total(changes, edge, :cast_on)
    pushed = if total(changes, edge, :decrease) > 0 { gained } else { 0 }
    shaped = total(changes, edge, :decrease) + total(changes, edge, :increase)
    left_by_bind_off = min(total(changes, edge, :bind_off), 1)
    result.at(edge) <= max(@at(edge), max(@border, left_by_bind_off) + shaped + pushed)
  }

  // An edge that's widened, and not decreased, keeps only its border plain from then on. With no
  // border, an increase keeps just the outermost stitch.
  claim every edge: Edge {
    increased = total(changes, edge, :increase)
    is_widened = increased + total(changes, edge, :cast_on) > total(changes, edge, :bind_off)
    if is_widened and total(changes, edge, :decrease) == 0 {
      result.at(edge) == if @border == 0 and increased > 0 { 1 } else { @border }
    }
  }

  Margins { ..self, right: @margin_after(changes, :right), left: @margin_after(changes, :left) }
}

fn Margins.margin_after(self, changes: [Change], edge: Edge) -> Int {
  taper = Taper.at(edge, changes)
  added = total(changes, edge, :cast_on) - total(changes, edge, :bind_off)
  growth = added + taper.growth()
  if growth > 0 and taper.fewer == 0 { return max(@border, min(taper.more, 1)) }
  if growth > 0 { return max(@border, taper.more) + taper.fewer }

  carried = max(@border, @at(edge) + growth)
  if taper.fewer == 0 { return carried }

  // The row's other shaping leaves its stitches outside the decreases, even where there's no
  // border.
  begun = if added < 0 { 1 } else { added }
  outside = max(@border, begun + taper.more) + taper.more
  max(outside + taper.fewer, carried)
}

// The margins for a row in which `due` is worked, while `owed` has been missed and not yet made up.
pub fn Margins.owing(self, owed: [Change], due: [Change], row: Int) -> Margins {
  claim result.border == @border and every edge: Edge { result.at(edge) >= @at(edge) }
  claim if owed.is_empty() { result == self }

  Margins {
    ..self,
    right: @margin_owing(owed, due, row, :right),
    left: @margin_owing(owed, due, row, :left),
  }
}

// She knitted the row as if every decrease had been made, so a missed one makes no room for a
// repeat. It keeps out both of its stitches in its own row, and the extra one after that.
fn Margins.margin_owing(self, owed: [Change], due: [Change], row: Int, edge: Edge) -> Int {
  extra = total(owed, edge, :decrease)
  if extra == 0 { return @at(edge) }
  just_missed = total(owed.filter(change => change.row == row), edge, :decrease)
  bound_off = max(0, total(due, edge, :bind_off) - total(due, edge, :cast_on))
  max(@at(edge), @border + bound_off + 2 * total(due, edge, :decrease) + just_missed + extra)
}

// The margins at the two outer edges, and at the two neck edges.
pub data HeldMargins { outer: Margins, neck: Margins } where outer.border == neck.border

pub fn HeldMargins.new(border: Size) -> HeldMargins {
  HeldMargins { outer: Margins(border), neck: Margins(border) }
}

pub fn HeldMargins.of(self, part: Part) -> Margins {
  match part {
    :whole => @outer
    :right_half => Margins { ..@outer, left: @neck.left, left_lacks: @neck.left_lacks }
    :left_half => Margins { ..@outer, right: @neck.right, right_lacks: @neck.right_lacks }
  }
}

pub spec fn HeldMargins.lack_nothing(self) -> Bool {
  every edge: Edge { @outer.lacks(edge) == 0 and @neck.lacks(edge) == 0 }
}

// How many of a part's stitches lie between its margins.
pub spec fn HeldMargins.room_in(self, held: Held, part: Part) -> Int {
  max(0, held.of(part).right + held.of(part).left - @of(part).right - @of(part).left)
}

// A margin that's wider than its half runs on into the other, where its stitches stay plain.
pub fn HeldMargins.divided(self, halves: Held) -> HeldMargins {
  right = max(@outer.border, @outer.right - halves.of(:right_half).count())
  left = max(@outer.border, @outer.left - halves.of(:left_half).count())
  HeldMargins { ..self, neck: Margins { ..@neck, right, left } }
}

pub fn HeldMargins.after(self, changes: [Change]) -> HeldMargins {
  HeldMargins { outer: @outer.after(at_outer(changes)), neck: @neck.after(at_neck(changes)) }
}

pub fn HeldMargins.owing(self, owed: [Change], due: [Change], row: Int) -> HeldMargins {
  HeldMargins {
    outer: @outer.owing(at_outer(owed), at_outer(due), row),
    neck: @neck.owing(at_neck(owed), at_neck(due), row),
  }
}

// Notes what each edge lacks as this row begins.
pub fn HeldMargins.short_of(self, make_ups: [MakeUp], row: Int) -> HeldMargins {
  HeldMargins {
    outer: @outer.short_of(make_ups, row, at_neck: false),
    neck: @neck.short_of(make_ups, row, at_neck: true),
  }
}

fn Margins.short_of(self, make_ups: [MakeUp], row: Int, at_neck: Bool) -> Margins {
  Margins {
    ..self,
    right_lacks: lacking(make_ups, row, :right, at_neck),
    left_lacks: lacking(make_ups, row, :left, at_neck),
  }
}

// Where the two halves part a panel in this row, if they did so at `split` in the row before.
pub fn HeldMargins.split_of(self, panel: Panel, held: Held, split: Int, favored: Part) -> Int {
  (right, left) = (held.of(:right_half), held.of(:left_half))
  if held is :whole(_) { return split }
  if right.count() == 0 { return 0 }
  if left.count() == 0 { return panel.width() }
  panel.move_split(split, right.left - @neck.left, @neck.right - left.right, favored)
}

// The margins for one row of a piece that has a panel. They take in all that's outside it, or
// outside a half's share of it.
pub fn HeldMargins.around(self, panel: Panel, held: Held, split: Int) -> HeldMargins {
  claim result.outer.border == @outer.border
  claim every part: Part {
    result.of(part).right >= @of(part).right and result.of(part).left >= @of(part).left
  }

  claim every part: Part {
    (part == :whole) != (held is :whole(_))
      or (result.of(part).right >= held.of(part).right
        and result.of(part).left >= held.of(part).left - panel.width())
  }

  claim every side: Side {
    held.parts(side).sum(part => result.room_in(held, part)) <= panel.width()
  }

  // Until the piece is divided, they keep nothing more out of the panel itself.
  claim if held is :whole(needle) {
    result.outer.right == max(@outer.right, needle.right)
      and result.outer.left == max(@outer.left, needle.left - panel.width())
  }

  (right, left) = (held.of(:right_half), held.of(:left_half))
  HeldMargins {
    outer: @outer.at_least(right.right, left.left - panel.width()),
    neck: @neck.at_least(left.right + max(split, 0), right.left - min(split, panel.width())),
  }
}

fn Margins.at_least(self, right: Int, left: Int) -> Margins {
  Margins { ..self, right: max(@right, right), left: max(@left, left) }
}

fn at_outer(changes: [Change]) -> List<Change> { changes.filter(change => not change.at_neck) }
fn at_neck(changes: [Change]) -> List<Change> { changes.filter(change => change.at_neck) }
