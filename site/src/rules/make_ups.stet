// All that a make-up does to the guide, which takes them one at a time, in the order she made them.
//
// 1. It moves the change that she missed to a later row (`as_worked`).
// 2. Until then, that edge has more stitches than it should, or fewer (`Debt`).
// 3. So the rows in between are worked out again. Their repeats are already in the fabric, so those
//    are taken from what she was told, and aren't fitted afresh (`Told`).
import ./bounds { Bound, Bounds, HeldBounds }
import ./course { Course }
import ./held { Held, Part }
import ./margins { HeldMargins, Margins }
import ./needle { Edge, Needle }
import ./shaping { Change, total }

// A decrease or an increase that was missed, and the later row that it's worked in instead.
pub data MakeUp { missed: Change, row: Int } where missed.row < row and not missed.action.begins_row

// A change that's missed in row 3 and made up in row 6 is owed as rows 3 to 5 end, and as rows 4 to
// 6 begin.
fn MakeUp.is_owed_after(self, row: Int) -> Bool { @missed.row <= row < @row }
fn MakeUp.is_owed_before(self, row: Int) -> Bool { @missed.row < row <= @row }

// Whether the row is one that keeps the repeats she was told. The row that makes up an increase
// still begins short of stitches, so it's among them.
pub fn MakeUp.spans(self, row: Int) -> Bool {
  @is_owed_after(row) or (@is_owed_before(row) and @missed.action == :increase)
}

// The changes as they're really worked. A make-up does nothing if its instruction has been edited
// so that it no longer asks for what was missed.
pub fn as_worked(planned: [Change], make_ups: [MakeUp]) -> List<Change> {
  // No shaping is lost or doubled. It's only put off.
  claim result.size == planned.size
  claim every i, change in planned {
    result[i] == Change { ..change, row: result[i].row } and result[i].row >= change.row
  }

  claim result == after_make_ups(planned, make_ups)

  // A change that nobody missed stays in its row.
  claim every i, change in planned {
    result[i] == change or any make_up in make_ups { make_up.missed == change }
  }

  var changes: List<Change> = planned
  for make_up in make_ups {
    if changes.find(make_up.missed) is some(at) { changes[at].row = make_up.row }
  }

  changes
}

// Each make-up, in turn, moves one change to its own row.
pub spec fn after_make_ups(planned: [Change], make_ups: [MakeUp]) -> [Change] {
  claim every id: Int {
    result.count(change => change.shaping_id == id)
      == planned.count(change => change.shaping_id == id)
  }

  last = make_ups.last() else return planned
  earlier = after_make_ups(planned, make_ups[..make_ups.size - 1])
  at = earlier.find(last.missed) else return earlier
  earlier.with_item_at(at, Change { ..last.missed, row: last.row })
}

// A make-up changes nothing that's due before the row that was missed.
pub proof fn earlier_rows_stay(changes: [Change], make_up: MakeUp, row: Int) {
  require row < make_up.missed.row
  claim after_make_ups(changes, [make_up]).filter(change => change.row == row)
    == changes.filter(change => change.row == row)
}

// The make-ups whose instructions still ask for what was missed.
pub fn in_effect(planned: [Change], make_ups: [MakeUp]) -> List<MakeUp> {
  claim after_make_ups(planned, result) == after_make_ups(planned, make_ups)
  claim every at, make_up in result { after_make_ups(planned, result[..at]).has(make_up.missed) }

  var kept = List<MakeUp>()
  for make_up in make_ups {
    if as_worked(planned, kept).has(make_up.missed) { kept.push(make_up) }
  }

  kept
}

// What one edge is owed in one row.
data Debt {
  // How many stitches it's short as the row begins, for missed increases.
  lacking: Size = 0,
  // How many it has over as the row ends, for missed decreases, and how many this row missed.
  extra: Size = 0,
  just_missed: Size = 0,
  // Whether anything is left for a later row to make up.
  outlasts_row: Bool = false,
}

fn Debt.add(edit self, make_up: MakeUp, row: Int) {
  missed = make_up.missed
  if make_up.is_owed_after(row) { @outlasts_row = true }
  if missed.action == :increase {
    if make_up.is_owed_before(row) { @lacking += missed.stitches }
  } else if make_up.is_owed_after(row) {
    @extra += missed.stitches
    if missed.row == row { @just_missed += missed.stitches }
  }
}

// What each of the outer edges and the neck edges is owed in one row.
pub type Debts {
  outer_right: Debt = Debt {},
  outer_left: Debt = Debt {},
  neck_right: Debt = Debt {},
  neck_left: Debt = Debt {},
}

pub fn Debts.new(make_ups: [MakeUp], row: Int) -> Debts {
  claim result.lack_just(make_ups, row)
  claim if make_ups.all(it => not it.missed.row <= row < it.row) { result.have_no_extra() }

  var debts = Debts {}
  for make_up in make_ups {
    debts.at(make_up.missed.edge, make_up.missed.at_neck).add(make_up, row)
  }

  debts
}

fn Debts.at(self, edge: Edge, at_neck: Bool) -> edit Debt {
  match (edge, at_neck) {
    (:right, false) => @outer_right
    (:left, false) => @outer_left
    (:right, true) => @neck_right
    (:left, true) => @neck_left
  }
}

// How many stitches an edge lacks as a row begins, for increases that are yet to be made up.
pub spec fn lacking(make_ups: [MakeUp], row: Int, edge: Edge, at_neck: Bool) -> Int {
  claim result >= 0

  make_ups.sum(it => {
    is_here = it.missed.edge == edge and it.missed.at_neck == at_neck
    is_owed = it.missed.action == :increase and it.missed.row < row <= it.row
    if is_here and is_owed { it.missed.stitches } else { 0 }
  })
}

pub spec fn Debts.lack_just(self, make_ups: [MakeUp], row: Int) -> Bool {
  every edge: Edge {
    @at(edge, false).lacking == lacking(make_ups, row, edge, false)
      and @at(edge, true).lacking == lacking(make_ups, row, edge, true)
  }
}

spec fn Debts.have_no_extra(self) -> Bool {
  every edge: Edge { @at(edge, false).extra == 0 and @at(edge, true).extra == 0 }
}

// Takes the stitches that missed decreases have left into the margins of a row that works `due`.
pub fn Debts.widen(self, margins: HeldMargins, due: [Change]) -> HeldMargins {
  claim result.outer.edge_stitches == margins.outer.edge_stitches
  claim every edge: Edge {
    result.outer.at(edge) >= margins.outer.at(edge)
      and result.neck.at(edge) >= margins.neck.at(edge)
  }

  claim if @have_no_extra() { result == margins }

  extra = @outer_right.extra + @outer_left.extra + @neck_right.extra + @neck_left.extra
  if extra == 0 { return margins }
  HeldMargins {
    outer: Margins {
      ..margins.outer,
      right: @margin(margins.outer, due, :right, at_neck: false),
      left: @margin(margins.outer, due, :left, at_neck: false),
    },
    neck: Margins {
      ..margins.neck,
      right: @margin(margins.neck, due, :right, at_neck: true),
      left: @margin(margins.neck, due, :left, at_neck: true),
    },
  }
}

// She knitted the row as if every decrease had been made, so a missed one makes no room for a
// repeat. It keeps out both of its stitches in its own row, and the extra one after that.
fn Debts.margin(self, usual: Margins, due: [Change], edge: Edge, at_neck: Bool) -> Int {
  debt = @at(edge, at_neck)
  if debt.extra == 0 { return usual.at(edge) }
  own = due.filter(change => change.at_neck == at_neck)
  bound_off = max(0, total(own, edge, :bind_off) - total(own, edge, :cast_on))
  shaped = bound_off + 2 * total(own, edge, :decrease)
  max(usual.at(edge), usual.edge_stitches + shaped + debt.just_missed + debt.extra)
}

// A row as it stood before her latest make-up, which was of `made_up`. `split` is where its halves
// parted a panel.
pub data Told { course: Course, split: Int, is_finished: Bool, made_up: Change }

// The bounds for working this row again, on the needle that she really had.
pub fn Told.bounds(self, margins: HeldMargins, held: Held, debts: Debts) -> HeldBounds {
  require (held is :whole(_)) == (@course.before is :whole(_))
  claim every edge: Edge {
    (outer, neck) = (result.outer.at(edge), result.neck.at(edge))
    outer.edge_stitches == margins.outer.edge_stitches
      and neck.edge_stitches == margins.outer.edge_stitches
      and outer.lacking == debts.at(edge, false).lacking
      and neck.lacking == debts.at(edge, true).lacking
  }

  claim if @is_finished { @covers(result, held) }

  usual = HeldBounds(margins)
  HeldBounds {
    outer: Bounds {
      right: @bound(usual, held, debts, :right_half, :right),
      left: @bound(usual, held, debts, :left_half, :left),
    },
    neck: Bounds {
      right: @bound(usual, held, debts, :left_half, :right),
      left: @bound(usual, held, debts, :right_half, :left),
    },
  }
}

fn Told.bound(self, usual: HeldBounds, held: Held, debts: Debts, half: Part, edge: Edge) -> Bound {
  at_neck = half.neck == edge
  (bound, debt) = (usual.of(half).at(edge), debts.at(edge, at_neck))
  if not @stands_at(edge, at_neck, debt) { return bound }
  short = Bound { ..bound, lacking: debt.lacking }
  Bound { ..short, plain: max(@beside_repeats(held, half, edge), short.fewest_edge_stitches()) }
}

// Whether the repeats end where she was told at this edge. If not, they're fitted to its margin.
fn Told.stands_at(self, edge: Edge, at_neck: Bool, debt: Debt) -> Bool {
  // She has knitted them, or else the edge is short, and its margin could cost her one.
  if @is_finished or debt.lacking > 0 { return true }

  // Otherwise the row is still to be knitted. If the edge is owed something beyond it, then she has
  // unpicked to here since an earlier make-up, and the row is given again as it was last shown. But
  // if her latest make-up is at this edge too, its shaping has changed, and it's fitted afresh.
  debt.outlasts_row and not (@made_up.edge == edge and @made_up.at_neck == at_neck)
}

// How many of her stitches lie between an edge and the repeats that she was told to knit.
fn Told.beside_repeats(self, held: Held, half: Part, edge: Edge) -> Int {
  needle = held.of(half)
  row = @course.row_of(half) else return needle.count()
  (right, left) = row.beside_repeats(needle)
  if edge == :right { right } else { left }
}

// Whether the repeats that she was told to knit cover all the room between the bounds.
pub spec fn Told.covers(self, bounds: HeldBounds, held: Held) -> Bool {
  every part: Part {
    (part == :whole) != (held is :whole(_)) or @covers_part(part, bounds.of(part), held.of(part))
  }
}

pub spec fn Told.covers_part(self, part: Part, bounds: Bounds, needle: Needle) -> Bool {
  (first, end) = (bounds.right.plain - needle.right, needle.left - bounds.left.plain)
  first >= end
    or (@course.row_of(part) is some(row)
      and row.has_repeat_in(first)
      and row.has_repeat_in(end - 1))
}
