// What a make-up does to the guide. It moves a missed change to a later row, and so changes the
// stitches of rows that she has already been given. Their repeats are in the fabric, so they're
// taken from what she was told, and aren't fitted afresh.
import ./course { Course }
import ./held { Held, Part }
import ./margins { HeldMargins, Margins }
import ./needle { Edge, Needle }
import ./shaping { Change }

// A decrease or an increase that was missed, and the later row that it's worked in instead.
pub data MakeUp { missed: Change, row: Int } where missed.row < row and not missed.action.begins_row

// Whether the row is one that keeps the repeats she was told. The row that makes up an increase
// still begins short of stitches, so it's among them.
pub fn MakeUp.spans(self, row: Int) -> Bool {
  @missed.row <= row < @row or (row == @row and @missed.action == :increase)
}

// The changes as they're really worked. A make-up does nothing if its instruction has been edited
// so that it no longer asks for what was missed.
pub fn as_worked(planned: [Change], make_ups: [MakeUp]) -> List<Change> {
  // No shaping is lost or doubled. It's only put off.
  claim result.size == planned.size
  claim every i, change in planned {
    result[i] == Change { ..change, row: result[i].row } and result[i].row >= change.row
  }

  claim result == after_make_ups(planned, make_ups)

  // A change that nobody missed stays in its row.
  claim every i, change in planned {
    result[i] == change or any make_up in make_ups { make_up.missed == change }
  }

  var changes: List<Change> = planned
  for make_up in make_ups {
    if changes.find(make_up.missed) is some(at) { changes[at].row = make_up.row }
  }

  changes
}

// Each make-up, in turn, moves one change to its own row.
pub spec fn after_make_ups(planned: [Change], make_ups: [MakeUp]) -> [Change] {
  claim every id: Int {
    result.count(change => change.shaping_id == id)
      == planned.count(change => change.shaping_id == id)
  }

  last = make_ups.last() else return planned
  earlier = after_make_ups(planned, make_ups[..make_ups.size - 1])
  at = earlier.find(last.missed) else return earlier
  earlier.with_item_at(at, Change { ..last.missed, row: last.row })
}

// A make-up changes nothing that's due before the row that was missed.
pub proof fn earlier_rows_stay(changes: [Change], make_up: MakeUp, row: Int) {
  require row < make_up.missed.row
  claim after_make_ups(changes, [make_up]).filter(change => change.row == row)
    == changes.filter(change => change.row == row)
}

// The make-ups whose instructions still ask for what was missed.
pub fn in_effect(planned: [Change], make_ups: [MakeUp]) -> List<MakeUp> {
  claim after_make_ups(planned, result) == after_make_ups(planned, make_ups)
  claim every at, make_up in result { after_make_ups(planned, result[..at]).has(make_up.missed) }

  var kept = List<MakeUp>()
  for make_up in make_ups {
    if as_worked(planned, kept).has(make_up.missed) { kept.push(make_up) }
  }

  kept
}

// How many stitches an edge lacks as a row begins, for increases that are yet to be made up.
pub fn lacking(make_ups: [MakeUp], row: Int, edge: Edge, at_neck: Bool) -> Int {
  claim result >= 0

  make_ups.sum(it => {
    is_here = it.missed.edge == edge and it.missed.at_neck == at_neck
    is_owed = it.missed.action == :increase and it.missed.row < row <= it.row
    if is_here and is_owed { it.missed.stitches } else { 0 }
  })
}

// A row as it stood before her latest make-up, which was of `made_up`. `split` is where its halves
// parted a panel.
pub data Told { course: Course, split: Int, is_finished: Bool, made_up: Change }

// The margins for working this row again on the needle that she really had, while `owed` has been
// missed and not yet made up.
pub fn Told.margins(self, usual: HeldMargins, held: Held, owed: [Change]) -> HeldMargins {
  require (held is :whole(_)) == (@course.before is :whole(_))
  claim result.outer.border == usual.outer.border
  claim every edge: Edge {
    result.outer.lacks(edge) == usual.outer.lacks(edge)
      and result.neck.lacks(edge) == usual.neck.lacks(edge)
  }

  // In a finished row, there's room between them only for the repeats that she was told to knit.
  claim if @is_finished {
    every part: Part {
      (part == :whole) != (held is :whole(_)) or @bounds(result.of(part), held.of(part), part)
    }
  }

  HeldMargins {
    outer: Margins {
      ..usual.outer,
      right: @margin(usual.outer, held, owed, :right_half, :right),
      left: @margin(usual.outer, held, owed, :left_half, :left),
    },
    neck: Margins {
      ..usual.neck,
      right: @margin(usual.neck, held, owed, :left_half, :right),
      left: @margin(usual.neck, held, owed, :right_half, :left),
    },
  }
}

// An edge keeps what she was told in a finished row, and while it lacks an increase. So does one
// with an extra stitch, in a row that she has unpicked, unless the latest make-up has shaped it
// since.
fn Told.margin(self, usual: Margins, held: Held, owed: [Change], half: Part, edge: Edge) -> Int {
  is_untouched = owed.any(it => is_at(it, half, edge)) and not is_at(@made_up, half, edge)
  if not (@is_finished or usual.lacks(edge) > 0 or is_untouched) { return usual.at(edge) }
  max(@beside_repeats(held, half, edge), usual.border_at(edge))
}

fn is_at(change: Change, half: Part, edge: Edge) -> Bool {
  half.has(change) and change.edge == edge
}

// How many of her stitches lie between an edge and the repeats that she was told to knit.
fn Told.beside_repeats(self, held: Held, half: Part, edge: Edge) -> Int {
  needle = held.of(half)
  row = @course.row_of(half) else return needle.count()
  (first, end) = row.columns()
  if edge == :right { needle.right + first } else { needle.left - end }
}

pub spec fn Told.bounds(self, margins: Margins, needle: Needle, part: Part) -> Bool {
  (first, end) = (margins.right - needle.right, needle.left - margins.left)
  first >= end
    or (@course.row_of(part) is some(row)
      and row.has_repeat_in(first)
      and row.has_repeat_in(end - 1))
}
