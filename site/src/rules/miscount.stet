// Works out where a wrong stitch count may have come from. `surplus` is how many more stitches were
// counted than expected, and is below zero if there are too few. `part` is what was counted,
// which is one half once the dividing row is done.
import ./course { Course }
import ./guide { Guide }
import ./held { Part }
import ./needle { Needle }
import ./pattern { repeat_width }
import ./row { Row }
import ./shaping { Change, rows_of }

// A row, and those of its changes that would put the count off in this direction if missed.
pub data Suspect { key row: Int, changes: List<Change> }

pub fn Suspect.stitches(self) -> Int { @changes.sum(change => change.stitches) }

pub data Diagnosis {
  suspects: List<Suspect>,
  // The rows whose repeats have decreases and increases of their own, the latest first.
  lace_rows: List<Int>,
  // Whether everything here, if it was all missed, would be enough.
  is_explained: Bool,
}

// Looks at the rows after `since`, up to `rows_done`. Rows that match exactly come first, and then
// the later ones.
pub fn diagnose(
  guide: Guide,
  since: Size,
  rows_done: Size,
  surplus: Int,
  part: Part = :whole,
) -> Diagnosis {
  // Grouping and ordering lose nothing that the search found, and put it under the right row.
  claim every change in guide.changes {
    if since < change.row <= rows_done
        and could_explain(change, surplus)
        and bears_on(guide, change, part) {
      any suspect in result.suspects { suspect.row == change.row and suspect.changes.has(change) }
    }
  }

  claim every suspect in result.suspects {
    since < suspect.row <= rows_done and every change in suspect.changes {
      guide.changes.has(change)
        and change.row == suspect.row
        and bears_on(guide, change, part)
        and if change.growth() < 0 { surplus > 0 } else { surplus < 0 }
    }
  }

  bearing = guide.changes.filter(it => part.has(it) or not guide.plan.is_divided_in(it.row))
  missed = could_be_missed(bearing, since, rows_done, surplus)
  suspects =
    rows_of(missed).map(row => Suspect { row, changes: missed.filter(it => it.row == row) })
  prove every change in missed {
    suspects.any(suspect => suspect.row == change.row and suspect.changes.has(change))
  }

  in_lace = guide.rows[since..rows_done].sum(row => lace_decreases(row, part))
  latest_first = List.filled_by(rows_done - since, back => rows_done - back)
  Diagnosis {
    suspects: suspects.sorted_by(suspect => (not is_exact(suspect, surplus.abs()), -suspect.row)),
    lace_rows: latest_first.filter(row => lace_decreases(guide.rows[row - 1], part) > 0),
    is_explained: missed.sum(change => change.stitches) + in_lace >= surplus.abs(),
  }
}

// Before the dividing row, a slip at either edge can carry across to either half.
spec fn bears_on(guide: Guide, change: Change, part: Part) -> Bool {
  division = guide.plan.division else return true
  change.row < division.row or part.has(change)
}

spec fn could_explain(change: Change, surplus: Int) -> Bool {
  0 < surplus <= -change.growth() or 0 < -surplus <= change.growth()
}

fn could_be_missed(changes: [Change], since: Int, rows_done: Int, surplus: Int) -> List<Change> {
  // If she did leave out all or part of a recent change, it's on the list.
  claim every change in changes {
    if since < change.row <= rows_done and could_explain(change, surplus) { result.has(change) }
  }

  // She's never sent to a row that she hasn't knitted, or to a slip that has the opposite effect.
  claim every change in result {
    change.row <= rows_done and if change.growth() < 0 { surplus > 0 } else { surplus < 0 }
  }

  if surplus == 0 { return [] }
  changes.filter(change => since < change.row <= rows_done and change.action.adds == (surplus < 0))
}

fn is_exact(suspect: Suspect, off_by: Int) -> Bool {
  suspect.stitches() == off_by or suspect.changes.any(change => change.stitches == off_by)
}

// A repeat is balanced, so its increases come to the same number.
fn lace_decreases(course: Course, part: Part) -> Int {
  row = course.row_of(part) else return 0
  row.repeats * row.repeat.stitches.sum(stitch => max(0, Int(stitch.uses) - stitch.makes))
}

// How many stitches should now lie between each edge and the repeats that were knitted in `row`.
pub data Landmark { row: Int, right: Int, left: Int }

// Counting from the latest repeats out to each edge shows which edge has the mistake.
pub fn landmark(guide: Guide, rows_done: Size, part: Part = :whole) -> Landmark? {
  // She has knitted those repeats and can tell them from plain, and the counts fill the needle.
  claim if result is some(mark) {
    mark.row <= rows_done
      and guide.rows[mark.row - 1].row_of(part) is some(marked)
      and marked.repeats > 0
      and marked.repeat.stitches.any(stitch => stitch != guide.plan.ground.stitch(marked.side))
      and mark.right + marked.repeats * marked.repeat.width + mark.left
        == guide.needle_after(rows_done).of(part).count()
  }

  width = repeat_width(guide.pattern)
  if width == 1 and guide.panel is none { return none }
  index = try guide.rows[..rows_done].find_last_where(course => {
    row = course.row_of(part) else return false
    plain = guide.plan.ground.stitch(row.side)
    row.repeats > 0 and row.repeat.width == width and not row.repeat.is_all(plain)
  })

  row = try guide.rows[index].row_of(part)

  // An edge may be widened back over a panel's columns for many rows, and work no repeat there.
  later = guide.rows[index + 1..rows_done]
  if guide.panel is not none and later.any(it => beside(row, it.before.of(part)) is none) {
    return none
  }

  (right, left) = try beside(row, guide.needle_after(rows_done).of(part))
  Landmark { row: index + 1, right, left }
}

// The stitches to the right and left of a row's repeats, on a later needle that has all of those.
fn beside(row: Row, needle: Needle) -> (Int, Int)? {
  (right, left) = row.beside_repeats(needle)
  if right < 0 or left < 0 { none } else { (right, left) }
}
