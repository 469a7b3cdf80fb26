// Compares two guides to one piece, to see whether the second has lost any of the first's repeats.
import ./course { Course }
import ./guide { Guide }
import ./stitch { Stitch }

// Whether every stitch that one row works in pattern is worked so in the other, by the same half.
pub spec fn keeps_repeats(before: Course, after: Course, plain: Stitch) -> Bool {
  every section in before.sections {
    every column: Int {
      if section.row.has_repeat_in(column) and section.row.repeat.stitches.any(it => it != plain) {
        after.row_of(section.part) is some(row) and row.has_repeat_in(column)
      }
    }
  }
}

pub spec fn loses_repeat_in(before: Guide, after: Guide, row: Int) -> Bool {
  was = before.rows.get(row - 1) else return false
  now = after.rows.get(row - 1) else return true
  not keeps_repeats(was, now, before.plan.ground.stitch(was.side))
}

// The first row after `rows_done` that has lost a repeat. A line that's all plain has none to lose.
pub fn first_loss(before: Guide, after: Guide, rows_done: Size) -> Int? {
  require after.rows.size >= before.rows.size
  claim if result is some(first) { first > rows_done and loses_repeat_in(before, after, first) }
  claim every row: Int {
    if rows_done < row and loses_repeat_in(before, after, row) {
      result is some(first) and first <= row
    }
  }

  for index in rows_done..before.rows.size {
    was = before.rows[index]
    if not is_kept(was, after.rows[index], before.plan.ground.stitch(was.side)) { return index + 1 }
  }

  none
}

fn is_kept(before: Course, after: Course, plain: Stitch) -> Bool {
  claim result == keeps_repeats(before, after, plain)

  for section in before.sections {
    if section.row.repeats == 0 or section.row.repeat.is_all(plain) { continue }
    (first, end) = section.row.columns()
    prove section.row.has_repeat_in(first) and section.row.has_repeat_in(end - 1)
    row = after.row_of(section.part) else return false
    (kept_from, kept_to) = row.columns()
    if first < kept_from or end > kept_to { return false }
  }

  true
}
