// Compares two guides to one piece, to see whether the second has lost any of the first's repeats.
import ./course { Course }
import ./guide { Guide }
import ./stitch { Stitch }

// Whether every stitch that one row works in pattern is worked so in the other, by the same half.
spec fn keeps_repeats(before: Course, after: Course, plain: Stitch) -> Bool {
  every section in before.sections {
    every column: Int {
      if section.row.has_repeat_in(column) and section.row.repeat.stitches.any(it => it != plain) {
        after.row_of(section.part) is some(row) and row.has_repeat_in(column)
      }
    }
  }
}

pub spec fn loses_repeat_in(before: Guide, after: Guide, row: Int) -> Bool {
  was = before.rows.get(row - 1) else return false
  now = after.rows.get(row - 1) else return true
  not keeps_repeats(was, now, before.plan.ground.stitch(was.side))
}
