// The knitter's place in a piece. No counter is kept here. They're all worked out from this, in
// counters.stet, so none can be left behind when she unpicks.
import json { Json }

pub type Progress { pub readonly rows_done: Size = 0 }
pub Progress is Json

pub fn Progress.new() -> Progress { Progress {} }

pub fn Progress.knit_to(edit self, row: Size) {
  claim @rows_done == max(old @rows_done, row)

  if row <= @rows_done { return }
  @rows_done = row
}

// Leaves `row` as the last one on the needle.
pub fn Progress.unpick_to(edit self, row: Size) {
  claim @rows_done == min(old @rows_done, row)

  if row >= @rows_done { return }
  @rows_done = row
}

spec fn knitted(progress: Progress, row: Size) -> Progress {
  var changed = progress
  changed.knit_to(row)
  changed
}

spec fn unpicked(progress: Progress, row: Size) -> Progress {
  var changed = progress
  changed.unpick_to(row)
  changed
}

// However far she knits, unpicking brings her back to the same place, in one go or in stages.
pub proof fn unpicking_restores(earlier: Progress, partway: Size, furthest: Size) {
  require earlier.rows_done <= partway <= furthest
  claim unpicked(unpicked(knitted(earlier, furthest), partway), earlier.rows_done) == earlier
}
