// The counters that a knitter would otherwise keep on paper.
import ./guide { Guide }
import ./progress { Progress }
import ./shaping { Change, Shaping, rows_of }

pub data Counters { rows_done: Size, stitches: Int, tallies: List<Tally> }

// How far one instruction has got. `done` and `total` count stitches.
pub data Tally { shaping: Shaping, done: Int, total: Int, rows: List<Int>, next_row: Int? }

pub fn count(guide: Guide, progress: Progress) -> Counters {
  claim result.rows_done == min(progress.rows_done, guide.rows.size)
  claim if guide.rows.get(result.rows_done) is some(next) { result.stitches == next.before.count() }

  // A plan that's being edited may be too short for a moment, and that mustn't lose her place.
  rows_done = min(progress.rows_done, guide.rows.size)
  Counters {
    rows_done,
    stitches: guide.needle_after(rows_done).count(),
    tallies: guide.plan.shapings.map(shaping => tally(shaping, guide.changes, rows_done)),
  }
}

fn tally(shaping: Shaping, changes: [Change], rows_done: Int) -> Tally {
  own = changes.filter(change => change.shaping_id == shaping.id)
  done = own.filter(change => change.row <= rows_done).sum(change => change.stitches)
  rows = rows_of(own)
  next_row = rows.first_where(row => row > rows_done)
  Tally { shaping, done, total: own.sum(change => change.stitches), next_row, rows }
}
