// The counters that a knitter would otherwise keep on paper.
import ./guide { Guide }
import ./held { Held }
import ./progress { Progress }
import ./shaping { Change, Shaping, growth_of, rows_of }

part proofs/counters

pub data Counters { rows_done: Size, held: Held, tallies: List<Tally> }

pub fn Counters.stitches(self) -> Int { @held.count() }

// How far one instruction has got. `done` and `total` count stitches.
pub data Tally { shaping: Shaping, done: Int, total: Int, rows: List<Int>, next_row: Int? }

spec fn Tally.growth(self) -> Int {
  if @shaping.action.adds { @done } else { -@done }
}

spec fn Tally.is_true_of(self, changes: [Change], rows_done: Int) -> Bool {
  own = changes.filter(change => change.shaping_id == @shaping.id)
  @done == own.sum(change => if change.row <= rows_done { change.stitches } else { 0 })
    and own.all(change => @rows.has(change.row))
    and @rows.all(row => own.any(change => change.row == row))
    and match @next_row {
      some(next) =>
        next > rows_done and @rows.has(next) and not @rows.any(row => rows_done < row < next)
      none => @rows.all(row => row <= rows_done)
    }
}

// An edit may leave the guide short of her place. She keeps the place, but it has no counters.
pub fn count(guide: Guide, progress: Progress) -> Counters? {
  claim (result is none) == (progress.rows_done > guide.rows.size)

  // The counters are never those of some other row than hers.
  claim if result is some(counters) { counters == count_at(guide, progress.rows_done) }

  if progress.rows_done > guide.rows.size { return none }
  count_at(guide, progress.rows_done)
}

fn count_at(guide: Guide, rows_done: Size) -> Counters {
  proved require rows_done <= guide.rows.size
  claim result.rows_done == rows_done
  claim if guide.rows.get(result.rows_done) is some(next) {
    result.stitches() == next.before.count()
      and (result.held == next.before or guide.plan.divides_in(rows_done + 1))
  }

  claim (result.held is :halves(_, _)) == guide.plan.is_divided_in(rows_done)
  claim result.tallies.map(tally => tally.shaping) == guide.plan.instructions()
  claim every tally in result.tallies { tally.is_true_of(guide.changes, result.rows_done) }

  // Each tally counts up to what she entered, and reads "done" just when it has got there.
  claim every tally in result.tallies {
    tally.total == tally.shaping.changes_asked() * tally.shaping.stitches
      and 0 <= tally.done <= tally.total
      and (tally.next_row is none) == (tally.done == tally.total)
  }

  // The tallies never disagree with the needle.
  claim result.stitches() == guide.plan.stitches + result.tallies.sum(tally => tally.growth())

  proof needle_follows_changes(guide, rows_done)
  proof shares_add_up(guide.plan.instructions(), guide.changes, rows_done)
  Counters {
    rows_done,
    held: guide.needle_after(rows_done),
    tallies: guide.plan.instructions().map(shaping => tally(shaping, guide.changes, rows_done)),
  }
}

fn tally(shaping: Shaping, changes: [Change], rows_done: Int) -> Tally {
  proved require every change in changes { change.shaping_id != shaping.id or shaping.owns(change) }
  claim result.shaping == shaping and result.is_true_of(changes, rows_done)
  claim result.total == changes.count(change => change.shaping_id == shaping.id) * shaping.stitches
  claim 0 <= result.done <= result.total
  claim (result.next_row is none) == (result.done == result.total)
  claim result.growth() == share(shaping, changes, rows_done)

  proof changes_are_alike(shaping, changes, rows_done)
  own = changes.filter(change => change.shaping_id == shaping.id)
  done = own.filter(change => change.row <= rows_done).sum(change => change.stitches)
  rows = rows_of(own)
  next_row = rows.first_where(row => row > rows_done)
  Tally { shaping, done, total: own.sum(change => change.stitches), next_row, rows }
}
