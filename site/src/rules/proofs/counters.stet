// The sums behind the tallies' claims.
part of counters

spec fn growth_by(changes: [Change], row: Int) -> Int {
  changes.sum(change => if change.row <= row { change.growth() } else { 0 })
}

// The needle has grown by all the changes up to a row.
proof fn needle_follows_changes(guide: Guide, row: Int) {
  require 0 <= row <= guide.rows.size
  claim guide.needle_after(row).count() == guide.plan.stitches + growth_by(guide.changes, row)

  if row > 0 {
    needle_follows_changes(guide, row - 1)
    one_more_row(guide.changes, row)
  }
}

proof fn one_more_row(changes: [Change], row: Int) {
  claim growth_by(changes, row)
    == growth_by(changes, row - 1) + growth_of(changes.filter(change => change.row == row))
}

spec fn share(shaping: Shaping, changes: [Change], row: Int) -> Int {
  changes.sum(change => if change.shaping_id == shaping.id and change.row <= row {
    change.growth()
  } else {
    0
  })
}

// Each change is in the share of just one instruction.
proof fn shares_add_up(shapings: [Shaping], changes: [Change], row: Int) {
  require every change in changes {
    shapings.count(shaping => shaping.id == change.shaping_id) == 1
  }

  claim shapings.sum(shaping => share(shaping, changes, row)) == growth_by(changes, row)

  if changes.last() is some(last) {
    rest = changes[..changes.size - 1]
    shares_add_up(shapings, rest, row)
    one_more_change(shapings, rest, last, row)
  }
}

proof fn one_more_change(shapings: [Shaping], changes: [Change], last: Change, row: Int) {
  claim shapings.sum(shaping => share(shaping, changes + [last], row))
    == shapings.sum(shaping => share(shaping, changes, row))
      + shapings.count(shaping => shaping.id == last.shaping_id) * growth_by([last], row)
}

// All of an instruction's changes are the same size, and go the same way.
proof fn changes_are_alike(shaping: Shaping, changes: [Change], row: Int) {
  require every change in changes { change.shaping_id != shaping.id or shaping.owns(change) }

  spec own = changes.filter(change => change.shaping_id == shaping.id)
  spec total = own.sum(change => change.stitches)
  spec done = own.filter(change => change.row <= row).sum(change => change.stitches)
  claim total == own.size * shaping.stitches
  claim done <= total and (done == total) == own.all(change => change.row <= row)
  claim share(shaping, changes, row) == if shaping.action.adds { done } else { -done }

  if changes.last() is some(last) {
    rest = changes[..changes.size - 1]
    prove changes == rest + [last]
    changes_are_alike(shaping, rest, row)
  }
}
