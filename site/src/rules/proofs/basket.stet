// Whatever the knitter does beyond a place, she can unpick to it. That's so at first, and each move
// that the page offers keeps it so.
part of basket

spec fn Piece.moved_to(self, rows: Size) -> Piece {
  var changed = self
  changed.set_rows_done(rows)
  changed
}

// This is none if the make-up is refused, which changes nothing.
fn Piece.made_up(self, missed: Change, accepts_loss: Bool) -> Piece? {
  var changed = self
  if changed.make_up(missed, accepts_loss) != :made_up { return none }
  changed
}

spec fn Piece.taken_back(self, make_up: MakeUp) -> Piece {
  var changed = self
  changed.progress.take_back(make_up)
  changed
}

// Whether unpicking would give back the earlier piece, apart from its ticks.
spec fn Piece.unpicks_to(self, earlier: Piece) -> Bool {
  @progress.rows_done >= earlier.progress.rows_done
    and identical(@moved_to(earlier.progress.rows_done), Piece { ..earlier, ticked: [] })
}

spec fn Piece.counters(self) -> Counters? { count(@guide(), @progress) }

pub proof fn unpicking_restores_counters(earlier: Piece, now: Piece) {
  claim earlier.unpicks_to(earlier)
  claim if now.unpicks_to(earlier) {
    now.moved_to(earlier.progress.rows_done).counters() == earlier.counters()
  }
}

pub proof fn moving_can_be_unpicked(earlier: Piece, now: Piece, rows: Size) {
  require now.unpicks_to(earlier) and rows >= earlier.progress.rows_done
  claim now.moved_to(rows).unpicks_to(earlier)

  forgetting_in_stages(now.progress.make_ups, rows, earlier.progress.rows_done)
}

pub proof fn making_up_can_be_unpicked(
  earlier: Piece,
  now: Piece,
  missed: Change,
  accepts_loss: Bool,
) {
  require now.unpicks_to(earlier) and not missed.action.begins_row
  require earlier.progress.rows_done < missed.row <= now.progress.rows_done
  claim if now.made_up(missed, accepts_loss) returns some(mended) { mended.unpicks_to(earlier) }
}

pub proof fn taking_back_can_be_unpicked(earlier: Piece, now: Piece, make_up: MakeUp) {
  require now.unpicks_to(earlier) and earlier.progress.rows_done < make_up.missed.row
  claim now.taken_back(make_up).unpicks_to(earlier)

  if now.progress.make_ups.find(make_up) is some(at) {
    forgotten_anyway(now.progress.make_ups, at, earlier.progress.rows_done)
  }
}

spec fn missed_by(make_ups: [MakeUp], row: Int) -> [MakeUp] {
  make_ups.filter(make_up => make_up.missed.row <= row)
}

proof fn forgetting_in_stages(make_ups: [MakeUp], partway: Int, row: Int) {
  require row <= partway
  claim missed_by(missed_by(make_ups, partway), row) == missed_by(make_ups, row)
}

proof fn forgotten_anyway(make_ups: [MakeUp], at: Int, row: Int) {
  require 0 <= at < make_ups.size and make_ups[at].missed.row > row
  claim missed_by(make_ups.without(at), row) == missed_by(make_ups, row)
}
