// The knitter's place in a piece. No counter is kept here. They're all worked out from this, in
// counters.stet, so none can be left behind when she unpicks.
import json { Json }
import ./needle { Edge }
import ./shaping { Change }

// A decrease or an increase that was missed, and the later row that it's worked in instead.
pub data MakeUp { missed: Change, row: Int } where missed.row < row and not missed.action.begins_row

// Whether the row is one that keeps the repeats she was told. The row that makes up an increase
// still begins short of stitches, so it's among them.
pub fn MakeUp.spans(self, row: Int) -> Bool {
  @missed.row <= row < @row or (row == @row and @missed.action == :increase)
}

pub type Progress { pub readonly rows_done: Size = 0, pub readonly make_ups: List<MakeUp> = [] }
  // A mistake is remembered only while it's in the fabric.
  claim every make_up in @make_ups { make_up.missed.row <= @rows_done }

pub Progress is Json

pub fn Progress.new() -> Progress { Progress {} }

pub fn Progress.knit_to(edit self, row: Size) {
  claim @rows_done == max(old @rows_done, row)
  claim @make_ups == old @make_ups

  if row <= @rows_done { return }
  @rows_done = row
}

// Leaves `row` as the last one on the needle.
pub fn Progress.unpick_to(edit self, row: Size) {
  claim @rows_done == min(old @rows_done, row)
  claim @make_ups == (old @make_ups).filter(make_up => make_up.missed.row <= row)

  if row >= @rows_done { return }
  @rows_done = row
  @make_ups = @make_ups.filter(make_up => make_up.missed.row <= row)
}

// Moves a change that was missed to the next row.
pub fn Progress.make_up(edit self, missed: Change) {
  require missed.row <= @rows_done and not missed.action.begins_row
  claim @rows_done == old @rows_done
  claim @make_ups == old @make_ups + [MakeUp { missed, row: @rows_done + 1 }]

  @make_ups.push(MakeUp { missed, row: @rows_done + 1 })
}

pub fn Progress.take_back(edit self, make_up: MakeUp) {
  claim @rows_done == old @rows_done
  claim @make_ups == match (old @make_ups).find(make_up) {
    some(at) => (old @make_ups).without(at)
    none => old @make_ups
  }

  if @make_ups.find(make_up) is some(at) { _ = @make_ups.remove(at) }
}

// The changes as they're really worked. A make-up does nothing if its instruction has been edited
// so that it no longer asks for what was missed.
pub fn as_worked(planned: [Change], make_ups: [MakeUp]) -> List<Change> {
  // No shaping is lost or doubled. It's only put off.
  claim result.size == planned.size
  claim every i, change in planned {
    result[i] == Change { ..change, row: result[i].row } and result[i].row >= change.row
  }

  claim result == after_make_ups(planned, make_ups)

  // A change that nobody missed stays in its row.
  claim every i, change in planned {
    result[i] == change or any make_up in make_ups { make_up.missed == change }
  }

  var changes: List<Change> = planned
  for make_up in make_ups {
    if changes.find(make_up.missed) is some(at) { changes[at].row = make_up.row }
  }

  changes
}

// Each make-up, in turn, moves one change to its own row.
pub spec fn after_make_ups(planned: [Change], make_ups: [MakeUp]) -> [Change] {
  claim every id: Int {
    result.count(change => change.shaping_id == id)
      == planned.count(change => change.shaping_id == id)
  }

  last = make_ups.last() else return planned
  earlier = after_make_ups(planned, make_ups[..make_ups.size - 1])
  at = earlier.find(last.missed) else return earlier
  earlier.with_item_at(at, Change { ..last.missed, row: last.row })
}

// A make-up changes nothing that's due before the row that was missed.
pub proof fn earlier_rows_stay(changes: [Change], make_up: MakeUp, row: Int) {
  require row < make_up.missed.row
  claim after_make_ups(changes, [make_up]).filter(change => change.row == row)
    == changes.filter(change => change.row == row)
}

// The make-ups whose instructions still ask for what was missed.
pub fn in_effect(planned: [Change], make_ups: [MakeUp]) -> List<MakeUp> {
  claim after_make_ups(planned, result) == after_make_ups(planned, make_ups)
  claim every at, make_up in result { after_make_ups(planned, result[..at]).has(make_up.missed) }

  var kept = List<MakeUp>()
  for make_up in make_ups {
    if as_worked(planned, kept).has(make_up.missed) { kept.push(make_up) }
  }

  kept
}

// How many stitches an edge lacks as a row begins, for increases that are yet to be made up.
pub fn lacking(make_ups: [MakeUp], row: Int, edge: Edge, at_neck: Bool) -> Int {
  claim result >= 0

  make_ups.sum(it => {
    is_here = it.missed.edge == edge and it.missed.at_neck == at_neck
    is_owed = it.missed.action == :increase and it.missed.row < row <= it.row
    if is_here and is_owed { it.missed.stitches } else { 0 }
  })
}

pub fn Progress.make_ups_due(self, planned: [Change]) -> List<MakeUp> {
  in_effect(planned, @make_ups).filter(make_up => make_up.row == @rows_done + 1)
}

spec fn knitted(progress: Progress, row: Size) -> Progress {
  var changed = progress
  changed.knit_to(row)
  changed
}

spec fn unpicked(progress: Progress, row: Size) -> Progress {
  var changed = progress
  changed.unpick_to(row)
  changed
}

// However far she knits, unpicking brings her back to the same place, in one go or in stages.
pub proof fn unpicking_restores(earlier: Progress, partway: Size, furthest: Size) {
  require earlier.rows_done <= partway <= furthest
  claim unpicked(unpicked(knitted(earlier, furthest), partway), earlier.rows_done) == earlier
}
