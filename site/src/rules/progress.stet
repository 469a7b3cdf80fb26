// The knitter's place in a piece, and the make-ups that she has made on the way. No counter is kept
// here. They're all worked out from this, in counters.stet, so none can be left behind when she
// unpicks.
import json { Json }
import ./make_ups { MakeUp, in_effect }
import ./shaping { Change }

pub type Progress { pub readonly rows_done: Size = 0, pub readonly make_ups: List<MakeUp> = [] }
  // A mistake is remembered only while it's in the fabric.
  claim every make_up in @make_ups { make_up.missed.row <= @rows_done }

pub Progress is Json

pub fn Progress.new() -> Progress { Progress {} }

pub fn Progress.knit_to(edit self, row: Size) {
  claim @rows_done == max(old @rows_done, row)
  claim @make_ups == old @make_ups

  if row <= @rows_done { return }
  @rows_done = row
}

// Leaves `row` as the last one on the needle.
pub fn Progress.unpick_to(edit self, row: Size) {
  claim @rows_done == min(old @rows_done, row)
  claim @make_ups == (old @make_ups).filter(make_up => make_up.missed.row <= row)

  if row >= @rows_done { return }
  @rows_done = row
  @make_ups = @make_ups.filter(make_up => make_up.missed.row <= row)
}

// Moves a change that was missed to the next row.
pub fn Progress.make_up(edit self, missed: Change) {
  require missed.row <= @rows_done and not missed.action.begins_row
  claim @rows_done == old @rows_done
  claim @make_ups == old @make_ups + [MakeUp { missed, row: @rows_done + 1 }]

  @make_ups.push(MakeUp { missed, row: @rows_done + 1 })
}

pub fn Progress.take_back(edit self, make_up: MakeUp) {
  claim @rows_done == old @rows_done
  claim @make_ups == match (old @make_ups).find(make_up) {
    some(at) => (old @make_ups).without(at)
    none => old @make_ups
  }

  if @make_ups.find(make_up) is some(at) { _ = @make_ups.remove(at) }
}

pub fn Progress.make_ups_due(self, planned: [Change]) -> List<MakeUp> {
  in_effect(planned, @make_ups).filter(make_up => make_up.row == @rows_done + 1)
}
