// The page's state: the saved pieces, and the guide to the one that's open. Views read it here, and
// change it only through these functions.
import storage
import ./rules/counters { count }
import ./rules/guide { Guide }
import ./rules/samples

live store = storage.slot("knitting-basket", samples.first_basket())

pub live basket = @store.value
pub live piece = @basket.pieces[@basket.open]
pub live plan = @piece.plan
pub live guide = Guide(@plan, @plan.changes())
pub live counters = count(@guide, @piece.progress)
pub live rows_done = @counters.rows_done

// This is none once there are no more rows to knit.
pub live current_row = @guide.rows.get(@rows_done)

pub fn finish_row() {
  if @current_row is none { return }
  row = @rows_done + 1
  @store.change(it => it.pieces[it.open].progress.knit_to(row))
}

pub fn unpick_row() {
  if @rows_done > 0 { unpick_to(@rows_done - 1) }
}

pub fn unpick_to(row: Size) {
  @store.change(it => it.pieces[it.open].progress.unpick_to(row))
}
