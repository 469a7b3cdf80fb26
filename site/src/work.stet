// The page's state: the saved pieces, and the guide to the one that's open. Views read it here, and
// change it only through these functions.
import storage
import widgets/dialog
import widgets/toasts
import ./rules/basket { Basket, Piece }
import ./rules/counters { count }
import ./rules/guide { Guide }
import ./rules/samples { Swatch }
import ./rules/shaping { Change, Shaping }

// The area :unsent outlasts a crash. Earlier versions saved in :local, whose pieces stand in until
// the first change.
live earlier_store = storage.slot("knitting-basket", samples.first_basket())
live store = storage.slot("knitting-basket", @earlier_store.value, area: :unsent)

pub live basket = @store.value

pub live is_unreadable =
  @store.is_unreadable or (@store.found is none and @earlier_store.is_unreadable)

pub live piece = @basket.pieces[@basket.open]
pub live plan = @piece.plan
live make_ups = @piece.progress.make_ups

// This doesn't read the whole piece, so it isn't worked out again for each row that's knitted.
pub live guide = Guide(@plan, @make_ups)
pub live rows_done = @piece.progress.rows_done

// This is none while the guide stops short of her place.
pub live counters = count(@guide, @piece.progress)
pub live can_unpick = @rows_done > 0 and @counters is not none

// This is none once there are no more rows to knit.
pub live current_row = @guide.rows.get(@rows_done)

pub fn open_piece(index: Size) {
  @store.change(it => if index < it.pieces.size { it.open = index })
}

pub fn add_piece(added: Piece) { @store.change(it => it.add(added)) }

pub fn remove_piece() {
  if has_fallen_behind() { return }
  (before, title) = (copy @basket, @piece.title())
  @store.change(it => it.remove_open())
  offer_undo("Deleted “{title}”.", before)
}

// Returns false, and changes nothing, if this tab had fallen behind.
pub fn change_piece(change: pure fn(edit Piece)) -> ignorable Bool {
  if has_fallen_behind() { return false }
  @store.change(it => change(edit it.pieces[it.open]))
  true
}

fn change_with_undo(message: Str, change: pure fn(edit Piece)) {
  before = copy @basket
  if change_piece(change) { offer_undo(message, before) }
}

// A tab that has been asleep may show an old row, or the wrong piece. A press there only brings it
// up to date, since it was meant for what was on the screen.
fn has_fallen_behind() -> Bool {
  shown = copy @basket
  @earlier_store.read_again()
  @store.read_again()
  @basket != shown
}

pub fn finish_row() {
  if @current_row is not none { set_rows_done(@rows_done + 1) }
}

pub fn unpick_row() {
  if @can_unpick { set_rows_done(@rows_done - 1) }
}

// Makes this the next row to knit.
pub fn go_to_row(row: Int) {
  change_with_undo("You're now at row {row}.", it => it.set_rows_done(row - 1))
}

fn set_rows_done(rows: Size) { change_piece(it => it.set_rows_done(rows)) }

pub action make_up(missed: Change) {
  skip if running

  if has_fallen_behind() { return }
  match @store.change(it => it.pieces[it.open].make_up(missed)) {
    :made_up => {}
    :no_room => toasts.show(
      "Row {@rows_done + 1} has no room for that. Unpick a row, and make it up there.",
      kind: :warning,
    )
    :would_lose(row) => {
      asked_of = copy @basket
      is_agreed = await dialog.confirm(
        "Row {row} would lose a repeat",
        detail: "Making this up now would turn a repeat into plain stitches in row {row}, and perhaps in later rows too. You could make it up in a later row, or unpick to row {missed.row}.",
        accept: "Make it up anyway",
        is_destructive: true,
      )

      // Her answer is only good for the piece as it was when she was asked.
      if is_agreed and @basket == asked_of {
        change_piece(it => _ = it.make_up(missed, accepts_loss: true))
      }
    }
  }
}

pub fn use_swatch(swatch: Swatch) {
  change_with_undo(
    "The stitch pattern is now {swatch.label.lower_ascii()}.",
    it => swatch.put_in(edit it.plan),
  )
}

pub fn remove_shaping(shaping: Shaping) {
  change_with_undo(
    "Removed “{shaping.name}”.",
    it => it.plan.shapings.retain(other => other.id != shaping.id),
  )
}

pub fn remove_division() {
  change_with_undo("Removed the division.", it => it.plan.division = none)
}

// A change that would be a nuisance to reverse by hand.
data Undoable { message: Text, before: Basket, after: Basket }

var undoable: Undoable? = none

fn offer_undo(message: Str, take before: Basket) {
  if before != @basket { @undoable = Undoable { message, before, after: @basket } }
}

// The offer is withdrawn at the next change, here or in another tab, so it can't erase later work.
task show_undo {
  restart on @undoable, @basket

  offer = copy @undoable else return
  if offer.after == @basket and await toasts.show_with_button(offer.message, "Undo") {
    if not has_fallen_behind() { @store.set(offer.before) }
  }

  @undoable = none
}
