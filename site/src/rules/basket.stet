// The knitter's pieces, and which of them she has open. This is what the browser saves.
import json { Json }
import ./counters { Counters, count }
import ./guide { Guide }
import ./loss { first_loss, loses_repeat_in }
import ./make_ups { MakeUp }
import ./plan { Plan }
import ./progress { Progress }
import ./shaping { Change }

part proofs/basket

pub table Yarn | label: Str | color: Literal {
  sage         | "Sage"     | "#7fa487"
  madder       | "Madder"   | "#cf7466"
  gorse        | "Gorse"    | "#dcae4e"
  woad         | "Woad"     | "#7398c4"
  heather      | "Heather"  | "#a888b8"
  oatmeal      | "Oatmeal"  | "#c9b79b"
}

pub data Piece {
  name: Text,
  yarn: Yarn = :sage,
  plan: Plan,
  progress: Progress = Progress(),
  // The words of the steps that are ticked off in the current row. If an edit changes a step, it no
  // longer matches, and so isn't shown as done.
  ticked: List<Text> = [],
}

pub Piece is Json { is_saved = true }

pub fn Piece.blank() -> Piece { Piece { name: "", plan: Plan {} } }

pub fn Piece.title(self) -> Text {
  if @name.is_blank() { "Untitled piece" } else { @name.trim() }
}

pub fn Piece.set_rows_done(edit self, rows: Size) {
  claim @progress.rows_done == rows and @ticked.is_empty()
  claim identical(self, Piece { ..old self, progress: @progress, ticked: @ticked })

  // A mistake is forgotten just when its row is unpicked.
  claim @progress.make_ups == (old @progress.make_ups).filter(it => it.missed.row <= rows)

  if rows > @progress.rows_done { @progress.knit_to(rows) } else { @progress.unpick_to(rows) }
  @ticked.clear()
}

fn Piece.guide(self) -> Guide { Guide(@plan, @progress.make_ups) }

// What came of trying a make-up. `would_lose` has the first row that it would take a repeat from.
pub type Mending = made_up | no_room | would_lose(row: Int)

// Changes nothing if the next row has no room for more shaping, or if a repeat would be lost and
// she hasn't agreed to that.
pub fn Piece.make_up(edit self, missed: Change, accepts_loss: Bool = false) -> Mending {
  spec with_it = old @progress.make_ups + [MakeUp { missed, row: old @progress.rows_done + 1 }]
  claim if result == :made_up { @progress.make_ups == with_it } else { identical(self, old self) }
  claim identical(self, Piece { ..old self, progress: @progress })

  // It keeps her place, and is refused just when it would cut the guide short.
  claim @progress.rows_done == old @progress.rows_done
  claim @guide().rows.size >= (old self).guide().rows.size
  claim result != :no_room or (old self).with_make_up(missed).guide().rows.size < @guide().rows.size

  // No row that's still to be knitted loses a repeat, unless she has agreed.
  claim accepts_loss or every row: Int {
    row <= @progress.rows_done or not loses_repeat_in((old self).guide(), @guide(), row)
  }

  // She's asked only about a real loss, and is told the first row that would have one.
  claim if result is :would_lose(first) {
    not accepts_loss
      and first > @progress.rows_done
      and every row in @progress.rows_done + 1..=first {
        loses_repeat_in(@guide(), (old self).with_make_up(missed).guide(), row) == (row == first)
      }
  }

  var mended = copy self
  mended.progress.make_up(missed)
  (before, after) = (@guide(), mended.guide())
  if after.rows.size < before.rows.size { return :no_room }
  if not accepts_loss and first_loss(before, after, @progress.rows_done) is some(row) {
    return :would_lose(row)
  }

  @progress = mended.progress
  :made_up
}

spec fn Piece.with_make_up(self, missed: Change) -> Piece {
  var changed = self
  changed.progress.make_up(missed)
  changed
}

pub data Basket { pieces: List<Piece>, open: Size = 0 } where open < pieces.size
pub Basket is Json

pub fn Basket.add(edit self, take piece: Piece) {
  @pieces.push(piece)
  @open = @pieces.size - 1
}

// There's always a piece to show, so a blank one takes the place of the last.
pub fn Basket.remove_open(edit self) {
  if @pieces.size == 1 { @pieces.push(Piece.blank()) }
  removed = replace(edit @open, 0)
  _ = @pieces.remove(removed)
}
