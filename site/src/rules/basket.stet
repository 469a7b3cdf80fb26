// The knitter's pieces, and which of them she has open. This is what the browser saves.
import json { Json }
import ./guide { Guide }
import ./plan { Plan }
import ./progress { Progress }
import ./shaping { Change }

pub table Yarn | label: Str | color: Literal {
  sage         | "Sage"     | "#7fa487"
  madder       | "Madder"   | "#cf7466"
  gorse        | "Gorse"    | "#dcae4e"
  woad         | "Woad"     | "#7398c4"
  heather      | "Heather"  | "#a888b8"
  oatmeal      | "Oatmeal"  | "#c9b79b"
}

pub data Piece {
  name: Text,
  yarn: Yarn = :sage,
  plan: Plan,
  progress: Progress = Progress(),
  // The words of the steps that are ticked off in the current row. If an edit changes a step, it no
  // longer matches, and so isn't shown as done.
  ticked: List<Text> = [],
}

pub Piece is Json { is_saved = true }

pub fn Piece.blank() -> Piece { Piece { name: "", plan: Plan {} } }

pub fn Piece.title(self) -> Text {
  if @name.is_blank() { "Untitled piece" } else { @name.trim() }
}

pub fn Piece.set_rows_done(edit self, rows: Size) {
  if rows > @progress.rows_done { @progress.knit_to(rows) } else { @progress.unpick_to(rows) }
  @ticked.clear()
}

fn Piece.guide(self) -> Guide { Guide(@plan, @progress.make_ups) }

// Returns false, and changes nothing, if the next row has no room for more shaping.
pub fn Piece.make_up(edit self, missed: Change) -> Bool {
  var mended = copy self
  mended.progress.make_up(missed)
  if mended.guide().rows.size < @guide().rows.size { return false }
  @progress = mended.progress
  true
}

pub data Basket { pieces: List<Piece>, open: Size = 0 } where open < pieces.size
pub Basket is Json

pub fn Basket.add(edit self, take piece: Piece) {
  @pieces.push(piece)
  @open = @pieces.size - 1
}

// There's always a piece to show, so a blank one takes the place of the last.
pub fn Basket.remove_open(edit self) {
  if @pieces.size == 1 { @pieces.push(Piece.blank()) }
  removed = replace(edit @open, 0)
  _ = @pieces.remove(removed)
}
