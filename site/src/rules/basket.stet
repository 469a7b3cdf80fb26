// The knitter's pieces, and which of them she has open. This is what the browser saves.
import json { Json }
import ./plan { Plan }
import ./progress { Progress }

pub table Yarn | label: Str | color: Literal {
  sage         | "Sage"     | "#7fa487"
  madder       | "Madder"   | "#cf7466"
  gorse        | "Gorse"    | "#dcae4e"
  woad         | "Woad"     | "#7398c4"
  heather      | "Heather"  | "#a888b8"
  oatmeal      | "Oatmeal"  | "#c9b79b"
}

pub data Piece {
  name: Text,
  yarn: Yarn = :sage,
  plan: Plan = Plan {},
  progress: Progress = Progress(),
}

pub fn Piece.title(self) -> Text {
  if @name.is_blank() { "Untitled piece" } else { @name.trim() }
}

pub data Basket { pieces: List<Piece>, open: Size = 0 } where open < pieces.size
pub Basket is Json
