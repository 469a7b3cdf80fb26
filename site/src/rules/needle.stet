// The two faces of a flat piece, its two edges, and the stitches between them.

pub const max_stitches = 500
pub const max_rows = 600

pub type StitchCount = Int where 1 <= it <= max_stitches, "Enter from 1 to 500 stitches."
pub type RowNumber = Int where 1 <= it <= max_rows, "Enter a number from 1 to 600."

// The edges are named as they're seen from the right side.
pub type Edge = right | left

pub table Side | label: Str   | short: Str | first_edge: Edge | last_edge: Edge {
  right_side   | "Right side" | "RS"       | :right           | :left
  wrong_side   | "Wrong side" | "WS"       | :left            | :right
}

pub fn Side.opposite(self) -> Side {
  if self == :right_side { :wrong_side } else { :right_side }
}

// The side that faces the knitter in `row`, if this one does in row 1.
pub fn Side.in_row(self, row: Int) -> Side {
  if row % 2 == 1 { self } else { @opposite() }
}

// Think of a marker that's put between two repeats at the start, and slipped on every row. The
// needle is known by how many stitches lie to the right and left of it. Shaping changes these
// numbers and never moves the marker, so one of them goes below zero if an edge passes it.
pub data Needle { right: Int, left: Int }

pub fn Needle.count(self) -> Int { @right + @left }

// How many stitches lie between an edge and the marker.
pub fn Needle.reach(self, edge: Edge) -> Int {
  if edge == :right { @right } else { @left }
}

// How far the middle of the needle is to the left of the marker. Any odd stitch is beyond it.
pub fn Needle.center(self) -> Int { @count() / 2 - @right }

pub fn Needle.grown(self, edge: Edge, growth: Int) -> Needle {
  match edge {
    :right => Needle { ..self, right: @right + growth }
    :left => Needle { ..self, left: @left + growth }
  }
}
