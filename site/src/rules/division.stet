// Where a piece is divided for the neck.
import ./held { Held, Part, divide, halves_in_order }
import ./needle { Needle, RowNumber, Side, max_stitches }
import ./shaping { Edges, Shaping }

pub type NeckStitches = Int where 0 <= it <= max_stitches, "Enter from 0 to 500 stitches."

// `stitches` are bound off in `row`. Any odd stitch goes to the left half, unless it's mirrored.
pub data Division { row: RowNumber, stitches: NeckStitches, is_mirrored: Bool = false }

// How many of the starting stitches lie to the right of the neck.
pub fn Division.to_the_right(self, starting: Int) -> Int {
  spec to_the_left = starting - @stitches - result
  claim if @is_mirrored { 0 <= result - to_the_left <= 1 } else { 0 <= to_the_left - result <= 1 }

  beside = starting - @stitches
  if @is_mirrored { beside.ceil_div(2) } else { beside.floor_div(2) }
}

// The halves as the dividing row finds them, in a piece whose first needle was `start`. The neck's
// stitches are with the second half, which binds them off.
pub fn Division.halves(self, needle: Needle, start: Needle, side: Side) -> Held {
  // No stitch is lost or gained, and neither outer edge moves.
  claim result is :halves(_, _) and result.count() == needle.count() and result.of(:whole) == needle

  // The neck is at its place among the starting stitches, wherever the outer edges have got to.
  claim start.right + result.of(:right_half).left - @neck_in(:right_half, side)
    == @to_the_right(start.count())
  claim start.right - result.of(:left_half).right + @neck_in(:left_half, side)
    == @to_the_right(start.count()) + @stitches

  divide(needle, @to_the_right(start.count()) - start.right + @neck_in(:right_half, side))
}

// How many of a half's stitches are the neck's, as the dividing row begins.
pub fn Division.neck_in(self, half: Part, side: Side) -> Int {
  spec is_second = half == if side == :right_side { Part.left_half } else { :right_half }
  claim result == if is_second { @stitches } else { 0 }

  if half == halves_in_order(side).1 { @stitches } else { 0 }
}

// Binding off the neck is an ordinary instruction, at the edge where the second ball is joined.
pub fn Division.bind_off(self, id: Int, side: Side) -> Shaping? {
  claim (result is none) == (@stitches == 0)
  claim if result is some(neck) {
    neck.id == id
      and neck.action == :bind_off
      and neck.stitches == @stitches
      and neck.first_row == @row
      and neck.times == 1
      and neck.edges == if side == :right_side { Edges.left_neck } else { :right_neck }
  }

  if @stitches == 0 { return none }
  edges = if side == :right_side { Edges.left_neck } else { :right_neck }
  Shaping {
    id,
    name: "Center neck",
    action: :bind_off,
    stitches: @stitches,
    edges,
    first_row: @row,
  }
}
