// A make-up changes the stitches of rows that she has already been given. Their repeats are in the
// fabric, so they're taken from what she was told, and aren't fitted afresh.
import ./course { Course }
import ./held { Held, Part }
import ./margins { HeldMargins, Margins }
import ./needle { Edge, Needle }
import ./shaping { Change }

// A row as it stood before her latest make-up, which was of `made_up`. `split` is where its halves
// parted a panel.
pub data Told { course: Course, split: Int, is_finished: Bool, made_up: Change }

// The margins for working this row again on the needle that she really had, while `owed` has been
// missed and not yet made up.
pub fn Told.margins(self, usual: HeldMargins, held: Held, owed: [Change]) -> HeldMargins {
  require (held is :whole(_)) == (@course.before is :whole(_))
  claim result.outer.border == usual.outer.border
  claim every edge: Edge {
    result.outer.lacks(edge) == usual.outer.lacks(edge)
      and result.neck.lacks(edge) == usual.neck.lacks(edge)
  }

  // In a finished row, there's room between them only for the repeats that she was told to knit.
  claim if @is_finished {
    every part: Part {
      (part == :whole) != (held is :whole(_)) or @bounds(result.of(part), held.of(part), part)
    }
  }

  HeldMargins {
    outer: Margins {
      ..usual.outer,
      right: @margin(usual.outer, held, owed, :right_half, :right),
      left: @margin(usual.outer, held, owed, :left_half, :left),
    },
    neck: Margins {
      ..usual.neck,
      right: @margin(usual.neck, held, owed, :left_half, :right),
      left: @margin(usual.neck, held, owed, :right_half, :left),
    },
  }
}

// An edge keeps what she was told in a finished row, and while it lacks an increase. So does one
// with an extra stitch, in a row that she has unpicked, unless the latest make-up has shaped it
// since.
fn Told.margin(self, usual: Margins, held: Held, owed: [Change], half: Part, edge: Edge) -> Int {
  is_untouched = owed.any(it => is_at(it, half, edge)) and not is_at(@made_up, half, edge)
  if not (@is_finished or usual.lacks(edge) > 0 or is_untouched) { return usual.at(edge) }
  max(@beside_repeats(held, half, edge), usual.border_at(edge))
}

fn is_at(change: Change, half: Part, edge: Edge) -> Bool {
  half.has(change) and change.edge == edge
}

// How many of her stitches lie between an edge and the repeats that she was told to knit.
fn Told.beside_repeats(self, held: Held, half: Part, edge: Edge) -> Int {
  needle = held.of(half)
  row = @course.row_of(half) else return needle.count()
  (first, end) = row.columns()
  if edge == :right { needle.right + first } else { needle.left - end }
}

pub spec fn Told.bounds(self, margins: Margins, needle: Needle, part: Part) -> Bool {
  (first, end) = (margins.right - needle.right, needle.left - margins.left)
  first >= end
    or (@course.row_of(part) is some(row)
      and row.has_repeat_in(first)
      and row.has_repeat_in(end - 1))
}
