// What a row looks like from the right side, once it has been knitted.
import ./needle { Side }
import ./row { Row }
import ./stitch { Stitch }
import ./wording { stitches_of }

pub type Look =
  | smooth
  | bump
  | hole
  | bobble
  | leans_left
  | leans_right
  | peak
  | crosses_left
  | crosses_right

// `x` is the mark's left end, in stitches to the right of the marker.
pub data Mark { x: Int, width: Int, look: Look }

// The marks come in the order that they're knitted. They're placed by following the row's steps, so
// the picture shows what the words would make.
pub fn marks(row: Row, plain: Stitch) -> List<Mark> {
  var found = List<Mark>(), made = 0
  for stitch in worked_stitches(row, plain) {
    look = look_of(stitch, row.side)
    width = if look is :crosses_left | :crosses_right { stitch.makes } else { 1 }
    for _ in 0..stitch.makes / width {
      x = if row.side == :right_side {
        row.after.right - made - width
      } else {
        made - row.after.left
      }

      found.push(Mark { x, width, look })
      made += width
    }
  }

  found
}

fn worked_stitches(row: Row, plain: Stitch) -> List<Stitch> {
  var stitches = List<Stitch>()
  for step in row.steps() {
    // Stitches that are bound off are no longer in the row.
    binds_off = step is :bind_off(_, _) | :bind_off_and_slip(_, _) | :bind_off_all(_, _)
    times = if binds_off { step.makes() } else { step.count() }
    for _ in 0..times { stitches.extend(stitches_of(step, plain)) }
  }

  stitches
}

table look_of(stitch: Stitch, side: Side) -> Look {
  :yo                          | _                          => :hole
  :mb                          | _                          => :bobble
  :sl                          | _                          => :smooth
  :c2f or :c4f or :c6f or :c8f | :right_side                => :crosses_left
  :c2b or :c4b or :c6b or :c8b | :right_side                => :crosses_right
  :ssk or :skp                 | :right_side                => :leans_left
  :k2tog or :k3tog             | :right_side                => :leans_right
  :sk2p or :cdd                | :right_side                => :peak
  :k or :k1tbl or :kfb or :m1 or :m1l or :m1r | :right_side => :smooth
  :ssp                         | :wrong_side                => :leans_left
  :p2tog or :p3tog             | :wrong_side                => :leans_right
  :p or :p1tbl or :pfb         | :wrong_side                => :smooth
  _                            | _                          => :bump
}
