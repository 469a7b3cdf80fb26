// So many repeats side by side, on a plain ground. A panel begins at the marker, and runs toward
// the left edge.
import ./held { Part }
import ./needle { Needle }

pub type RepeatCount = Int where 1 <= it <= 500, "Enter from 1 to 500 repeats."

// `repeat_width` is that of the pattern's widest line.
pub data Panel { repeats: RepeatCount, repeat_width: Int } where repeat_width >= 1

pub fn Panel.width(self) -> Int { @repeats * @repeat_width }

// Whether the panel lies between the edge stitches of this needle.
pub fn Panel.fits(self, needle: Needle, edge_stitches: Int) -> Bool {
  spec last_stitch = needle.right + @repeats * @repeat_width
  claim result
    == (edge_stitches < needle.right + 1
      and last_stitch <= needle.right + needle.left - edge_stitches)

  needle.right >= edge_stitches and needle.left - @width() >= edge_stitches
}

// Halves that are widened past each other could both work the same repeat. So the right half has
// the panel up to a `split`, and the left half has the rest. This moves the split for a row in
// which the right half's repeats could run up to `right_to`, and the left half's could run on from
// `left_from`. All of these count stitches to the left of the marker.
pub fn Panel.move_split(self, split: Int, right_to: Int, left_from: Int, favored: Part) -> Int {
  // Halves that don't overlap cost each other nothing.
  claim if right_to <= left_from { right_to <= result <= left_from }

  claim every index in 0..@repeats {
    (first, end) = (index * @repeat_width, index * @repeat_width + @repeat_width)
    (suits_right, suits_left) = (end <= right_to, left_from <= first)

    // A repeat is never cut, or given to a half with no room, if some half has room for it.
    (if suits_right or suits_left {
      (suits_right and end <= result) or (suits_left and result <= first)
    })
      // A half that had it keeps it, for as long as it has room.
      and (if suits_right and end <= split { end <= result })
      and (if suits_left and split <= first { result <= first })
  }

  at = split.clamp(min(right_to, left_from), max(right_to, left_from))

  // A repeat that it would cut goes to a half that has room for all of it.
  from = at - at.floor_mod(@repeat_width)
  to = from + @repeat_width
  (right_has_room, left_has_room) = (at != from and to <= right_to, left_from <= from)
  if right_has_room and (favored == :right_half or not left_has_room) { return to }
  if left_has_room { from } else { at }
}
