// So many repeats side by side, on a plain ground. A panel begins at the marker, and runs toward
// the left edge.
import ./needle { Needle }

pub type RepeatCount = Int where 1 <= it <= 500, "Enter from 1 to 500 repeats."

// `repeat_width` is that of the pattern's widest line.
pub data Panel { repeats: RepeatCount, repeat_width: Int } where repeat_width >= 1

pub fn Panel.width(self) -> Int { @repeats * @repeat_width }

// Whether the panel lies between the edge stitches of this needle.
pub fn Panel.fits(self, needle: Needle, edge_stitches: Int) -> Bool {
  needle.right >= edge_stitches and needle.left - @width() >= edge_stitches
}
