// One row of a decorative repeat, and how it's fitted between the edges.
import ./stitch { Stitch }

pub const max_width = 100

pub type Width = Int where 1 <= it <= max_width

// A repeat gives back as many stitches as it takes. That's what lets plain stitches stand in for it
// without changing the count.
pub type Repeat { pub readonly stitches: List<Stitch>, pub readonly width: Width }
  claim @stitches.sum(stitch => stitch.uses) == @width
  claim @stitches.sum(stitch => stitch.makes) == @width

pub data Unbalanced { used: Int, made: Int }

pub fn Repeat.new(take stitches: List<Stitch>) -> Repeat {
  claim if succeeds { result.stitches == stitches }

  used: Int = stitches.sum(stitch => stitch.uses)
  made: Int = stitches.sum(stitch => stitch.makes)
  if used != made or not 1 <= used <= max_width { fail Unbalanced { used, made } }
  Repeat { stitches, width: used }
}

// A repeat of one stitch, for a piece that has no stitch pattern.
pub fn Repeat.plain(stitch: Stitch) -> Repeat {
  require stitch.uses == 1 and stitch.makes == 1

  Repeat { stitches: [stitch], width: 1 }
}

// Whether the repeat is nothing but this stitch.
pub fn Repeat.is_all(self, stitch: Stitch) -> Bool { @stitches.all(it => it == stitch) }

// What a row is worked in, apart from its shaping: a line of the stitch pattern, and the plain
// stitch that stands in for it. `widest` is the width of the pattern's widest line.
pub data Stitching { repeat: Repeat, plain: Stitch, widest: Int }
  where widest >= 1 and widest % repeat.width == 0

// A stretch of a row: some plain stitches, some whole repeats, and some more plain stitches.
pub data Fit { before: Int, repeats: Int, after: Int }

// Fits repeats into `room` stitches. They may only begin a whole number of repeats away from
// `marker`, which is counted from the start of the room and may lie outside it.
pub fn fit(room: Int, marker: Int, width: Int) -> Fit {
  require room >= 0 and width >= 1
  claim result.before >= 0 and result.repeats >= 0 and result.after >= 0
  claim result.before + result.repeats * width + result.after == room
  claim result.repeats == 0 or (marker - result.before).floor_mod(width) == 0

  // The plain stitches end at the first place where a repeat may begin, and begin again only where
  // there's no room for another.
  claim result.before == min(room, marker.floor_mod(width)) and result.after < width

  before = min(room, marker.floor_mod(width))
  Fit { before, repeats: (room - before) / width, after: (room - before) % width }
}

expect fit(30, 3, 8) == Fit { before: 3, repeats: 3, after: 3 }
expect fit(16, 0, 8) == Fit { before: 0, repeats: 2, after: 0 }
expect fit(15, -1, 8) == Fit { before: 7, repeats: 1, after: 0 }
expect fit(9, 20, 8) == Fit { before: 4, repeats: 0, after: 5 }
expect fit(0, 5, 8) == Fit { before: 0, repeats: 0, after: 0 }

expect Repeat([:yo, :sk2p, :yo, :k]).width == 4
expect Repeat([:k, :k2tog]) fails Unbalanced { used: 3, made: 2 }
expect Repeat([]) fails Unbalanced { .. }
