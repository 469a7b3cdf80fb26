// The outlines of stitches, as SVG paths. A row's top is at y = 0.
import ../rules/fabric { Look, Mark }

pub const stitch_width = 10
pub const row_height = 8

// Each layer of a row is one path, which the style sheet paints.
pub type Layer = flat | raised | holes

table layer_of(look: Look) -> Layer {
  :smooth or :bump => :flat
  :hole            => :holes
  else             => :raised
}

pub fn layer_path(marks: [Mark], layer: Layer) -> Text {
  var path = ""
  for mark in marks {
    if layer_of(mark.look) == layer { path.add("M{mark.x * stitch_width} 0{outline(mark)}") }
  }

  path
}

fn outline(mark: Mark) -> Text {
  half = mark.width * stitch_width / 2
  match mark.look {
    :smooth | :peak => "m5 10q-6-3-4.6-10q5 2 4.6 10q-.4-8 4.6-10q1.4 7-4.6 10"
    :bump => "m.5 5q4.5-6 9 0q-4.5 2.4-9 0"
    :hole => "m1.2 4.2a3.8 4 0 1 0 7.6 0a3.8 4 0 1 0-7.6 0"
    :bobble => "m-1 5a6 6 0 1 0 12 0a6 6 0 1 0-12 0"
    :leans_left => "m0-1q10 1 10 12q-10-1-10-12"
    :leans_right => "m10-1q-10 1-10 12q10-1 10-12"
    :crosses_left => "m0 0h{half}c0 8 {half} 8 {half} 18h-{half}c0-8-{half}-8-{half}-18"
    :crosses_right => "m{half} 0h{half}c0 8-{half} 8-{half} 18h-{half}c0-8 {half}-8 {half}-18"
  }
}

// An upright stroke for each of `count` loops on a needle, from the one at `first`.
pub fn loops_path(first: Int, count: Int) -> Text {
  var path = ""
  for x in first..first + count { path.add("M{x * stitch_width + stitch_width / 2}-5v10") }
  path
}
