import ./guide { Guide }
import ./pattern { read_pattern }

test "every ready-made pattern can be read" {
  for swatch in Swatch.all { expect read_pattern(swatch.pattern()).size % 2 == 0 }
}

test "every example ends with its last stitch bound off" {
  for piece in first_basket().pieces {
    guide = Guide(piece.plan)
    expect guide.snag is none and guide.end().count() == 0
  }
}
