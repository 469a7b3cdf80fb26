import ./guide { Guide }
import ./needle { Side }
import ./pattern { read_pattern }

test "every ready-made pattern can be read" {
  for swatch in Swatch.all { expect read_pattern(swatch.pattern()).size % 2 == 0 }
}

test "every example ends with its last stitch bound off" {
  for piece in first_basket().pieces {
    guide = Guide(piece.plan)
    expect guide.snag is none and guide.end().count() == 0
  }
}

// Every pattern that comes with the page is written from a right-side row.
fn is_right_side_out(guide: Guide) -> Bool {
  for index, row in guide.rows {
    if guide.pattern_row(index + 1) == 1 and row.side != :right_side { return false }
  }

  true
}

test "any ready-made pattern can be knitted as soon as it's chosen, with its row 1 on the outside" {
  var plan = Plan { first_side: each(Side.all), first_pattern_row: each(1..=4) }
  first_side = plan.first_side
  each(Swatch.all).put_in(edit plan)
  guide = Guide(plan)
  expect guide.snag is none and is_right_side_out(guide)
  expect guide.rows[0].side == first_side
  expect guide.pattern_row(if first_side == :right_side { 1 } else { 2 }) == 1
}

test "no later setting turns a ready-made pattern or an example inside out" {
  plans = Swatch.all.map(swatch => Plan { pattern: swatch.pattern() })
    + first_basket().pieces.map(piece => piece.plan)
  (first_side, first_pattern_row) = (each(Side.all), each(1..=9))
  for plan in plans {
    expect is_right_side_out(Guide(Plan { ..plan, first_side, first_pattern_row }))
  }
}
