import ./margins { Margins }
import ./pieces { eyelet_repeat, eyelets_on_knit }

fn change(edge: Edge, action: shaping.Action, stitches: Int) -> Change {
  Change { shaping_id: 1, row: 1, edge, action, stitches }
}

fn worked(side: Side, before: Needle, changes: [Change], edge_stitches: Size = 1) -> Row {
  Row(side, before, changes, eyelets_on_knit(), Bounds(Margins(edge_stitches)))
}

// Fourteen stitches, which are an edge stitch, three repeats of four, and an edge stitch.
const full = Needle { right: 1, left: 13 }

test "a row without shaping is whole repeats between the edge stitches" {
  row = worked(:right_side, full, [])
  expect row.steps() == [:plain(1), :repeat(eyelet_repeat(), 3), :plain(1)]
}

test "a decrease turns the repeat that it bites into plain, and leaves the others in place" {
  row = worked(:right_side, full, [change(:right, :decrease, 1)])
  expect row.steps()
    == [:plain(1), :decrease(:right, 1), :plain(2), :repeat(eyelet_repeat(), 2), :plain(1)]
  expect row.after == Needle { right: 0, left: 13 }
}

test "a wrong-side row begins at the left edge, and an increase is made in the edge stitch" {
  row = worked(:wrong_side, full, [change(:right, :increase, 1)])
  expect row.steps() == [:plain(1), :repeat(eyelet_repeat(), 3), :increase(:right, 1)]
  expect row.after == Needle { right: 2, left: 13 }
}

test "the stitch that's left from binding off is the edge stitch" {
  row = worked(:right_side, full, [change(:right, :bind_off, 4)])
  expect row.steps() == [:bind_off(:right, 4), :repeat(eyelet_repeat(), 2), :plain(1)]
}

test "the last row can bind off every stitch, but no more" {
  row = worked(:right_side, full, [change(:right, :bind_off, 14)])
  expect row.steps() == [:bind_off_all(:right, 14)]
  expect worked(:right_side, full, [change(:right, :bind_off, 15)]) fails TooFewStitches {}
}

test "edge stitches give way to decreases at a point" {
  both = [change(:right, :decrease, 1), change(:left, :decrease, 1)]
  row = worked(:right_side, Needle { right: 1, left: 3 }, both, edge_stitches: 2)
  expect row.steps() == [:decrease(:right, 1), :decrease(:left, 1)]
  expect worked(
    :right_side,
    Needle { right: 1, left: 2 },
    both,
    edge_stitches: 2,
  ) fails TooFewStitches {}
}

test "a row with no room for a repeat is one run of plain stitches" {
  expect worked(:right_side, Needle { right: 3, left: 4 }, []).steps() == [:plain(7)]
}

test "a repeat that would fit but for the edge stitches is left plain" {
  row = worked(each(Side.all), full, [], edge_stitches: 2)
  expect row.steps() == [:plain(5), :repeat(eyelet_repeat(), 1), :plain(5)]
}

test "increases are made in the stitches that would be plain anyway, and the rest are looped on" {
  (side, edge_stitches) = (each(Side.all), each(0..=2))
  for right in 4..8 {
    for left in 4..8 {
      unshaped = worked(side, Needle { right, left }, [], edge_stitches: edge_stitches)
      if unshaped.repeats == 0 { continue }
      for more in 1..=4 {
        both = [change(:right, :increase, more), change(:left, :increase, more)]
        row = worked(side, unshaped.before, both, edge_stitches: edge_stitches)
        expect row.repeats == unshaped.repeats
        check_increases(row.opening, unshaped.opening, side.first_edge, more)
        check_increases(row.closing.reversed(), unshaped.closing, side.last_edge, more)
      }
    }
  }
}

fn check_increases(inward: [Step], unshaped: [Step], edge: Edge, more: Int) {
  plain = unshaped.sum(step => step.uses())
  expect inward.sum(step => step.uses()) == plain
  if more <= plain {
    expect inward.filter(step => step is not :plain(_)) == [:increase(edge, more)]
  } else if plain == 0 {
    expect inward == [:loop_on(edge, more)]
  } else {
    expect inward == [:loop_on(edge, more - plain), :increase(edge, plain)]
  }
}
