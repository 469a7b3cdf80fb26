import ./shaping { Shaping }

const armhole = Shaping {
  id: 1,
  name: "Armhole",
  edges: :right,
  first_row: 1,
  interval: 4,
  times: 4,
}

const neck = Shaping { id: 2, name: "Neck", edges: :left, first_row: 1, interval: 6, times: 3 }

const top = Shaping {
  id: 3,
  name: "Top",
  action: :bind_off,
  stitches: 20,
  edges: :right,
  first_row: 3,
}

test "the armhole every fourth row and the neck every sixth meet in rows 1 and 13" {
  guide = Guide(Plan { stitches: 20, rows: 14, shapings: [armhole, neck] })
  expect guide.rows.map(row => row.after.count())
    == [18, 18, 18, 18, 17, 17, 16, 16, 15, 15, 15, 15, 13, 13]
  expect guide.snag is none
}

test "the guide runs on until the shaping is done" {
  expect Guide(Plan { rows: 2, shapings: [neck] }).rows.size == 13
}

test "the stitch pattern can begin partway through, and goes round" {
  guide = Guide(Plan { rows: 4, pattern: "k1\nk2\nk4", first_pattern_row: 3 })
  expect guide.rows.map(row => row.repeat.width) == [4, 1, 2, 4]
}

test "repeats are centered unless the plan says where one begins" {
  plan = Plan { stitches: 22, pattern: "k4, p4" }
  expect Guide(plan).rows[0].opening == [:plain(3)]
  expect Guide(Plan { ..plan, repeat_start: 6 }).rows[0].opening == [:plain(5)]
}

test "binding off the last stitch ends the guide" {
  guide = Guide(Plan { stitches: 20, shapings: [top] })
  expect guide.rows.size == 3 and guide.snag is none
}

test "the guide stops before a row that can't be knitted" {
  short = Guide(Plan { stitches: 4, shapings: [armhole, neck] })
  expect short.rows.size == 6 and short.snag == :too_few
  late = Shaping { ..neck, first_row: 9 }
  expect Guide(Plan { stitches: 20, shapings: [top, late] }).snag == :too_few
  wide = Shaping { ..top, action: :cast_on, stitches: 461 }
  expect Guide(Plan { shapings: [wide] }).snag == :too_many
  expect Guide(Plan { shapings: [Shaping { ..neck, interval: 300 }] }).snag == :too_long
  expect Guide(Plan { pattern: "k2tog" }).snag is some(:unreadable(_))
}

test "a repeat that a decrease has broken doesn't come back" {
  sides = Shaping { ..armhole, edges: :both, interval: each(1..=4), times: 9 }
  plan = Plan {
    stitches: each(24..28),
    edge_stitches: each(0..=2),
    pattern: "k2, p2",
    shapings: [sides],
  }

  repeats = Guide(plan).rows.map(row => row.repeats)
  expect repeats == repeats.sorted().reversed()
}

test "increasing in the edge stitch never breaks a repeat" {
  sides = Shaping { ..armhole, action: :increase, edges: :both, first_row: 3, times: 9 }
  plan = Plan { stitches: each(24..28), pattern: "k2, p2", shapings: [sides] }
  repeats = Guide(plan).rows.map(row => row.repeats)
  expect repeats == repeats.sorted() and repeats[39] >= repeats[0] + 4
}

test "making a decrease up two rows late leaves every row with the repeats that it had" {
  plan = Plan { stitches: each(24..28), pattern: "k2, p2", shapings: [armhole, neck] }
  for missed in plan.changes() {
    mended = Guide(plan, [MakeUp { missed, row: missed.row + 2 }])
    expect mended.rows.map(row => row.repeats) == Guide(plan).rows.map(row => row.repeats)
  }
}

test "a make-up for an instruction that's been removed changes nothing" {
  plan = Plan { stitches: 26, pattern: "k2, p2" }
  stale = MakeUp { missed: armhole.changes(:right_side)[0], row: 5 }
  expect Guide(plan, [stale]).rows == Guide(plan).rows
}
