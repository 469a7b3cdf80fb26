import ./needle { Side }
import ./row { Row }
import ./shaping { Action, Shaping }

const armhole = Shaping {
  id: 1,
  name: "Armhole",
  edges: :right,
  first_row: 1,
  interval: 4,
  times: 4,
}

const neck = Shaping { id: 2, name: "Neck", edges: :left, first_row: 1, interval: 6, times: 3 }

const top = Shaping {
  id: 3,
  name: "Top",
  action: :bind_off,
  stitches: 20,
  edges: :right,
  first_row: 3,
}

fn Guide.whole_rows(self) -> List<Row> { @rows.map(row => row.sections[0].row) }

test "the armhole every fourth row and the neck every sixth meet in rows 1 and 13" {
  guide = Guide(Plan { stitches: 20, rows: 14, shapings: [armhole, neck] })
  expect guide.rows.map(row => row.after.count())
    == [18, 18, 18, 18, 17, 17, 16, 16, 15, 15, 15, 15, 13, 13]
  expect guide.snag is none
}

test "the guide runs on until the shaping is done" {
  expect Guide(Plan { rows: 2, shapings: [neck] }).rows.size == 13
}

test "the stitch pattern can begin partway through, and goes round" {
  guide = Guide(Plan { rows: 4, pattern: "k1\nk2\nk4", first_pattern_row: 3 })
  expect guide.whole_rows().map(row => row.repeat.width) == [4, 1, 2, 4]
}

test "repeats are centered unless the plan says where one begins" {
  plan = Plan { stitches: 22, pattern: "k4, p4" }
  expect Guide(plan).whole_rows()[0].opening == [:plain(3)]
  expect Guide(Plan { ..plan, repeat_start: 6 }).whole_rows()[0].opening == [:plain(5)]
}

test "binding off the last stitch ends the guide" {
  guide = Guide(Plan { stitches: 20, shapings: [top] })
  expect guide.rows.size == 3 and guide.snag is none
}

test "the guide stops before a row that can't be knitted" {
  short = Guide(Plan { stitches: 4, shapings: [armhole, neck] })
  expect short.rows.size == 6 and short.snag == :too_few(:whole)
  late = Shaping { ..neck, first_row: 9 }
  expect Guide(Plan { stitches: 20, shapings: [top, late] }).snag == :too_few(:whole)
  wide = Shaping { ..top, action: :cast_on, stitches: 461 }
  expect Guide(Plan { shapings: [wide] }).snag == :too_many
  expect Guide(Plan { shapings: [Shaping { ..neck, interval: 300 }] }).snag == :too_long
  expect Guide(Plan { pattern: "k2tog" }).snag is some(:unreadable(_))
}

test "a guide can reach 500 stitches and 600 rows, and go no further" {
  over = each(0, 1)
  wide = Guide(Plan { shapings: [Shaping { ..top, action: :cast_on, stitches: 460 + over }] })
  long = Guide(Plan { shapings: [Shaping { ..neck, interval: 599 + over, times: 2 }] })
  expect long.rows.size == 600
  if over == 0 {
    expect wide.snag is none and wide.end().count() == 500 and long.snag is none
  } else {
    expect wide.snag == :too_many and wide.rows.size == 2 and long.snag == :too_long
  }
}

test "a repeat that a decrease has broken doesn't come back" {
  sides = Shaping { ..armhole, edges: :both, interval: each(1..=4), times: 9 }
  plan = Plan {
    stitches: each(24..28),
    edge_stitches: each(0..=2),
    pattern: "k2, p2",
    shapings: [sides],
  }

  repeats = Guide(plan).whole_rows().map(row => row.repeats)
  expect repeats == repeats.sorted().reversed()
}

test "a broken repeat doesn't come back when a large decrease is followed by smaller shaping" {
  large = Shaping { ..armhole, stitches: each(1..=4), times: 1 }
  small = Shaping {
    ..large,
    id: 2,
    action: each(Action.decrease, Action.bind_off),
    stitches: 1,
    first_row: 3,
  }

  for start in 1..=8 {
    plan = Plan { rows: 6, pattern: "p2, C4F, p2", repeat_start: start, shapings: [large, small] }
    repeats = Guide(plan).whole_rows().map(row => row.repeats)
    expect repeats == repeats.sorted().reversed()
  }
}

test "a broken repeat doesn't come back when the decrease follows a bind-off, with no edge stitches" {
  shapings: List<Shaping> = [
    Shaping { ..armhole, times: 1 },
    Shaping { ..top, stitches: 2, first_row: 1 },
  ]
  plan = Plan { stitches: 16, rows: 2, edge_stitches: 0, pattern: "k2, p2", shapings }
  expect Guide(plan).whole_rows().map(row => row.repeats) == [2, 2]
}

test "a broken repeat doesn't come back when an edge gains stitches in a row that leaves it no wider" {
  large = Shaping { ..armhole, stitches: 3, times: 1 }
  off = Shaping { ..top, stitches: 2 }
  shapings: List<Shaping> = [large, off, Shaping { ..off, id: 4, action: :cast_on }]
  plan = Plan { stitches: 24, rows: 5, pattern: "p2, C4F, p2", repeat_start: 6, shapings }
  expect Guide(plan).whole_rows().map(row => row.repeats) == [1, 1, 1, 1, 1]
}

test "where an increase meets a decrease, the increase has the edge stitch" {
  fewer = Shaping { ..armhole, first_row: 3, times: 1 }
  shapings: List<Shaping> = [fewer, Shaping { ..fewer, id: 2, action: :increase }]
  guide = Guide(Plan { stitches: 20, rows: 5, pattern: "p2, C4F, p2", repeat_start: 3, shapings })
  expect guide.whole_rows()[2].opening == [:increase(:right, 1), :decrease(:right, 1), :plain(7)]
  expect guide.whole_rows().map(row => row.repeats) == [2, 2, 1, 1, 1]
}

test "increasing in the edge stitch never breaks a repeat" {
  sides = Shaping { ..armhole, action: :increase, edges: :both, first_row: 3, times: 9 }
  plan = Plan { stitches: each(24..28), pattern: "k2, p2", shapings: [sides] }
  repeats = Guide(plan).whole_rows().map(row => row.repeats)
  expect repeats == repeats.sorted() and repeats[39] >= repeats[0] + 4
}

test "making a decrease up two rows late leaves every row with the repeats that it had" {
  steeper = Shaping { ..armhole, stitches: each(1..=3) }
  plan = Plan { stitches: each(24..28), pattern: "k2, p2", shapings: [steeper, neck] }
  for missed in plan.changes() {
    mended = Guide(plan, [MakeUp { missed, row: missed.row + 2 }])
    expect mended.whole_rows().map(row => row.repeats)
      == Guide(plan).whole_rows().map(row => row.repeats)
  }
}

test "however late a decrease is made up, the rows that she has knitted keep their repeats" {
  steeper = Shaping { ..armhole, stitches: each(1..=3) }
  step = Shaping { ..top, stitches: 2, first_row: 7 }
  plan = Plan { stitches: each(32..36), pattern: "k2, p2", shapings: [steeper, neck, step] }
  for missed in plan.changes().filter(change => change.action == :decrease) {
    mended = Guide(plan, [MakeUp { missed, row: 15 }])
    expect mended.whole_rows()[..14].map(row => row.repeats)
      == Guide(plan).whole_rows()[..14].map(row => row.repeats)
  }
}

test "a bind-off that a cast-on cancels costs no repeat while a decrease is owed" {
  shapings: List<Shaping> = [armhole, top, Shaping { ..top, id: 4, action: :cast_on }]
  plan = Plan { pattern: "k2, p2", shapings }
  mended = Guide(plan, [MakeUp { missed: plan.changes()[0], row: 4 }])
  expect mended.whole_rows()[2].repeats == Guide(plan).whole_rows()[2].repeats
}

test "a make-up for an instruction that's been removed changes nothing" {
  plan = Plan { stitches: 26, pattern: "k2, p2" }
  stale = MakeUp { missed: armhole.changes(:right_side)[0], row: 5 }
  expect Guide(plan, [stale]).rows == Guide(plan).rows
}

// Every way to label up to five lines.
fn labelings() -> List<List<Text>> {
  labels: List<Text> = ["", "RS", "WS"]
  var all = List<List<Text>>()
  for size in 1..=5 {
    for choice in 0..3.pow(size) {
      all.push(List.filled_by(size, at => labels[choice / 3.pow(at) % 3]))
    }
  }

  all
}

// Each line has a stitch of its own, by which a row shows which line it came from.
const telltales: List<Text> = ["k", "p", "sl", "k1tbl", "p1tbl"]

test "labels change no row, and a pattern is refused just when a line would defy its label" {
  bare = Plan { stitches: 4, rows: 10, first_side: each(Side.all), first_pattern_row: each(1..=6) }
  for labels in labelings() {
    unlabeled = Guide(Plan { ..bare, pattern: telltales[..labels.size].join("\n") }).rows
    expect unlabeled.size == 10
    is_sound = unlabeled.all(row => {
      line = telltales.find(row.sections[0].row.repeat.stitches[0].label)
        else panic("no line has this stitch")
      labels[line] == "" or labels[line] == row.side.short
    })

    lines = List.filled_by(labels.size, at => "Row {at + 1} {labels[at]}: {telltales[at]}")
    for rows in [1, 10] {
      guide = Guide(Plan { ..bare, rows, pattern: lines.join("\n") })
      expect (guide.snag is none) == is_sound
      expect guide.rows == unlabeled[..if is_sound { rows } else { 0 }]
    }
  }
}

test "a piece that's refused for its sides is mirrored as it would be once mended" {
  plan = Plan { stitches: 21, pattern: "Row 1 (WS): purl\nk2, yo, k2tog" }
  expect Guide(plan).snag is some(:clash(_)) and plan.mirrored()?.repeat_start == 4
}
