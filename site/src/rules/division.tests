import ./counters { count }
import ./guide { Guide }
import ./helpers { once, shaped, words_and_counts }
import ./pieces { bound_off_vest, four_cables, lace_pullover, tapered_vest, vest }
import ./plan { Plan }
import ./progress { Progress }
import ./wording { write_snag }

fn counts(guide: Guide, number: Int) -> List<Int> {
  guide.rows[number - 1].sections.map(it => it.row.after.count())
}

test "from the dividing row on, each row works both halves" {
  expect Guide(vest).rows[..2] == Guide(Plan { ..vest, division: none }).rows[..2]
  right = "Right half: k1, [k2, yo, k2tog] twice, k3 = 12"
  expect words_and_counts(vest, 3) == [
    right,
    "Left half: join a second ball, bind off 6 (1 on the right needle), k2, [k2, yo, k2tog] twice, k1 = 12",
  ]
  expect words_and_counts(vest, 4) == ["Left half: p12 = 12", "Right half: p12 = 12"]
  expect words_and_counts(vest, 5) == [right, "Left half: k3, [k2, yo, k2tog] twice, k1 = 12"]
}

test "the armholes carry on across the division, and neck decreases lean as at any edge" {
  expect counts(Guide(tapered_vest()), 3) == [11, 11]
  expect words_and_counts(tapered_vest(), 5) == [
    "Right half: k1, ssk, k1, [k2, yo, k2tog] once, k2tog, k1 = 9",
    "Left half: k1, ssk, [k2, yo, k2tog] once, k1, k2tog, k1 = 9",
  ]
  expect words_and_counts(tapered_vest(), 7)
    == ["Right half: k6, k2tog, k1 = 8", "Left half: k1, ssk, k6 = 8"]
}

test "the neck has a tally, and unpicking the dividing row makes the piece whole again" {
  guide = Guide(tapered_vest())
  var progress = Progress()
  progress.knit_to(5)
  expect count(guide, progress)?.tallies.map(it => (it.done, it.total)) == [(4, 4), (2, 4), (6, 6)]
  progress.unpick_to(2)
  expect count(guide, progress)?.tallies.map(it => (it.done, it.total)) == [(2, 4), (0, 4), (0, 6)]
  expect guide.needle_after(2) is :whole(needle) and needle.count() == 28
}

test "a bind-off waits for its own half's yarn, and a half that's bound off drops out" {
  plan = bound_off_vest()
  expect words_and_counts(plan, 5) == [
    "Right half: k1, [k2, yo, k2tog] twice, k3 = 12",
    "Left half: bind off 3 (1 on the right needle), k3, [k2, yo, k2tog] once, k1 = 9",
  ]
  expect words_and_counts(plan, 6)
    == ["Left half: p9 = 9", "Right half: bind off 3 (1 on the right needle), p8 = 9"]
  expect words_and_counts(plan, 7)
    == ["Right half: bind off the last 9 = 0", "Left half: k4, [k2, yo, k2tog] once, k1 = 9"]
  expect words_and_counts(plan, 8) == ["Left half: bind off the last 9 = 0"]
  expect Guide(plan).rows.size == 8 and Guide(plan).snag is none
}

test "on the wrong side, the right half binds off the neck, and may slip a stitch back" {
  cables = Plan { ..four_cables, stitches: 30, division: Division { row: 4, stitches: 6 } }
  plan = shaped(cables, [once(:bind_off, 6, :both, 3)])
  expect counts(Guide(plan), 3) == [24]
  expect words_and_counts(plan, 4) == [
    "Left half: bind off 6 and slip 1 back, [k1, p4, k1] once = 6",
    "Right half: join a second ball, bind off 6 and slip 1 back, [k1, p4, k1] once = 6",
  ]
  expect words_and_counts(plan, 7)
    == ["Right half: [p1, C4F, p1] once = 6", "Left half: [p1, C4F, p1] once = 6"]
}

test "a neck may bind off nothing, and a mirrored copy has the odd stitch in the other half" {
  slit = Plan { stitches: 21, division: Division { row: 3, stitches: 0 } }
  plan = shaped(slit, [once(:decrease, 1, :both_necks, 3)])
  expect words_and_counts(plan, 3)
    == ["Right half: k7, k2tog, k1 = 9", "Left half: join a second ball, k1, ssk, k8 = 10"]
  expect count(Guide(plan), Progress())?.tallies.size == 1
  mirror = plan.mirrored() else panic("there's no pattern to misread")
  expect words_and_counts(mirror, 3)
    == ["Right half: k8, k2tog, k1 = 10", "Left half: join a second ball, k1, ssk, k7 = 9"]
  expect mirror.mirrored() == plan
}

test "a mirrored copy swaps the halves' shaping" {
  plan = shaped(vest, [once(:decrease, 1, :right, 1), once(:decrease, 2, :right_neck, 5)])
  expect counts(Guide(plan), 5) == [9, 12]
  expect plan.mirrored().map(mirror => counts(Guide(mirror), 5)) == [12, 9]
}

test "a lace pullover is knitted to the end of both shoulders" {
  guide = Guide(lace_pullover())
  expect [24, 25, 27, 64, 69, 70].map(row => counts(guide, row))
    == [[82], [35, 35], [33, 33], [27, 27], [0, 9], [0]]
  expect guide.rows.size == 70 and guide.snag is none
}

test "the guide runs on to the dividing row, even if that binds off nothing" {
  expect Guide(Plan { rows: 2, division: Division { row: 9, stitches: each(0, 6) } }).rows.size == 9
}

test "other shaping at the neck joins its bind-off in the dividing row, or cancels it" {
  plain = Plan { ..vest, pattern: "" }
  expect words_and_counts(shaped(plain, [once(:bind_off, 2, :left_neck, 3)]), 3)[1]
    == "Left half: join a second ball, bind off 8 (1 on the right needle), k9 = 10"
  expect words_and_counts(shaped(plain, [once(:cast_on, 7, :left_neck, 3)]), 3)[1]
    == "Left half: join a second ball, cast on 1 (and work them plain), k18 = 19"
}

test "a repeat that an outer decrease broke doesn't come back in the other half" {
  ribs = Plan { stitches: 24, edge_stitches: 0, pattern: "k1, p1", repeat_start: 1 }
  plan = shaped(ribs, [once(:decrease, 8, :right, 1)])
  expect words_and_counts(plan, 3) == ["k8, [k1, p1] 4 times = 16"]
  expect words_and_counts(Plan { ..plan, division: Division { row: 3, stitches: 0 } }, 3)
    == ["Right half: k4 = 4", "Left half: join a second ball, k4, [k1, p1] 4 times = 12"]
}

test "the neck keeps its own tally, whatever ids a file has" {
  shapings = [0, -1].map(id => Shaping { ..once(:decrease, 1, :right, 1), id })
  expect count(Guide(Plan { ..vest, shapings }), Progress())?.tallies.map(it => it.total)
    == [1, 1, 6]
}

// How many rows there are, and why there are no more.
fn stop(plan: Plan) -> (Int, Text) { (Guide(plan).rows.size, write_snag(Guide(plan)) else "") }

fn with_neck(stitches: Int) -> Plan { Plan { ..vest, division: Division { row: 3, stitches } } }

test "a neck edge can't be shaped until it's there" {
  expect stop(shaped(vest, [once(:decrease, 1, :both_necks, 2)]))
    == (1, "Row 2 shapes a neck edge, but the piece isn't divided until row 3.")
  expect stop(Plan { ..tapered_vest(), division: none })
    == (4, "Row 5 shapes a neck edge, but the piece isn't divided.")
  expect stop(shaped(vest, [once(:bind_off, 1, :left_neck, 2)])) == (10, "")
}

test "dividing has to leave each half a stitch" {
  expect stop(with_neck(each(29, 30, 500)))
    == (2, "Dividing in row 3 would leave the right half with no stitches.")
  expect counts(Guide(with_neck(28)), 3) == [1, 1]
  expect stop(shaped(vest, [once(:bind_off, each(12, 20), :left, 2)]))
    == (2, "Dividing in row 3 would leave the left half with no stitches.")
  expect stop(shaped(with_neck(each(0, 6)), [once(:bind_off, 30, :right, 1)]))
    == (1, "Row 1 binds off the last stitch, but the piece is still to be divided.")
}

test "a half that has too few stitches for its shaping is named" {
  expect stop(shaped(vest, [once(:bind_off, 13, :right, 5)]))
    == (4, "The shaping in row 5 needs more stitches than the 12 in the right half.")
  expect stop(shaped(vest, [once(:decrease, 7, :left, 3)]))
    == (2, "The shaping in row 3 needs more stitches than the 12 in the left half.")
  late = once(:cast_on, 1, :right_neck, 10)
  expect stop(shaped(vest, [once(:bind_off, 12, :right, 3), late]))
    == (9, "Row 10 shapes the right half, which is already all bound off.")
  expect stop(shaped(vest, [once(:bind_off, 12, :both, 5), late]))
    == (
      6,
      "Row 6 binds off the last stitch, but there is still shaping to come for the right half.",
    )
}

test "the limit of 500 stitches is for both halves together" {
  expect stop(shaped(vest, [once(:cast_on, 238, :both, 5)])) == (10, "")
  expect stop(shaped(vest, [once(:cast_on, 239, :both, 5)]))
    == (5, "Row 6 would leave more than 500 stitches, which is this guide's limit.")
}
