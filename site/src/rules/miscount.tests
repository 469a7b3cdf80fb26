// The example front binds off 5 in row 13. It decreases at the armhole in rows 15, 19, 23 and 27,
// and at the neck in rows 15, 21 and 27. Its odd rows are lace.
import ./division
import ./helpers { once, shaped }
import ./make_ups { MakeUp }
import ./pieces { cable_panel, uneven_vest, vest }
import ./plan { Plan }
import ./samples

fn front() -> Plan { samples.cardigan_front().plan }

fn suspect_rows(since: Size, rows_done: Size, surplus: Int) -> List<Int> {
  diagnose(Guide(front()), since, rows_done, surplus).suspects.map(suspect => suspect.row)
}

expect suspect_rows(14, 26, 1) == [23, 21, 19, 15]
expect suspect_rows(15, 27, 1) == [27, 23, 21, 19]
expect suspect_rows(14, 26, 2) == [15, 23, 21, 19]
expect suspect_rows(8, 20, 5) == [13, 19, 15]
expect suspect_rows(14, 26, -1).is_empty()
expect suspect_rows(0, 0, 1).is_empty()

test "lace is suspected too, but only for as many stitches as it decreases" {
  // Rows 1 and 3 have six repeats, with one decrease and then two.
  found = diagnose(Guide(front()), 0, 4, 18)
  expect found.lace_rows == [3, 1] and found.is_explained
  expect not diagnose(Guide(front()), 0, 4, 19).is_explained
  expect not diagnose(Guide(Plan { ..front(), pattern: "p2, C4F" }), 0, 4, 1).is_explained
}

test "the landmark counts from the latest repeats to each edge" {
  expect landmark(Guide(front()), 28) == Landmark { row: 27, right: 8, left: 6 }
  ribbed = Guide(Plan { ..front(), pattern: "k4, p4" })
  expect landmark(ribbed, 28) == Landmark { row: 28, right: 8, left: 6 }
  expect landmark(Guide(Plan { ..front(), pattern: "" }), 28) is none
}

test "the landmark passes over a row that's all plain, however it was typed" {
  arm = shaping.Shaping { id: 1, name: "Arm", action: :increase, edges: :right, first_row: 1 }
  pattern = "k4, yo, ssk, k2\n{each("purl", "p8")}"
  plan = Plan { stitches: 17, repeat_start: 9, pattern, shapings: [arm] }
  expect landmark(Guide(plan), 2) == Landmark { row: 1, right: 9, left: 1 }
}

test "a half is suspected of its own shaping, and of the other edge's only before dividing" {
  guide = Guide(shaped(vest, [
    shaping.Shaping { ..once(:decrease, 1, :right, 2), interval: 1, times: 3 },
  ]))
  expect diagnose(guide, 0, 4, 1, :right_half).suspects.map(it => it.row) == [4, 3, 2]
  expect diagnose(guide, 0, 4, 1, :left_half).suspects.map(it => (it.row, it.stitches()))
    == [(2, 1), (3, 6)]
}

test "a half's hints leave out the other half's repeats" {
  // From row 5 on, the right half has no room for a repeat.
  guide = Guide(shaped(vest, [once(:bind_off, 7, :right, 5)]))
  expect diagnose(guide, 0, 8, -1, :right_half).lace_rows == [3, 1]
  expect diagnose(guide, 0, 8, -1, :left_half).lace_rows == [7, 5, 3, 1]
  expect landmark(guide, 4, :right_half) == Landmark { row: 3, right: 1, left: 3 }
  expect landmark(guide, 8, :right_half) is none
  expect landmark(guide, 8, :left_half) == Landmark { row: 7, right: 3, left: 1 }
}

test "repeats that run across the neck aren't counted from" {
  guide = Guide(Plan { ..vest, division: division.Division { row: 2, stitches: 6 } })
  expect landmark(guide, 2, each(Part.right_half, Part.left_half)) is none
}

test "a make-up from before the division stays in its own half, and the neck doesn't move" {
  plan = uneven_vest()
  (planned, mended) = (Guide(plan), Guide(plan, [MakeUp { missed: plan.changes()[0], row: 9 }]))
  expect mended.rows[2].sections.map(it => it.row.after.count()) == [12, 12]
  expect [8, 9].map(row => mended.needle_after(row).of(:right_half).count()) == [11, 10]
  for at in 2..10 {
    expect mended.rows[at].row_of(:left_half) == planned.rows[at].row_of(:left_half)
  }
}

test "the hints follow a panel" {
  expect landmark(Guide(Plan { ..cable_panel(), repeat_start: 4 }), 2)
    == Landmark { row: 2, right: 3, left: 19 }
  lace = Guide(Plan { ..cable_panel(), pattern: "k2, yo, k2tog\npurl", repeats_across: 2 })
  expect diagnose(lace, 0, 4, 4).is_explained and not diagnose(lace, 0, 4, 5).is_explained
}

test "a panel can be counted from even if its lines are one stitch wide" {
  stripe = Plan { ..cable_panel(), pattern: "knit\npurl", repeats_across: 5 }
  expect landmark(Guide(stripe), 2) == Landmark { row: 2, right: 12, left: 13 }
  expect landmark(Guide(Plan { ..stripe, repeats_across: none }), 2) is none
}

test "a half doesn't count from the other's panel, even once it's widened over it" {
  plan = Plan {
    ..cable_panel(),
    repeat_start: 3,
    division: division.Division { row: 3, stitches: 0 },
  }

  guide = Guide(shaped(plan, [once(:cast_on, 20, :left_neck, each(3, 5))]))
  expect landmark(guide, each(3..=8), :left_half) is none
  expect landmark(guide, 8, :right_half) == Landmark { row: 8, right: 2, left: 5 }
}
