// The example front binds off 5 in row 13. It decreases at the armhole in rows 15, 19, 23 and 27,
// and at the neck in rows 15, 21 and 27. Its odd rows are lace.
import ./plan { Plan }
import ./samples

fn front() -> Plan { samples.cardigan_front().plan }

fn suspect_rows(since: Size, rows_done: Size, surplus: Int) -> List<Int> {
  diagnose(Guide(front()), since, rows_done, surplus).suspects.map(suspect => suspect.row)
}

expect suspect_rows(14, 26, 1) == [23, 21, 19, 15]
expect suspect_rows(15, 27, 1) == [27, 23, 21, 19]
expect suspect_rows(14, 26, 2) == [15, 23, 21, 19]
expect suspect_rows(8, 20, 5) == [13, 19, 15]
expect suspect_rows(14, 26, -1).is_empty()
expect suspect_rows(0, 0, 1).is_empty()

test "lace is suspected too, but only for as many stitches as it decreases" {
  // Rows 1 and 3 have six repeats, with one decrease and then two.
  found = diagnose(Guide(front()), 0, 4, 18)
  expect found.lace_rows == [3, 1] and found.is_explained
  expect not diagnose(Guide(front()), 0, 4, 19).is_explained
  expect not diagnose(Guide(Plan { ..front(), pattern: "p2, C4F" }), 0, 4, 1).is_explained
}

test "the landmark counts from the latest repeats to each edge" {
  expect landmark(Guide(front()), 28) == Landmark { row: 27, right: 8, left: 6 }
  ribbed = Guide(Plan { ..front(), pattern: "k4, p4" })
  expect landmark(ribbed, 28) == Landmark { row: 28, right: 8, left: 6 }
  expect landmark(Guide(Plan { ..front(), pattern: "" }), 28) is none
}

test "the landmark passes over a row that's all plain, however it was typed" {
  arm = shaping.Shaping { id: 1, name: "Arm", action: :increase, edges: :right, first_row: 1 }
  pattern = "k4, yo, ssk, k2\n{each("purl", "p8")}"
  plan = Plan { stitches: 17, repeat_start: 9, pattern, shapings: [arm] }
  expect landmark(Guide(plan), 2) == Landmark { row: 1, right: 9, left: 1 }
}
