import ./division { Division }
import ./guide { Guide }
import ./held { Part }
import ./helpers { all_words, once, shaped }
import ./make_ups { MakeUp }
import ./pieces { cable_panel }
import ./plan { Plan }
import ./shaping { Shaping }
import ./wording { write_snag }

test "a row has only its panel's repeats, in the center" {
  expect all_words(cable_panel())[..3] == [
    "p11, [p2, k4, p2] once, p11",
    "k11, [k2, p4, k2] once, k11",
    "p11, [p2, C4F, p2] once, p11",
  ]
  expect all_words(Plan { ..cable_panel(), repeats_across: 2 })[0] == "p7, [p2, k4, p2] twice, p7"
  expect all_words(Plan { ..cable_panel(), repeats_across: none })[0]
    == "p3, [p2, k4, p2] 3 times, p3"
}

test "a centered panel has any odd stitch on its left" {
  expect all_words(Plan { ..cable_panel(), stitches: 31 })[..2]
    == ["p11, [p2, k4, p2] once, p12", "k12, [k2, p4, k2] once, k11"]
}

test "a panel runs toward the left edge from the stitch where it begins" {
  expect all_words(Plan { ..cable_panel(), repeats_across: 2, repeat_start: 4 })[..2]
    == ["p3, [p2, k4, p2] twice, p11", "k11, [k2, p4, k2] twice, k3"]
}

test "a shorter line is repeated across the panel and no further" {
  pattern = "Row 1 (RS): k2, yo, k2tog\npurl"
  expect all_words(Plan { ..cable_panel(), stitches: 20, pattern, repeats_across: 2 })[..2]
    == ["p6, [k2, yo, k2tog] twice, p6", "k6, p8, k6"]
}

test "with no stitch pattern, the number of repeats across has no effect" {
  plain = Plan { stitches: 20, pattern: each("", " \n"), repeat_start: each(none, some(1)) }
  guide = Guide(Plan { ..plain, repeats_across: each(1, 2, 500) })
  expect guide.rows == Guide(plain).rows and guide.snag is none
}

test "increases add to the ground, and never to the panel" {
  rows = all_words(shaped(cable_panel(), [Shaping { ..once(:increase, 1, :both, 3), times: 8 }]))
  expect rows[2] == "pfb, p10, [p2, C4F, p2] once, p10, pfb"
  expect rows[3] == "k12, [k2, p4, k2] once, k12"
  expect rows[18] == "p19, [p2, k4, p2] once, p19"
}

test "a repeat that shaping reaches turns plain, and comes back only in its own columns" {
  plan = Plan { ..cable_panel(), repeats_across: 2, repeat_start: 2 }
  rows = all_words(shaped(plan, [once(:decrease, 1, :right, 1), once(:cast_on, 12, :right, 3)]))
  expect rows[..4] == [
    "p1, ssp, p6, [p2, k4, p2] once, p13",
    "k13, [k2, p4, k2] once, k8",
    "cast on 12 (and work them plain), p8, [p2, C4F, p2] once, p13",
    "k13, [k2, p4, k2] twice, k12",
  ]
}

test "a missed decrease doesn't move the panel" {
  plan = shaped(cable_panel(), [once(:decrease, 1, :right, 1)])
  expect all_words(plan, make_ups: [MakeUp { missed: plan.changes()[0], row: 3 }])[1..4] == [
    "k11, [k2, p4, k2] once, k11",
    "p1, ssp, p8, [p2, C4F, p2] once, p11",
    "k11, [k2, p4, k2] once, k10",
  ]
}

fn refusal(plan: Plan) -> Text {
  guide = Guide(plan)
  expect guide.is_refused() and guide.rows.is_empty()
  write_snag(guide) else panic("no reason is given")
}

test "a panel may touch the edge stitches, but not take one" {
  expect all_words(Plan { ..cable_panel(), repeat_start: 2 })[0] == "p1, [p2, k4, p2] once, p21"
  expect all_words(Plan { ..cable_panel(), repeat_start: 22 })[0] == "p21, [p2, k4, p2] once, p1"
  expect all_words(Plan { ..cable_panel(), stitches: 10 })[0] == "p1, [p2, k4, p2] once, p1"
  stitch = each(1, 23, 500)
  expect refusal(Plan { ..cable_panel(), repeat_start: stitch })
    == "The panel is 8 stitches wide, and from stitch {stitch} it wouldn't lie between the edge stitches. Set “A repeat begins at stitch” to a number from 2 to 22, or empty it to center the panel."
}

test "a refusal gives the panel's width, and a change that would mend it" {
  too_wide = "The panel is 32 stitches wide, but there's room for 28 between the edge stitches."
  four = Plan { ..cable_panel(), repeats_across: 4, repeat_start: each(none, some(2), some(6)) }
  expect refusal(four) == "{too_wide} Set “Repeats across” to 3 or fewer."
  expect refusal(Plan { ..four, repeat_start: 7 })
    == "{too_wide} Set “Repeats across” to 3 or fewer, and empty “A repeat begins at stitch” to center the panel."
  expect refusal(Plan { ..four, stitches: 17 }).ends_with("Set “Repeats across” to 1.")
  expect refusal(Plan { ..cable_panel(), stitches: 10, repeat_start: 3 })
    .contains("stitch” to 2, or")
  expect refusal(Plan { ..cable_panel(), stitches: 9 })
    == "The panel is 8 stitches wide, but there's room for 7 between the edge stitches. Even one repeat won't fit, so raise “Starting stitches”, or use a narrower stitch pattern."
  expect refusal(Plan { ..cable_panel(), stitches: 1 }).contains("there's room for 0 between")
}

test "a panel has to fit the starting stitches, however soon they're added to" {
  plan = shaped(Plan { ..cable_panel(), repeats_across: 4 }, [once(:cast_on, 10, :both, 1)])
  expect refusal(plan).starts_with("The panel is 32 stitches wide")
}

fn mirror_of(plan: Plan) -> Plan { plan.mirrored() else panic("it can't be mirrored") }

test "a mirrored copy has the panel as far from the opposite edge" {
  expect all_words(mirror_of(Plan { ..cable_panel(), stitches: 31 }))[0]
    == "p12, [p2, k4, p2] once, p11"
  off_center = Plan { ..cable_panel(), repeats_across: 2, repeat_start: 4 }
  expect all_words(mirror_of(off_center))[0] == "p11, [p2, k4, p2] twice, p3"
  expect mirror_of(cable_panel()) == cable_panel()
}

test "wherever a panel is, it's mirrored just when it isn't refused" {
  pattern = "k2, p2\npurl"
  sized = Plan { stitches: each(8..=15), edge_stitches: each(0..=2), pattern, repeats_across: 2 }
  for stitch in 0..=16 {
    plan = Plan { ..sized, repeat_start: if stitch == 0 { none } else { stitch } }
    expect (plan.mirrored() is none) == Guide(plan).is_refused()
    mirror = plan.mirrored() else continue
    expect Guide(mirror).rows[0].sections[0].row.steps()
      == Guide(plan).rows[0].sections[0].row.steps().reversed()
  }
}

fn divided(plan: Plan, neck: Int) -> Plan {
  Plan { ..plan, division: Division { row: 3, stitches: neck } }
}

test "the halves share the one panel, and a repeat that the neck cuts turns plain" {
  expect all_words(divided(Plan { ..cable_panel(), repeats_across: 3 }, 2))[2..4] == [
    "p3, [p2, C4F, p2] once, p3 | join a second ball, bind off 2 (1 on the right needle), p2, [p2, C4F, p2] once, p3",
    "k3, [k2, p4, k2] once, k3 | k3, [k2, p4, k2] once, k3",
  ]
  expect all_words(divided(cable_panel(), 0))[3] == "k15 | k15"
  expect all_words(divided(Plan { ..cable_panel(), repeat_start: 3 }, 0))[3]
    == "k15 | k5, [k2, p4, k2] once, k2"
}

test "a shorter line is worked only in the whole repeats that each half has of the panel" {
  plan = Plan { ..cable_panel(), pattern: "Row 1 (RS): k6, yo, k2tog\npurl" }
  expect all_words(divided(plan, 0))[3] == "k15 | k15"
  expect all_words(divided(Plan { ..plan, repeats_across: 3 }, 0))[3] == "k3, p8, k4 | k4, p8, k3"
}

// For each row from the dividing row on, how many repeats the right half has, and the left.
fn shares(plan: Plan) -> List<Text> {
  Guide(plan).rows[2..].map(row => {
    counts = [Part.right_half, Part.left_half].map(half => row.row_of(half)?.repeats else 0)
    "{counts[0]}{counts[1]}"
  })
}

fn wrap(shapings: [Shaping]) -> Plan {
  shaped(divided(Plan { ..cable_panel(), rows: 12 }, 0), shapings)
}

test "a half that's widened over the panel works it, until it loses it to the other" {
  (right, left) = (once(:cast_on, 6, :right_neck, 4), once(:cast_on, 6, :left_neck, 7))
  expect shares(wrap([right])).join(" ") == "00 00 10 10 10 10 10 10 10 10"
  expect shares(wrap([left])).join(" ") == "00 00 00 00 00 01 01 01 01 01"
  expect shares(wrap([right, left])) == shares(wrap([right]))
  expect shares(wrap([left, Shaping { ..right, first_row: 8 }])) == shares(wrap([left]))
  for loss in [once(:bind_off, 6, :right_neck, 10), once(:bind_off, 21, :right, 9)] {
    expect shares(wrap([right, left, loss])).last() == "01"
  }
}

test "a half that's widened over the other's panel gets no copy of it" {
  plan = Plan { ..wrap([once(:cast_on, 20, :left_neck, 5)]), repeat_start: 3 }
  expect shares(plan).all(share => share == "10")
}

test "if both halves reach a repeat at once, one has it for good, and in a mirrored copy the other" {
  plan = wrap([Shaping { ..once(:increase, 1, :both_necks, 4), interval: 1, times: 7 }])
  expect shares(plan).join(" ") == "00 00 00 00 00 00 01 01 01 01"
  expect shares(mirror_of(plan)).join(" ") == "00 00 00 00 00 00 10 10 10 10"
}
