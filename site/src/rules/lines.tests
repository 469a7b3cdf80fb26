import ./guide { Guide }
import ./shaping { Edges, Shaping }

const cable = Plan {
  stitches: 24,
  rows: 8,
  edge_stitches: 0,
  ground: :reverse_stockinette,
  pattern: "Row 1 (RS): p1, k4, p1\nk1, p4, k1\np1, C4F, p1\nk1, p4, k1",
  repeat_start: 1,
}

fn in_row_3(action: Action, stitches: Int, edges: Edges) -> Shaping {
  Shaping { id: Int(action), name: action.label, action, stitches, edges, first_row: 3 }
}

// A row's words, and how many stitches it leaves.
fn written(plan: Plan, number: Int) -> Text {
  row = Guide(plan).rows[number - 1]
  "{write_row(row.sections[0], plan)} = {row.after.count()}"
}

test "binding off exactly one repeat leaves the next one whole" {
  plan = Plan { ..cable, shapings: [in_row_3(:bind_off, 6, :both)] }
  expect written(plan, 3) == "bind off 6 and slip 1 back, [p1, C4F, p1] 3 times = 18"
  expect written(plan, 4) == "bind off 6 and slip 1 back, [k1, p4, k1] twice = 12"
  expect written(plan, 5) == "[p1, k4, p1] twice = 12"
}

test "a stitch that begins no repeat stays on the right needle" {
  expect written(Plan { ..cable, shapings: [in_row_3(:bind_off, 5, :right)] }, 3)
    == "bind off 5 (1 on the right needle), [p1, C4F, p1] 3 times = 19"
}

test "nothing is slipped back at an edge that has two kinds of shaping" {
  plan = Plan {
    ..cable,
    shapings: [in_row_3(:bind_off, 6, :right), in_row_3(:decrease, 1, :right)],
  }

  expect written(plan, 3) == "bind off 6 (1 on the right needle), ssp, p3, [p1, C4F, p1] twice = 17"
}

test "an increase is looped on until there's a plain stitch to make it in" {
  sides = Shaping { ..in_row_3(:increase, 1, :both), interval: 4, times: 2 }
  plan = Plan { ..cable, shapings: [sides] }
  expect written(plan, 3) == "loop on 1, [p1, C4F, p1] 4 times, loop on 1 = 26"
  expect written(plan, 4) == "k1, [k1, p4, k1] 4 times, k1 = 26"
  expect written(plan, 7) == "pfb, [p1, C4F, p1] 4 times, pfb = 28"
}

test "increases that reach past the edge stitches are looped on outside them" {
  shapings: List<Shaping> = [in_row_3(:increase, 2, :both)]
  plan = Plan { ..cable, stitches: 26, edge_stitches: 1, repeat_start: 2, shapings }
  expect written(plan, 3) == "loop on 1, pfb, [p1, C4F, p1] 4 times, pfb, loop on 1 = 30"
  expect written(plan, 4) == "k3, [k1, p4, k1] 4 times, k3 = 30"
}

test "nothing is looped on in a row whose line is all plain" {
  plan = Plan {
    stitches: 16,
    edge_stitches: 0,
    pattern: "k4, yo, ssk, k2\n{each("purl", "p8")}",
    repeat_start: 1,
    shapings: [Shaping { ..in_row_3(:increase, 1, :both), first_row: 2 }],
  }

  expect written(plan, 2) == "pfb, p14, pfb = 18"
  expect written(plan, 3) == "k1, [k4, yo, ssk, k2] twice, k1 = 18"
}

test "a ridge isn't a plain line, so it runs right up to the shaping" {
  shapings: List<Shaping> = [in_row_3(:bind_off, 3, :right), in_row_3(:increase, 2, :left)]
  expect written(Plan { ..cable, pattern: "knit", shapings }, 3)
    == "bind off 3 and slip 1 back, k21, loop on 2 = 23"
  expect written(Plan { ..cable, pattern: each("purl", "p3", ""), shapings }, 3)
    == "bind off 3 (1 on the right needle), p18, pfb twice = 23"
}

test "two kinds of shaping at one edge don't break the repeat at the other" {
  shapings: List<Shaping> = [in_row_3(:increase, 1, :both), in_row_3(:cast_on, 2, :right)]
  expect written(Plan { ..cable, shapings }, 3)
    == "cast on 2 (and work them plain), pfb, p5, [p1, C4F, p1] 3 times, loop on 1 = 28"
}

test "a lone repeat is spared by both edges, or by neither" {
  narrow = Plan { ..cable, stitches: 6, shapings: [in_row_3(:increase, 3, :both)] }
  expect written(narrow, 3) == "loop on 3, [p1, C4F, p1] once, loop on 3 = 12"
  fewer = in_row_3(:decrease, 1, :left)
  expect written(Plan { ..narrow, shapings: [in_row_3(:increase, 1, :right), fewer] }, 3)
    == "pfb, p3, p2tog = 6"
  expect written(Plan { ..cable, shapings: [in_row_3(:bind_off, 18, :right), fewer] }, 3)
    == "bind off 18 (1 on the right needle), p3, p2tog = 5"
}

test "more increases than stitches are a snag, though they could be looped on" {
  guide = Guide(Plan { ..cable, stitches: 6, shapings: [in_row_3(:increase, 7, :right)] })
  expect guide.snag == :too_few(:whole) and guide.rows.size == 2
}

test "nothing is slipped back for a repeat that a decrease has broken" {
  earlier = Shaping { ..in_row_3(:decrease, 4, :right), first_row: 1 }
  expect written(Plan { ..cable, shapings: [earlier, in_row_3(:bind_off, 2, :right)] }, 3)
    == "bind off 2 (1 on the right needle), p5, [p1, C4F, p1] twice = 18"
}

test "edge stitches that increases would crowd out are kept, if looping on makes room for a repeat" {
  shapings: List<Shaping> = [
    in_row_3(:bind_off, 1, :right), in_row_3(:decrease, 1, :right), in_row_3(:increase, 10, :left),
  ]
  expect written(Plan { ..cable, stitches: 14, edge_stitches: 2, shapings }, 3)
    == "bind off 1 (1 on the right needle), p1, ssp, p1, [p1, C4F, p1] once, pfb twice, loop on 8 = 22"
}
