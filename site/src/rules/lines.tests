import ./guide { Guide }
import ./helpers { all_words, once, shaped, words_and_counts }
import ./pieces { eyelet_lines, four_cables }
import ./shaping { Edges, Shaping }

fn in_row_3(action: Action, stitches: Int, edges: Edges) -> Shaping {
  Shaping { id: Int(action), name: action.label, action, stitches, edges, first_row: 3 }
}

test "binding off exactly one repeat leaves the next one whole" {
  plan = Plan { ..four_cables, shapings: [in_row_3(:bind_off, 6, :both)] }
  expect words_and_counts(plan, 3) == ["bind off 6 and slip 1 back, [p1, C4F, p1] 3 times = 18"]
  expect words_and_counts(plan, 4) == ["bind off 6 and slip 1 back, [k1, p4, k1] twice = 12"]
  expect words_and_counts(plan, 5) == ["[p1, k4, p1] twice = 12"]
}

test "a stitch that begins no repeat stays on the right needle" {
  expect words_and_counts(Plan { ..four_cables, shapings: [in_row_3(:bind_off, 5, :right)] }, 3)
    == ["bind off 5 (1 on the right needle), [p1, C4F, p1] 3 times = 19"]
}

test "nothing is slipped back at an edge that has two kinds of shaping" {
  plan = Plan {
    ..four_cables,
    shapings: [in_row_3(:bind_off, 6, :right), in_row_3(:decrease, 1, :right)],
  }

  expect words_and_counts(plan, 3)
    == ["bind off 6 (1 on the right needle), ssp, p3, [p1, C4F, p1] twice = 17"]
}

test "an increase is looped on until there's a plain stitch to make it in" {
  sides = Shaping { ..in_row_3(:increase, 1, :both), interval: 4, times: 2 }
  plan = Plan { ..four_cables, shapings: [sides] }
  expect words_and_counts(plan, 3) == ["loop on 1, [p1, C4F, p1] 4 times, loop on 1 = 26"]
  expect words_and_counts(plan, 4) == ["k1, [k1, p4, k1] 4 times, k1 = 26"]
  expect words_and_counts(plan, 7) == ["pfb, [p1, C4F, p1] 4 times, pfb = 28"]
}

test "increases that reach past the edge stitches are looped on outside them" {
  shapings: List<Shaping> = [in_row_3(:increase, 2, :both)]
  plan = Plan { ..four_cables, stitches: 26, edge_stitches: 1, repeat_start: 2, shapings }
  expect words_and_counts(plan, 3) == ["loop on 1, pfb, [p1, C4F, p1] 4 times, pfb, loop on 1 = 30"]
  expect words_and_counts(plan, 4) == ["k3, [k1, p4, k1] 4 times, k3 = 30"]
}

test "nothing is looped on in a row whose line is all plain" {
  plan = Plan {
    stitches: 16,
    edge_stitches: 0,
    pattern: "k4, yo, ssk, k2\n{each("purl", "p8")}",
    repeat_start: 1,
    shapings: [Shaping { ..in_row_3(:increase, 1, :both), first_row: 2 }],
  }

  expect words_and_counts(plan, 2) == ["pfb, p14, pfb = 18"]
  expect words_and_counts(plan, 3) == ["k1, [k4, yo, ssk, k2] twice, k1 = 18"]
}

test "a ridge isn't a plain line, so it runs right up to the shaping" {
  shapings: List<Shaping> = [in_row_3(:bind_off, 3, :right), in_row_3(:increase, 2, :left)]
  expect words_and_counts(Plan { ..four_cables, pattern: "knit", shapings }, 3)
    == ["bind off 3 and slip 1 back, k21, loop on 2 = 23"]
  expect words_and_counts(Plan { ..four_cables, pattern: each("purl", "p3", ""), shapings }, 3)
    == ["bind off 3 (1 on the right needle), p18, pfb twice = 23"]
}

test "two kinds of shaping at one edge don't break the repeat at the other" {
  shapings: List<Shaping> = [in_row_3(:increase, 1, :both), in_row_3(:cast_on, 2, :right)]
  expect words_and_counts(Plan { ..four_cables, shapings }, 3)
    == ["cast on 2 (and work them plain), pfb, p5, [p1, C4F, p1] 3 times, loop on 1 = 28"]
}

test "a lone repeat is spared by both edges, or by neither" {
  narrow = Plan { ..four_cables, stitches: 6, shapings: [in_row_3(:increase, 3, :both)] }
  expect words_and_counts(narrow, 3) == ["loop on 3, [p1, C4F, p1] once, loop on 3 = 12"]
  fewer = in_row_3(:decrease, 1, :left)
  expect words_and_counts(Plan { ..narrow, shapings: [in_row_3(:increase, 1, :right), fewer] }, 3)
    == ["pfb, p3, p2tog = 6"]
  plan = Plan { ..four_cables, shapings: [in_row_3(:bind_off, 18, :right), fewer] }
  expect words_and_counts(plan, 3) == ["bind off 18 (1 on the right needle), p3, p2tog = 5"]
}

test "more increases than stitches are a snag, though they could be looped on" {
  guide = Guide(Plan { ..four_cables, stitches: 6, shapings: [in_row_3(:increase, 7, :right)] })
  expect guide.snag == :too_few(:whole) and guide.rows.size == 2
}

test "nothing is slipped back for a repeat that a decrease has broken" {
  earlier = Shaping { ..in_row_3(:decrease, 4, :right), first_row: 1 }
  plan = Plan { ..four_cables, shapings: [earlier, in_row_3(:bind_off, 2, :right)] }
  expect words_and_counts(plan, 3)
    == ["bind off 2 (1 on the right needle), p5, [p1, C4F, p1] twice = 18"]
}

test "edge stitches that increases would crowd out are kept, if looping on makes room for a repeat" {
  shapings: List<Shaping> = [
    in_row_3(:bind_off, 1, :right), in_row_3(:decrease, 1, :right), in_row_3(:increase, 10, :left),
  ]
  expect words_and_counts(Plan { ..four_cables, stitches: 14, edge_stitches: 2, shapings }, 3) == [
    "bind off 1 (1 on the right needle), p1, ssp, p1, [p1, C4F, p1] once, pfb twice, loop on 8 = 22",
  ]
}

test "increases beside a purl line are looped on in garter stitch, but not in stockinette" {
  bare = Plan { stitches: 12, edge_stitches: 0, pattern: eyelet_lines }
  plan = shaped(bare, [once(:increase, 1, :both, 2)])
  lace = "k1, [k2, yo, k2tog] 3 times, k1"
  expect all_words(Plan { ..plan, ground: :garter })[1..4]
    == ["loop on 1, p12, loop on 1", lace, "k1, p12, k1"]
  expect all_words(plan)[1..4] == ["pfb, p10, pfb", lace, "p14"]
}
