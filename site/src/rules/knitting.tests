// The model knitter follows the guide to generated plans, and to a few that are written out.
import ./division { Division }
import ./generators { Few, Instruction, UpToThree, UpToTwelve, add_neck_shaping, add_outer_shaping }
import ./guide { Guide }
import ./knitter { Chart, Knitter, Slip }
import ./needle { Side }
import ./plan { EdgeStitches, Ground, Plan }
import ./shaping { Shaping }
import ./step { Step }
import ./stitch { Stitch }

type Rows = Int where 1 <= it <= 40
type Beside = Int where 0 <= it <= 60
type DividingRow = Int where 1 <= it <= 10

fn at_most<T>(count: Int, drawn: [T]) -> [T] { drawn[..min(drawn.size, count)] }

fn knit_every_chart(plan: Plan, slips: [Slip]) {
  for chart in Chart.all { knit_chart(plan, chart, slips) }
}

fn knit_chart(plan: Plan, chart: Chart, slips: [Slip]) {
  var knitter = Knitter(plan, chart)
  _ = knitter.knit()
  for slip in at_most(4, slips) { knitter.miss(slip) }
  _ = knitter.knit()
  check_typed_out(knitter)
}

// A shorter line gives the same stitches as that line typed out to the widest one's width.
fn check_typed_out(knitter: Knitter) {
  if knitter.motifs.all(motif => motif.width == knitter.widest()) { return }
  lines = knitter.motifs.map(motif => "({motif.words}) {knitter.widest() / motif.width} times")
  in_full = Guide(Plan { ..knitter.plan, pattern: lines.join("\n") }, knitter.make_ups)
  expect stitches_in(Guide(knitter.plan, knitter.make_ups)) == stitches_in(in_full)
}

fn stitches_in(guide: Guide) -> List<(List<Step>, List<Stitch>, List<Step>)> {
  guide.rows.flat_map(course => course.sections).map(section => {
    row = section.row
    (row.opening, List.filled(row.repeats, row.repeat.stitches).flat_map(it => it), row.closing)
  })
}

test "following the words uses every stitch, moves each edge as asked, and stacks the repeats" (
  instructions: List<Instruction>,
  slips: List<Slip>,
  extra: u8,
  rows: Rows,
  edge_stitches: EdgeStitches,
  start: u8?,
  first_pattern_row: Few,
  first_side: Side,
  ground: Ground,
) {
  var plan = Plan {
    stitches: 1 + Int(extra),
    rows,
    first_side,
    edge_stitches,
    ground,
    first_pattern_row,
  }

  add_outer_shaping(edit plan, at_most(4, instructions))
  if start is some(column) { plan.repeat_start = 1 + Int(column) }
  knit_every_chart(plan, slips)
}

test "each half of a divided piece uses its stitches, moves as asked, and keeps its repeats' columns" (
  at_sides: List<Instruction>,
  at_neck: List<Instruction>,
  slips: List<Slip>,
  beside: Beside,
  neck: UpToTwelve,
  row: DividingRow,
  is_mirrored: Bool,
  edge_stitches: UpToThree,
  start: u8?,
  first_side: Side,
  ground: Ground,
) {
  set_time_limit(120s)
  var plan = Plan {
    stitches: 1 + neck + beside,
    rows: 20,
    first_side,
    edge_stitches,
    ground,
    repeat_start: start.map(column => 1 + Int(column)),
    division: Division { row, stitches: neck, is_mirrored },
  }

  add_outer_shaping(edit plan, at_most(3, at_sides))
  add_neck_shaping(edit plan, at_most(3, at_neck), :around_division)
  knit_every_chart(plan, slips)
}

// Few stitches lie beside the panel, so that the shaping reaches it.
test "a panel keeps to its columns and fills them, in a whole piece or shared by two halves" (
  at_sides: List<Instruction>,
  at_neck: List<Instruction>,
  slips: List<Slip>,
  across: Few,
  beside: UpToTwelve,
  start: UpToTwelve?,
  neck: UpToThree,
  row: DividingRow,
  is_mirrored: Bool,
  edge_stitches: UpToThree,
  first_side: Side,
) {
  set_time_limit(120s)
  var whole = Plan {
    rows: 20,
    first_side,
    edge_stitches,
    repeats_across: across,
    repeat_start: start.map(column => 1 + column / 2),
  }

  add_outer_shaping(edit whole, at_most(3, at_sides))
  var divided = Plan { ..whole, division: Division { row, stitches: neck, is_mirrored } }

  // Both necks are widened, so that the halves come to overlap.
  widening = Instruction {
    action: :increase,
    edges: :both,
    stitches: 1 + neck,
    first_row: 1,
    interval: 1,
    times: 5,
  }

  add_neck_shaping(edit divided, [widening] + at_most(3, at_neck), :after_division)
  for chart in Chart.all {
    stitches = across * Knitter(whole, chart).widest() + edge_stitches + beside
    for plan in [whole, divided] { knit_chart(Plan { ..plan, stitches }, chart, slips) }
  }
}

test "she can knit a piece whose decreases, in a row that widens it, reach past the division" {
  shapings: List<Shaping> = [
    Shaping { id: 1, name: "", stitches: 2, edges: :right, first_row: 1, interval: 1, times: 2 },
    Shaping { id: 2, name: "", action: :cast_on, stitches: 5, edges: :both, first_row: 3 },
    Shaping { id: 3, name: "", stitches: 3, edges: :right, first_row: 4 },
  ]

  plan = Plan { stitches: 6, rows: 8, first_side: :wrong_side, edge_stitches: 0, shapings }
  divided = Plan { ..plan, repeats_across: 2, division: Division { row: 5, stitches: 0 } }
  expect Knitter(divided, :rib).knit() == 8
}

test "a row between two make-ups is fitted afresh, whichever of them comes first in the list" {
  shapings: List<Shaping> = [
    Shaping {
      id: 1,
      name: "",
      action: :increase,
      edges: :both_necks,
      first_row: 2,
      interval: 1,
      times: 5,
    },
    Shaping {
      id: 2,
      name: "",
      action: :increase,
      edges: :left_neck,
      first_row: 2,
      interval: 4,
      times: 5,
    },
    Shaping { id: 3, name: "", edges: :left_neck, first_row: 6 },
    Shaping { id: 4, name: "", stitches: 2, edges: :left_neck, first_row: 4 },
  ]

  plan = Plan { stitches: 10, rows: 18, first_side: :wrong_side, edge_stitches: 0, shapings }
  divided = Plan { ..plan, repeats_across: 3, division: Division { row: 1, stitches: 0 } }
  var knitter = Knitter(divided, :rib)
  for pick in each([11, 16], [16, 11]) { knitter.miss(Slip { pick: u8(pick), rows_late: 1 }) }
  expect knitter.knit() == 18
}

test "she can knit the largest divided piece, with a make-up across the division" {
  shapings: List<Shaping> = [
    Shaping { id: 1, name: "", edges: :both, first_row: 1, interval: 4, times: 150 },
    Shaping { id: 2, name: "", edges: :both_necks, first_row: 12, interval: 12, times: 50 },
  ]

  plan = Plan { stitches: 500, rows: 600, shapings, division: Division { row: 10, stitches: 21 } }
  var knitter = Knitter(plan, :fan)
  knitter.miss(Slip { pick: 2, rows_late: 3 })
  expect knitter.knit() == 600
}

test "she can knit the largest piece, with shaping all the way and a late make-up" {
  shapings: List<Shaping> = [
    Shaping { id: 1, name: "", edges: :both, first_row: 1, interval: 4, times: 150 },
    Shaping {
      id: 2,
      name: "",
      action: :increase,
      edges: :left,
      first_row: 6,
      interval: 6,
      times: 100,
    },
  ]

  var knitter = Knitter(Plan { stitches: 500, rows: 600, edge_stitches: 10, shapings }, :fan)
  knitter.miss(Slip { pick: 149, rows_late: 3 })
  expect knitter.knit() == 600
}

test "she can knit the largest piece with a panel, as its halves are widened past each other" {
  shapings: List<Shaping> = [
    Shaping { id: 1, name: "", edges: :both, first_row: 1, interval: 4, times: 150 },
    Shaping {
      id: 2,
      name: "",
      action: :increase,
      edges: :both_necks,
      first_row: 12,
      interval: 4,
      times: 145,
    },
  ]

  division = Division { row: 10, stitches: 21 }
  plan = Plan { stitches: 500, rows: 600, repeats_across: 37, shapings, division }
  expect Knitter(plan, :fan).knit() == 600
}
