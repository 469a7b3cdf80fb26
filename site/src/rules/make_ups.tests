// What a make-up does to the rows that she has already knitted.
import ./basket { Mending, Piece }
import ./course { Course }
import ./division { Division }
import ./generators { Few, Instruction, UpToThree, UpToTwelve, add_neck_shaping, add_outer_shaping }
import ./guide { Guide }
import ./held { Part }
import ./helpers { knitted_to, once, shaped, words }
import ./miscount { Landmark, landmark }
import ./needle { Edge, Side }
import ./pieces { diamonds, lace_piece }
import ./plan { Ground, Plan }
import ./samples { cabled_sleeve }
import ./shaping { Action, Change, Shaping }

fn guide_to(piece: Piece) -> Guide { Guide(piece.plan, piece.progress.make_ups) }

fn mend(edit piece: Piece, row: Int, edge: Edge, accepts_loss: Bool = false) -> Mending {
  missed = guide_to(piece).changes.first_where(change => change.row == row and change.edge == edge)
  piece.make_up(missed else panic("that row has no shaping there"), accepts_loss)
}

test "a missed increase leaves the finished rows their cables, though they lack an edge stitch" {
  var piece = knitted_to(cabled_sleeve().plan, 50)
  mending = mend(edit piece, 47, :right)
  expect mending == :made_up
  guide = guide_to(piece)
  expect [49, 50, 51, 52].map(row => words(guide, row)) == [
    "[p2, k4, p2] 6 times, p1",
    "k1, [k2, p4, k2] 6 times",
    "loop on 1, [p2, C4F, p2] 6 times, p1",
    "k1, [k2, p4, k2] 6 times, k1",
  ]
  expect guide.needle_after(51).count() == 50
  expect landmark(guide, 50) == Landmark { row: 50, right: 0, left: 1 }
}

test "a missed decrease gives a finished row no repeat that she didn't knit" {
  bare = Plan { ..diamonds(16), rows: 10, edge_stitches: 0 }
  var piece =
    knitted_to(shaped(bare, [once(:decrease, 1, :right, 1), once(:increase, 1, :right, 3)]), 6)
  mending = mend(edit piece, 1, :right)
  expect mending == :made_up
  expect words(guide_to(piece), 5) == "k9, [k1, k2tog, yo, k3, yo, ssk] once"
  expect landmark(guide_to(piece), 6) == Landmark { row: 5, right: 9, left: 0 }
}

test "a finished row's repeat is shown as plain only if her stitches were too few for it" {
  var piece = knitted_to(lace_piece(), 18)
  first = mend(edit piece, 15, :right)
  expect first == :made_up
  expect [17, 19].map(row => words(guide_to(piece), row))
    == ["[k4, yo, ssk, k2] 3 times, k1", "loop on 1, [k2, k2tog, yo, k1, yo, ssk, k1] 3 times, k1"]
  second = mend(edit piece, 13, :right)
  confirmed = mend(edit piece, 13, :right, accepts_loss: true)
  expect second == :would_lose(19) and confirmed == :made_up
  expect [17, 19, 21].map(row => words(guide_to(piece), row)) == [
    "k7, [k4, yo, ssk, k2] twice, k1",
    "kfb twice, k5, [k2, k2tog, yo, k1, yo, ssk, k1] twice, k1",
    "k1, [k1, k2tog, yo, k3, yo, ssk] 3 times, k1",
  ]
  piece.set_rows_done(12)
  expect guide_to(piece).rows == Guide(lace_piece()).rows
}

test "making up an increase in a row that has its own takes one press" {
  var piece = knitted_to(lace_piece(), 14)
  mending = mend(edit piece, 13, :right)
  expect mending == :made_up
}

test "the next row keeps a repeat that the missed increase was to make room for" {
  var piece = knitted_to(cabled_sleeve().plan, 47)
  mending = mend(edit piece, 47, :right)
  expect mending == :made_up
  expect words(guide_to(piece), 48) == "k1, [k2, p4, k2] 6 times, loop on 1"
}

test "increases that were missed at both edges are made up in one row, and cost neither repeat" {
  var piece = knitted_to(cabled_sleeve().plan, 50)
  right = mend(edit piece, 47, :right)
  left = mend(edit piece, 47, :left)
  expect right == :made_up and left == :made_up
  expect words(guide_to(piece), 50) == "[k2, p4, k2] 6 times"
  expect words(guide_to(piece), 51) == "loop on 1, [p2, C4F, p2] 6 times, loop on 1"
}

test "a finished row's decrease takes the edge stitch's place, before it costs a repeat" {
  plan = shaped(Plan { stitches: 12, pattern: "k2, p2", repeat_start: 2 }, [
    Shaping { ..once(:increase, 1, :right, 1), interval: 1, times: 2 },
    once(:decrease, 1, :right, 3),
  ])
  var piece = knitted_to(plan, 4)
  expect words(guide_to(piece), 3) == "k1, ssk, [k2, p2] twice, k3"
  _ = mend(edit piece, 1, :right)
  expect words(guide_to(piece), 3) == "ssk, [k2, p2] twice, k3"
  _ = mend(edit piece, 2, :right)
  expect words(guide_to(piece), 3) == "k1, ssk, k2, [k2, p2] once, k3"
}

test "a row that she has unpicked gains no repeat from a make-up at its other edge" {
  bare = Plan { ..diamonds(20), rows: 10, edge_stitches: 0, repeat_start: 1 }
  plan = shaped(bare, [
    once(:decrease, 1, :right, 1),
    once(:increase, 1, :right, 3),
    once(:decrease, 1, :left, 2),
  ])
  var piece = knitted_to(plan, 6)
  _ = mend(edit piece, 1, :right)
  piece.set_rows_done(3)
  _ = mend(edit piece, 2, :left)
  expect words(guide_to(piece), 5) == "k9, [k1, k2tog, yo, k3, yo, ssk] once, k3"
}

test "a row that she has unpicked loses no repeat to a make-up at its other edge" {
  plan = shaped(Plan { stitches: 20, pattern: "k1, p2" }, [
    once(:increase, 1, :right, 1),
    Shaping { ..once(:decrease, 1, :left, 2), times: 2 },
    Shaping { ..once(:cast_on, 1, :left, 1), interval: 1, times: 3 },
  ])
  var piece = knitted_to(plan, 5)
  _ = piece.make_up(plan.changes()[1], accepts_loss: true)
  piece.set_rows_done(4)
  mending = mend(edit piece, 1, :right)
  expect mending == :made_up
}

test "she's asked if a missed increase has pushed decreases into the other half's repeat" {
  bare = Plan { stitches: 18, first_side: :wrong_side, edge_stitches: 0, pattern: "k1, p2" }
  plan = shaped(Plan { ..bare, division: Division { row: 5, stitches: 0 } }, [
    once(:decrease, 4, :left, 4),
    Shaping { ..once(:increase, 2, :both, 1), interval: 3, times: 2 },
  ])
  var piece = knitted_to(plan, 5)
  mending = mend(edit piece, 1, :left)
  expect mending == :would_lose(6)
}

// A narrow repeat is seldom far from an edge. The last line is all plain stitches.
const narrow_lace = "k1, yo, k2tog\nk1, p2\nsl1\npurl"
const narrow_width = 3

// One repeat, by the half that works it and its first column.
data Spot { part: Part, column: Int }

fn spots(course: Course) -> List<Spot> {
  plain = Ground.stockinette.stitch(course.side)
  patterned = course.sections.filter(it => it.row.repeat.stitches != [plain])
  patterned.flat_map(section => {
    (first, end) = section.row.columns()
    List.filled_by((end - first) / narrow_width, at => Spot {
      part: section.part,
      column: first + at * narrow_width,
    })
  })
}

// Whether her stitches are enough for this repeat and the row's shaping, with no edge stitches.
// Only shaping that has an edge to itself can loop on or slip back.
fn has_stitches_for(course: Course, spot: Spot) -> Bool {
  needle = course.before.of(spot.part)
  Edge.all.all(edge => {
    due = course.changes.filter(change => change.edge == edge and spot.part.has(change))
    bound_off = max(0, stitches(due, :bind_off) - stitches(due, :cast_on))
    is_alone = due.all(change => change.action == due[0].action)
    worked_into = if is_alone { 0 } else { min(bound_off, 1) + stitches(due, :increase) }
    beside = if edge == :right {
      needle.right + spot.column
    } else {
      needle.left - spot.column - narrow_width
    }

    beside >= bound_off + 2 * stitches(due, :decrease) + worked_into
  })
}

fn stitches(changes: [Change], action: Action) -> Int {
  changes.filter(change => change.action == action).sum(change => change.stitches)
}

type Move = knit(Few) | unpick(Few) | make_up(pick: u8)

// She notes the repeats of each row as she knits it, and goes ahead with every make-up.
fn sit_and_knit(plan: Plan, moves: [Move]) {
  var piece = knitted_to(plan, 0), told = List<List<Spot>>()
  for move in [Move.knit(5)] + moves {
    guide = guide_to(piece)
    match move {
      :knit(rows) =>
        told += guide.rows[told.size..min(told.size + rows, guide.rows.size)].map(spots)
      :unpick(rows) => told.truncate(max(0, told.size - rows))
      :make_up(pick) => {
        missable = guide.changes.filter(it => it.row <= told.size and not it.action.begins_row)
        if missable.is_empty() or told.size == guide.rows.size { continue }
        missed = missable[pick % missable.size]
        _ = piece.make_up(missed, accepts_loss: true)
        check_make_up(guide, guide_to(piece), missed, told.size)
      }
    }

    piece.set_rows_done(told.size)
    check_told(guide_to(piece), told)
  }
}

// The finished rows keep just the repeats that they had stitches for, and the half that makes up an
// increase keeps those too.
fn check_make_up(before: Guide, after: Guide, missed: Change, rows_done: Int) {
  for index in 0..=rows_done {
    now = after.rows[index]
    kept = spots(before.rows[index]).filter(spot => has_stitches_for(now, spot))
    if index < rows_done { expect spots(now) == kept }
    if missed.action == :increase {
      expect kept.all(spot => not spot.part.has(missed) or spots(now).has(spot))
    }
  }
}

// No finished row shows a repeat that she wasn't told to knit, and no count starts from one.
fn check_told(guide: Guide, told: [List<Spot>]) {
  for index, knitted in told {
    expect spots(guide.rows[index]).all(spot => knitted.has(spot))
  }

  held = guide.needle_after(told.size)
  for part in held.parts(:right_side) {
    mark = landmark(guide, told.size, part) else continue
    columns = told[mark.row - 1].map(spot => spot.column)
    expect columns.has(mark.right - held.of(part).right)
    expect columns.has(held.of(part).left - mark.left - narrow_width)
  }
}

type Instructions = List<Instruction> where it.size <= 4
type Moves = List<Move> where it.size <= 16

test "however she knits, unpicks and makes up, the finished rows have the repeats she was told" (
  at_sides: Instructions,
  at_neck: Instructions,
  moves: Moves,
  beside: UpToTwelve,
  edge_stitches: UpToThree,
  first_side: Side,
  across: Few?,
  neck: UpToThree,
  dividing_row: Few,
) {
  set_time_limit(120s)
  var plan = Plan {
    stitches: (across else 6) * narrow_width + 2 * edge_stitches + beside,
    rows: 20,
    first_side,
    edge_stitches,
    pattern: narrow_lace,
    repeats_across: across,
  }

  add_outer_shaping(edit plan, at_sides)
  sit_and_knit(plan, moves)

  plan.division = Division { row: dividing_row, stitches: neck }
  add_neck_shaping(edit plan, at_neck, :after_division)
  sit_and_knit(plan, moves)
}
