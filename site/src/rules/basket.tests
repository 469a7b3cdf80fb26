// The example front has 26 rows done and 40 stitches. Its armhole decreases in rows 23 and 27.
import ./division { Division }
import ./helpers { knitted_to, shaped }
import ./pieces { cable_piece }
import ./samples { cardigan_front }
import ./shaping { Shaping }

fn armhole(row: Int) -> Change {
  Change { shaping_id: 2, row, edge: :right, action: :decrease, stitches: 1 }
}

fn stitches_at(edit piece: Piece, rows_done: Size) -> Int? {
  piece.set_rows_done(rows_done)
  count(piece.guide(), piece.progress)?.stitches()
}

test "a make-up that's missed in its turn is unpicked one mistake at a time" {
  var piece = cardigan_front()
  first = piece.make_up(armhole(23))
  piece.set_rows_done(28)
  second = piece.make_up(armhole(27))
  expect first == :made_up and second == :made_up

  // With no mistakes, these counts would be 38, 38, 40, 40 and 41.
  for (rows_done, stitches) in [(29, 38), (27, 39), (26, 41), (23, 41), (22, 41)] {
    counted = stitches_at(edit piece, rows_done)
    expect counted == stitches
  }

  piece.set_rows_done(26)
  expect piece == cardigan_front()
}

// Tries to make up row 3's change in row 5.
fn tried(plan: Plan) -> Mending {
  var piece = knitted_to(plan, 4)
  piece.make_up(plan.changes()[1])
}

test "she's told of the first row that would lose a repeat, and a plain line has none to lose" {
  expect tried(cable_piece()) == :would_lose(5)
  late = "purl\nknit\n".repeat(3) + "p2, C4F, p2\nknit"
  expect tried(Plan { ..cable_piece(), pattern: late }) == :would_lose(7)
  expect tried(Plan { ..cable_piece(), pattern: "p8\nk8" }) == :made_up
  expect tried(Plan { ..cable_piece(), pattern: "" }) == :made_up
}

test "she's asked before a make-up costs a repeat in either half" {
  divided = Plan { ..cable_piece(), stitches: 40, division: Division { row: 1, stitches: 0 } }
  neck = Shaping { ..divided.shapings[0], edges: :left_neck }
  expect tried(divided) == :would_lose(5)
  expect tried(shaped(Plan { ..divided, repeat_start: 26 }, [neck])) == :would_lose(5)
  expect tried(shaped(Plan { ..divided, repeat_start: 27 }, [neck])) == :made_up
}
