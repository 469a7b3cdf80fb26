// The example front has 26 rows done and 40 stitches. Its armhole decreases in rows 23 and 27.
import ./samples { cardigan_front }

fn armhole(row: Int) -> Change {
  Change { shaping_id: 2, row, edge: :right, action: :decrease, stitches: 1 }
}

fn stitches_at(edit piece: Piece, rows_done: Size) -> Int? {
  piece.set_rows_done(rows_done)
  count(piece.guide(), piece.progress)?.stitches()
}

test "a make-up that's missed in its turn is unpicked one mistake at a time" {
  var piece = cardigan_front()
  is_accepted = piece.make_up(armhole(23))
  piece.set_rows_done(28)
  is_accepted_again = piece.make_up(armhole(27))
  expect is_accepted and is_accepted_again

  // With no mistakes, these counts would be 38, 38, 40, 40 and 41.
  for (rows_done, stitches) in [(29, 38), (27, 39), (26, 41), (23, 41), (22, 41)] {
    counted = stitches_at(edit piece, rows_done)
    expect counted == stitches
  }

  piece.set_rows_done(26)
  expect piece == cardigan_front()
}
