// What a make-up does to the rows that she has already knitted.
import ./basket { Mending, Piece }
import ./guide { Guide }
import ./miscount { Landmark, landmark }
import ./needle { Edge }
import ./pieces { diamonds, lace_piece, words }
import ./plan { Plan }
import ./samples { first_basket }
import ./vests { once, shaped }

fn at_row(plan: Plan, row: Int) -> Piece {
  var piece = Piece { name: "", plan }
  piece.set_rows_done(row - 1)
  piece
}

fn guide_to(piece: Piece) -> Guide { Guide(piece.plan, piece.progress.make_ups) }

fn mend(edit piece: Piece, row: Int, edge: Edge, accepts_loss: Bool = false) -> Mending {
  missed = guide_to(piece).changes.first_where(change => change.row == row and change.edge == edge)
  piece.make_up(missed else panic("that row has no shaping there"), accepts_loss)
}

fn cabled_sleeve() -> Plan { first_basket().pieces[1].plan }

test "a missed increase leaves the finished rows their cables, though they lack an edge stitch" {
  var piece = at_row(cabled_sleeve(), 51)
  mending = mend(edit piece, 47, :right)
  expect mending == :made_up
  guide = guide_to(piece)
  expect [49, 50, 51, 52].map(row => words(guide, row)) == [
    "[p2, k4, p2] 6 times, p1",
    "k1, [k2, p4, k2] 6 times",
    "loop on 1, [p2, C4F, p2] 6 times, p1",
    "k1, [k2, p4, k2] 6 times, k1",
  ]
  expect guide.needle_after(51).count() == 50
  expect landmark(guide, 50) == Landmark { row: 50, right: 0, left: 1 }
}

test "a missed decrease gives a finished row no repeat that she didn't knit" {
  bare = Plan { ..diamonds(16), rows: 10, edge_stitches: 0 }
  var piece =
    at_row(shaped(bare, [once(:decrease, 1, :right, 1), once(:increase, 1, :right, 3)]), 7)
  mending = mend(edit piece, 1, :right)
  expect mending == :made_up
  expect words(guide_to(piece), 5) == "k9, [k1, k2tog, yo, k3, yo, ssk] once"
  expect landmark(guide_to(piece), 6) == Landmark { row: 5, right: 9, left: 0 }
}

test "a finished row's repeat is shown as plain only if her stitches were too few for it" {
  var piece = at_row(lace_piece(), 19)
  first = mend(edit piece, 15, :right)
  expect first == :made_up
  expect [17, 19].map(row => words(guide_to(piece), row))
    == ["[k4, yo, ssk, k2] 3 times, k1", "loop on 1, [k2, k2tog, yo, k1, yo, ssk, k1] 3 times, k1"]
  second = mend(edit piece, 13, :right)
  confirmed = mend(edit piece, 13, :right, accepts_loss: true)
  expect second == :would_lose(19) and confirmed == :made_up
  expect [17, 19, 21].map(row => words(guide_to(piece), row)) == [
    "k7, [k4, yo, ssk, k2] twice, k1",
    "kfb twice, k5, [k2, k2tog, yo, k1, yo, ssk, k1] twice, k1",
    "k1, [k1, k2tog, yo, k3, yo, ssk] 3 times, k1",
  ]
  piece.set_rows_done(12)
  expect guide_to(piece).rows == Guide(lace_piece()).rows
}

test "making up an increase in a row that has its own takes one press" {
  var piece = at_row(lace_piece(), 15)
  mending = mend(edit piece, 13, :right)
  expect mending == :made_up
}
