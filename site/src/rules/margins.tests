import ./guide { Guide }
import ./helpers { once, shaped, words }
import ./make_ups { MakeUp }
import ./pieces { diamonds, lace_piece }
import ./plan { Plan }
import ./shaping { Shaping }

test "making up an increase in a row that has its own costs no repeat" {
  plan = lace_piece()
  guide = Guide(plan, [MakeUp { missed: plan.changes()[6], row: 15 }])
  expect words(guide, 15) == "kfb twice, k5, [k3, yo, sk2p, yo, k2] twice, k1"
  expect words(guide, 17) == "k1, [k4, yo, ssk, k2] 3 times, k1"
  expect guide.rows[15..] == Guide(plan).rows[15..]
}

test "increasing by more than the edge stitches costs no later repeat" {
  plan = shaped(diamonds(18), [Shaping { ..once(:increase, 2, :right, 1), times: 4 }])
  expect words(Guide(plan), 9) == "k1, [k4, yo, ssk, k2] 3 times, k1"
}

test "with no edge stitches, an increase keeps just the outermost stitch plain" {
  bare = Plan { ..diamonds(16), edge_stitches: 0 }
  plan = shaped(bare, [Shaping { ..once(:increase, 3, :right, 1), times: 3 }])
  expect words(Guide(plan), 7) == "k1, [k3, yo, sk2p, yo, k2] 3 times"
  completed = shaped(bare, [Shaping { ..once(:increase, 4, :right, 1), times: 2 }])
  expect words(Guide(completed), 7) == "k8, [k3, yo, sk2p, yo, k2] twice"
}

test "an increase that shares its row with a cast-on costs no later repeat" {
  plan = shaped(diamonds(18), [once(:cast_on, 6, :right, 1), once(:increase, 2, :right, 1)])
  expect words(Guide(plan), 9) == "k1, [k4, yo, ssk, k2] 3 times, k1"
}
