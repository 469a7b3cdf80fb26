import ./guide { Guide }
import ./helpers { once, shaped, words }
import ./pieces { diamonds }
import ./plan { Plan }
import ./samples { Swatch }
import ./shaping { Shaping }

test "a shorter line stops where the widest line's repeats do" {
  reversed = Guide(Plan { ..diamonds(24), ground: :reverse_stockinette })
  expect words(reversed, 1) == "p4, [k4, yo, ssk, k2] twice, p4"
  expect words(reversed, 2) == "k4, p16, k4"
  expect words(Guide(Plan { stitches: 50, pattern: Swatch.feather_and_fan.pattern() }), 4)
    == "p7, k36, p7"
}

test "a shorter line is worded as it was typed, and joins the plain stitches if it's all plain" {
  expect words(Guide(diamonds(24)), 2) == "p24"
  ribbed = Plan { ..diamonds(24), pattern: Swatch.diamonds.pattern().replace("purl", "k1, p1") }
  expect words(Guide(ribbed), 2) == "p4, [k1, p1] 8 times, p4"
}

test "a shorter line isn't worked over a repeat of a panel that shaping has broken" {
  pattern = "Row 1 (RS): k4, yo, ssk, k2\npurl"
  plan = Plan { stitches: 44, ground: :reverse_stockinette, pattern, repeats_across: 2 }
  guide = Guide(shaped(plan, [Shaping { ..once(:decrease, 1, :left, 3), times: 15 }]))
  expect words(guide, 33) == "p14, [k4, yo, ssk, k2] once, p7"
  expect words(guide, 34) == "k7, p8, k14"
}
