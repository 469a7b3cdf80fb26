import ./helpers { all_words }

const sides = Shaping { id: 1, name: "Sides", edges: :both, first_row: 2, interval: 1, times: 2 }

test "rows are spelled out for the side that they're on" {
  pattern = "k2, yo, k2tog\npurl\nk2, yo, k2tog\nknit"
  expect all_words(Plan { stitches: 14, rows: 6, pattern, shapings: [sides] }) == [
    "k1, [k2, yo, k2tog] 3 times, k1",
    "p1, p2tog, p8, ssp, p1",
    "k1, ssk, k1, [k2, yo, k2tog] once, k1, k2tog, k1",
    "p3, k4, p3",
    "k3, [k2, yo, k2tog] once, k3",
    "p10",
  ]
}

expect write_shaping(sides) == "Decrease 1 stitch at each edge every row, twice, from row 2."

expect write_shaping(Shaping { ..sides, action: :bind_off, stitches: 4, edges: :left, times: 1 })
  == "Bind off 4 stitches at the left edge in row 2."

expect [2, 3, 4, 11, 12, 21, 113].map(ordinal)
  == ["2nd", "3rd", "4th", "11th", "12th", "21st", "113th"]

fn refusal(pattern: Str) -> Text? { write_snag(Guide(Plan { pattern })) }

expect refusal("knit\n\nRow 2 (RS): purl")
  == "Pattern row 2 is labeled for the right side, but would fall on the wrong side. Set “Row 1 is on the” to Wrong side, or “Begin at pattern row” to an even number."

// Another setting would put this right in row 1, but not in row 2, so none is named.
expect refusal("Row 1 (WS): purl")
  == "Pattern row 1 is labeled for the wrong side. {odd_length_advice}"

expect refusal("Row 1 (WS): purl\nknit\nRow 3 (RS): knit")
  == "Pattern row 1 is labeled for the wrong side, and row 3 for the right side, so the labels can't alternate. Correct one of them, or add any row that's missing between them. {odd_length_advice}"

test "a label that has a stitch count is still held to its side" {
  pattern = "Row 1 (RS, 8 sts): k4, yo, ssk, k2\nRow 2 (WS, 8 Stitches): purl"
  snag = write_snag(Guide(Plan { pattern, first_side: :wrong_side })) else ""
  expect snag.starts_with(
    "Pattern row 1 is labeled for the right side, but would fall on the wrong"
  )
}
