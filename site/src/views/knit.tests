// The first visit opens the example front at row 27. It began with 50 stitches, and has lost 5 at
// the underarm, 3 at the armhole (rows 15, 19 and 23) and 2 at the neck (rows 15 and 21).
import test_tabs { css, open_tab }
import ../rules/helpers { shaped }
import ../rules/pieces { bound_off_vest, four_cables, tapered_vest, vest }
import ../rules/shaping { Shaping }
import ./browsing { open_at }

with test_tabs

test "the armhole, the neck and the lace are merged into one row" {
  tab = open_tab("/")
  expect tab.texts(css(".row-card h2")) == ["Row 27 of 69"]
  expect tab.texts(css(".whereabouts")) == ["Right side · pattern row 3 of 8"]
  expect tab.texts(css(".counts dd")) == ["40", "38"]
  expect tab.texts(css(".steps strong"))
    == ["k1", "ssk", "k6", "[k2, k2tog, yo, k1, yo, ssk, k1] 3 times", "k4", "k2tog", "k1"]
  expect tab.texts(css(".steps .made")) == ["1", "2", "8", "32", "36", "37", "38"]
  expect tab.texts(css(".steps .tag")) == ["Armhole −1", "Neck −1"]
  expect tab.texts(css(".row-card .glossary dt")) == ["yo", "k2tog", "ssk"]
}

test "finishing a row moves every counter on, and a reload keeps the place" {
  tab = open_tab("/")
  expect tab.texts(css(".bead.current")) == ["27", "27"]
  tab.click("Row done")
  tab.reload()
  expect tab.texts(css(".whereabouts")) == ["Wrong side · pattern row 4 of 8"]
  expect tab.texts(css(".steps strong")) == ["p38"]
  expect tab.texts(css(".tally")) == [
    "5 of 5 bound off · done",
    "4 of 6 decreased · next in row 31",
    "3 of 9 decreased · next in row 33",
    "0 of 30 bound off · next in row 65",
  ]
  expect tab.texts(css(".bead.done")) == ["13", "15", "19", "23", "27", "15", "21", "27"]
}

test "unpicking brings back each screen that was shown before" {
  tab = open_tab("/")
  var screens = List<Text>()
  for _ in 0..8 {
    screens.push(tab.screen())
    tab.click("Row done")
  }

  for screen in reverse screens {
    tab.click("Unpick a row")
    expect tab.screen() == screen
  }
}

test "when a snag cuts the guide short of her place, one unpick doesn't lose many rows" {
  tab = open_tab("/")
  tab.click("Instructions")
  tab.type("Starting stitches", "8")
  tab.click("Knit")
  expect tab.has_text(
    css(".row-card .alert"),
    "row 15 needs more stitches than the 3 on the needle",
  )
  tab.press("u")
  tab.click("Instructions")
  tab.type("Starting stitches", "50")
  tab.click("Knit")
  expect tab.texts(css(".row-card h2")) == ["Row 27 of 69"]
}

test "when a snag cuts the guide short of her place, her count isn't checked against its last row" {
  tab = open_tab("/")
  tab.click("Instructions")
  tab.type("Starting stitches", "8")
  tab.click("Knit")
  tab.type("Between rows, I count", "3")
  tab.click("Check")
  expect tab.texts(css(".finding"))
    == ["Your place is kept, but a count can't be checked until the guide reaches it."]
  tab.click("All rows")
  tab.click("Knit from row 14")
  expect tab.texts(css(".row-card h2")) == ["Row 14 of 14"]
}

test "a piece that's shortened in another tab isn't called finished, and loses its findings" {
  (tab, other) = (open_tab("/"), open_tab("/"))
  other.click("New piece")
  for _ in 0..3 { tab.click("Row done") }
  tab.type("Between rows, I count", "41")
  tab.click("Check")
  other.type("Rows, at least", "2")
  other.focus("Name of the piece")
  expect other.has_text(css(".alert.warning"), "You've knitted 3 rows.")
  expect tab.texts(css(".row-card h2")) == ["Past the end"] and tab.is_disabled("Unpick a row")
  expect tab.has_text(
    css(".kept-place"),
    "3 rows, and your place is kept. The guide stops at row 2,",
  )
  expect tab.has_text(css(".finding"), "can't be checked")
}

test "two tabs count the same rows" {
  (first, second) = (open_tab("/"), open_tab("/"))
  first.click("Row done")
  second.click("Row done")
  first.click("Row done")
  expect second.texts(css(".row-card h2")) == ["Row 30 of 69"]
}

test "the pictures show the rows that are done and the stitches on the needle" {
  tab = open_tab("/")
  expect tab.texts(css(".needle-strip text")) == ["1", "2", "6", "3 × 8", "4", "2", "1"]
  expect tab.count(css(".course")) == 69 and tab.count(css(".course.ahead")) == 43
  expect tab.count(css(".pin")) == 1 + 6 + 9 + 3

  // The marker began 49 stitches from the left edge, and the neck will have taken 3 of those.
  tab.click("Row done")
  loops = tab.attribute(css(".fabric .loops"), "d") else ""
  expect loops.starts_with("M-455-") and loops.bytes.count(byte => byte == 'M') == 38
}

test "the fabric has its eyelets, its smooth rows and its pins in the right places" {
  tab = open_tab("/")
  holes = tab.attribute(css(".course:nth-of-type(1) .layer-holes"), "d") else ""
  expect holes.starts_with("M-50 0") and holes.bytes.count(byte => byte == 'M') == 6

  // Row 2 is purled on the wrong side, so from the front it's fifty smooth stitches.
  smooth = tab.attribute(css(".course:nth-of-type(2) .layer-flat"), "d") else ""
  expect smooth.replace("m5 10", "V").bytes.count(byte => byte == 'V') == 50
  expect tab.attribute(css(".course:nth-of-type(15) .thread-2"), "cx") == "-41"
  expect tab.attribute(css(".course:nth-of-type(15) .thread-3"), "cx") == "-489"
}

const sides = Shaping {
  id: 1,
  name: "Sides",
  action: :increase,
  edges: :both,
  first_row: 3,
  interval: 4,
  times: 2,
}

test "slipping a stitch back is spelled out, explained and drawn" {
  underarms = Shaping { ..sides, action: :bind_off, stitches: 6, times: 1 }
  tab = open_at(shaped(four_cables, [underarms]), 2)
  expect tab.texts(css(".steps strong")) == ["bind off 6 and slip 1 back", "[p1, C4F, p1] 3 times"]
  expect tab.texts(css(".steps .made")) == ["0", "18"]
  expect tab.texts(css(".steps .tag")) == ["Sides −6"]
  expect tab.texts(css(".row-card .glossary dt")) == ["C4F", "slip 1 back"]
  expect tab.has_text(css(".row-card .glossary"), "on the right needle back to the left")
  expect tab.texts(css(".needle-strip text")) == ["6", "3 × 6"]
  crossings = tab.attribute(css(".course:nth-of-type(3) .layer-raised"), "d") else ""
  expect crossings.starts_with("M-110 0") and crossings.count("M") == 3
}

test "looping on is spelled out, explained and drawn" {
  tab = open_at(shaped(four_cables, [sides]), 2)
  expect tab.texts(css(".steps strong")) == ["loop on 1", "[p1, C4F, p1] 4 times", "loop on 1"]
  expect tab.texts(css(".steps .made")) == ["1", "25", "26"]
  expect tab.texts(css(".steps .tag")) == ["Sides +1", "Sides +1"]
  expect tab.texts(css(".row-card .glossary dt")) == ["C4F", "loop on"]
  expect tab.has_text(css(".row-card .glossary"), "backward loop")
  expect tab.texts(css(".needle-strip text")) == ["4 × 6"]
  flat = tab.attribute(css(".course:nth-of-type(3) .layer-flat"), "d") else ""
  expect flat.starts_with("M0 0") and flat.contains("M-250 0") and flat.count("M") == 10
  for _ in 3..7 { tab.click("Row done") }
  expect tab.texts(css(".row-card .glossary dt")) == ["pfb", "C4F"]
}

test "a loop is an increase to the tallies, the count check and make-ups" {
  tab = open_at(shaped(four_cables, [sides]), 2)
  for _ in 3..5 { tab.click("Row done") }
  expect tab.texts(css(".tally")) == ["2 of 4 increased · next in row 7"]
  tab.type("Between rows, I count", "25")
  tab.click("Check")
  expect tab.texts(css(".suspects h3")) == ["Row 3"]
  expect tab.has_text(css(".hints"), "You should find 1 at the right edge and 1 at the left")
  tab.click("Make it up now: Sides, row 3, right edge")
  expect tab.texts(css(".counts dd")) == ["25", "26"]
  expect tab.texts(css(".steps strong")) == ["loop on 1", "[p1, k4, p1] 4 times", "p1"]
}

test "the dividing row gives each half's steps and counts under its name" {
  tab = open_at(vest, 2)
  expect tab.texts(css(".half h3")) == ["Right half", "Left half"]
  expect tab.texts(css(".half:nth-of-type(1) .steps strong"))
    == ["k1", "[k2, yo, k2tog] twice", "k3"]
  expect tab.texts(css(".half:nth-of-type(2) .steps strong"))
    == ["join a second ball", "bind off 6", "k2", "[k2, yo, k2tog] twice", "k1"]
  expect tab.texts(css(".steps .made")) == ["1", "9", "12", "0", "1", "3", "11", "12"]
  expect tab.texts(css(".counts dd")) == ["12", "12", "18", "12"]
  expect tab.is_visible("Now, with the neck's 6")
  expect tab.texts(css(".steps .tag")) == ["Center neck −6, which leaves 1 on the right needle"]
  tab.click("Row done")
  expect tab.texts(css(".half h3")) == ["Left half", "Right half"]
  expect tab.texts(css(".steps strong")) == ["p12", "p12"]
}

test "the needle has the first half at its tip, and then a gap" {
  tab = open_at(vest, 3)
  expect tab.texts(css(".needle-strip text")) == ["12", "Left half", "12", "Right half"]
  first = tab.attribute(css(".needle-strip g:nth-of-type(1) .loops"), "d") else ""
  second = tab.attribute(css(".needle-strip g:nth-of-type(2) .loops"), "d") else ""
  expect first.starts_with("M195-") and second.ends_with("M115-5v10")
}

test "unpicking across the division brings back each screen, and the piece is whole again" {
  tab = open_at(tapered_vest(), 2)
  var screens = List<Text>()
  for _ in 0..3 {
    screens.push(tab.screen())
    tab.click("Row done")
  }

  expect tab.texts(css(".tally"))
    == ["4 of 4 decreased · done", "2 of 4 decreased · next in row 7", "6 of 6 bound off · done"]
  for screen in reverse screens {
    tab.click("Unpick a row")
    expect tab.screen() == screen
  }

  expect tab.texts(css(".tally")) == [
    "2 of 4 decreased · next in row 5",
    "0 of 4 decreased · next in row 5",
    "0 of 6 bound off · this row",
  ]
  tab.click("Unpick a row")
  expect tab.count(css(".half")) == 0 and tab.texts(css(".counts dd")) == ["28", "28"]
}

test "a divided piece ends with each half's count, or with the last half bound off" {
  expect open_at(vest, 10)
    .has_text(css(".ending"), "12 stitches in the right half and 12 stitches in the left half.")
  tab = open_at(bound_off_vest(), 7)
  expect tab.texts(css(".half h3")) == ["Left half"] and tab.texts(css(".counts dd")) == ["9", "0"]
  tab.click("Row done")
  expect tab.is_visible("Finished") and tab.has_text(css(".ending"), "every stitch is bound off")
}

test "the picture has a gap in the fabric and on the needle" {
  // The marker is one stitch in from the right edge.
  tab = open_at(vest, 4)
  expect tab.count(css(".course:nth-of-type(2) rect")) == 1
  for (turn, x) in [(1, "-110"), (2, "-290")] {
    half = css(".course:nth-of-type(3) rect:nth-of-type({turn})")
    expect tab.attribute(half, "x") == x and tab.attribute(half, "width") == "120"
  }

  expect tab.attribute(css(".course:nth-of-type(3) .pin"), "cx") == "-161"
  expect tab.count(css(".neck-edge")) == 2 * 8
  right = tab.attribute(css(".fabric .loops:nth-of-type(2)"), "d") else ""
  left = tab.attribute(css(".fabric .loops:nth-of-type(3)"), "d") else ""
  expect right.starts_with("M-105-") and left.ends_with("M-175-5v10")
  expect right.count("M") == 12 and left.count("M") == 12
}
