import test_tabs { BrowserTab, css, open_tab }
import ../rules/pieces { cable_panel }
import ../rules/plan { Plan }
import ./browsing { choose, open_at, pattern_field }

with test_tabs

const side_field = "Row 1 is on the"
const begin_field = "Begin at pattern row"

fn enter(tab: BrowserTab, field: Str, text: Str) {
  tab.type(field, text)
  tab.focus("Name of the piece")
}

fn new_piece() -> BrowserTab {
  tab = open_tab("/")
  tab.click("New piece")
  enter(tab, "Starting stitches", "18")
  tab
}

// The rows that are offered, as in "Row 1 (WS): p18".
fn rows(tab: BrowserTab) -> List<Text> {
  tab.click("All rows")
  (names, words) = (tab.texts(css("td button")), tab.texts(css("td.written")))
  tab.click("Instructions")
  List.filled_by(words.size, at => "{names[at]}: {words[at]}")
}

// Expects that no row is offered, and returns the reason that's given.
fn refusal(tab: BrowserTab) -> Text {
  expect rows(tab).size == 0
  reason = tab.texts(css(".verdict .danger"))[0]
  tab.click("Knit")
  expect tab.has_text(css(".row-card .danger"), reason)
  expect tab.is_disabled("Row done") and tab.count(css(".steps")) == 0
  tab.click("Instructions")
  reason
}

test "a pattern that would be inside out is refused until either setting is changed" {
  tab = new_piece()
  typed =
    each("Row 1 (WS): purl\nRow 2 (RS): k2, yo, k2tog", "Row 1 (Wrong Side): purl\nk2, yo, k2tog")
  enter(tab, pattern_field, typed)
  expect refusal(tab)
    == "Pattern row 1 is labeled for the wrong side, but would fall on the right side. Set “Row 1 is on the” to Wrong side, or “Begin at pattern row” to an even number."
  expect tab.value(pattern_field) == typed
  expect tab.value(side_field) == "right_side" and tab.value(begin_field) == "1"

  enter(tab, side_field, "Wrong side")
  expect rows(tab)[..2] == ["Row 1 (WS): p18", "Row 2 (RS): k1, [k2, yo, k2tog] 4 times, k1"]
  enter(tab, begin_field, "2")
  expect refusal(tab).ends_with("to Right side, or “Begin at pattern row” to an odd number.")
  enter(tab, side_field, "Right side")
  expect rows(tab)[..2] == ["Row 1 (RS): k1, [k2, yo, k2tog] 4 times, k1", "Row 2 (WS): p18"]
}

test "an odd number of lines is refused, even in a piece that ends before they come round" {
  tab = new_piece()
  typed = "Row 1: yo, k2tog\nRow 2 (WS): purl\nRow 3: k2tog, yo"
  enter(tab, pattern_field, typed)
  for length in ["3", "40"] {
    enter(tab, "Rows, at least", length)
    expect refusal(tab)
      == "Pattern row 2 is labeled for the wrong side. With an odd number of lines, the repeat would change sides the second time round. Add a line to make the number even."
  }

  enter(tab, pattern_field, "{typed}\nRow 4: purl")
  expect rows(tab)[3..5] == ["Row 4 (WS): p18", "Row 5 (RS): k1, [yo, k2tog] 8 times, k1"]
}

test "labels that can't alternate are refused, whichever side row 1 is on" {
  tab = new_piece()
  enter(tab, side_field, each("Right side", "Wrong side"))
  enter(tab, pattern_field, "Row 1 (RS): knit\nRow 2 (RS): purl")
  expect refusal(tab)
    == "Pattern row 1 is labeled for the right side, and row 2 for the right side, so the labels can't alternate. Correct one of them, or add any row that's missing between them."
}

test "a pattern that names no side is worked on both" {
  tab = new_piece()
  enter(tab, pattern_field, each("k2, p2", "Row 1 (RS and WS): k2, p2"))
  expect rows(tab)[..2]
    == ["Row 1 (RS): k1, [k2, p2] 4 times, k1", "Row 2 (WS): p1, [k2, p2] 4 times, p1"]
}

test "ready-made lace is on the outside of a piece that begins on the wrong side" {
  tab = new_piece()
  enter(tab, side_field, "Wrong side")
  tab.click("Diamond lace")
  expect rows(tab)[..2] == ["Row 1 (WS): p18", "Row 2 (RS): k1, [k4, yo, ssk, k2] twice, k1"]
  expect tab.value(begin_field) == "8"
}

test "a ready-made cable crosses on the outside of a piece that begins on the wrong side" {
  tab = new_piece()
  enter(tab, side_field, "Wrong side")
  tab.click("Rope cable")
  written = rows(tab)
  expect written[0] == "Row 1 (WS): k1, [k2, p4, k2] twice, k1"
  expect written[3] == "Row 4 (RS): p1, [p2, C4F, p2] twice, p1"
  expect tab.value(begin_field) == "6"
}

test "an example can't be turned inside out, and keeps its place while it's refused" {
  tab = open_tab("/")
  tab.click("Step 2: ssk")
  tab.click("Instructions")
  enter(tab, begin_field, "2")
  expect refusal(tab).starts_with("Pattern row 1 is labeled for the right side, but")
  tab.reload()
  expect tab.is_visible("A snag") and tab.is_disabled("Unpick a row")
  for key in ["n", "u", "u"] { tab.press_in("Knit", key) }
  tab.click("Instructions")
  expect tab.value(begin_field) == "2"
  enter(tab, begin_field, "3")
  tab.click("Knit")
  expect tab.texts(css(".row-card h2")) == ["Row 27 of 69"]
  expect tab.texts(css(".counts dd")) == ["40", "38"] and tab.count(css(".steps :checked")) == 2
  expect tab.texts(css(".steps strong")).join(", ")
    == "k1, ssk, k6, [k1, k2tog, yo, k3, yo, ssk] 3 times, k4, k2tog, k1"
}

test "changing sides after choosing a pattern is refused, and changes no other setting" {
  tab = new_piece()
  tab.click("Diamond lace")
  enter(tab, side_field, "Wrong side")
  expect refusal(tab).ends_with("to Right side, or “Begin at pattern row” to an even number.")
  expect tab.value(side_field) == "wrong_side" and tab.value(begin_field) == "1"
}

test "an example that was saved with no label is recognized, and is worked on either side" {
  tab = open_tab("/")
  tab.click("Row done")
  saved = tab.stored(:unsent, "knitting-basket") else panic("nothing was saved")
  tab.store(:unsent, "knitting-basket", saved.replace("Row 1 (RS): ", ""))
  tab.reload()
  expect tab.has_text(css(".welcome"), "Try this example")
  tab.click("Instructions")
  expect tab.value(pattern_field).starts_with("k4, yo")
  expect tab.texts(css("[aria-pressed=true]")) == ["Diamond lace"]
  enter(tab, begin_field, "8")
  expect rows(tab)[..2]
    == ["Row 1 (RS): k1, p48, k1", "Row 2 (WS): p1, [k4, yo, ssk, k2] 6 times, p1"]
}

test "a saved piece that defies its labels opens refused, with its place kept" {
  tab = open_tab("/")
  pattern = each(`1 WS: purl\nknit`, `1 RS: knit`, `1 RS: knit\n2 RS: purl`)
  piece = `{"name":"Back","progress":{"rows_done":7},"plan":{"pattern":"` + pattern + `"}}`
  tab.store(:local, "knitting-basket", `{"pieces":[` + piece + `]}`)
  tab.reload()
  tab.press(each("n", "u"))
  expect refusal(tab).starts_with("Pattern row 1 is labeled for the")
  enter(tab, pattern_field, "1 RS: knit\npurl")
  tab.click("Knit")
  expect tab.texts(css(".row-card h2")) == ["Row 8 of 40"]
}

test "a refusal doesn't count as if no rows were done" {
  tab = open_tab("/")
  expect tab.count(css(".tally")) == 4
  tab.click("Instructions")
  enter(
    tab,
    pattern_field,
    each("k2, yo", "1 WS: purl\nknit", "1 RS: knit", "1 RS: knit\n2 RS: purl"),
  )
  tab.click("Knit")

  // She began with 50 stitches, and should have 40.
  tab.type("Between rows, I count", each("50", "40"))
  tab.click("Check")
  expect tab.texts(css(".finding"))
    == ["Your place is kept, but a count can't be checked until the stitch pattern is mended."]
  expect tab.count(css(".tally")) == 0
}

test "a saved piece whose count runs into a bracket keeps its typing and its place" {
  tab = open_tab("/")
  piece = `{"name":"Back","progress":{"rows_done":7},"plan":{"pattern":"k2 3(yo, k2tog)"}}`
  tab.store(:unsent, "knitting-basket", `{"pieces":[` + piece + `]}`)
  tab.reload()
  tab.press(each("n", "u"))
  expect refusal(tab).starts_with("Pattern row 1 has a count that runs into a bracket.")
  expect tab.value(pattern_field) == "k2 3(yo, k2tog)"
  enter(tab, pattern_field, "k2, (yo, k2tog) 3 times")
  tab.click("Knit")
  expect tab.texts(css(".row-card h2")) == ["Row 8 of 40"]
}

const across_field = "Repeats across"

test "one cable up a sleeve is in the rows, on the needle, in the picture and in the hints" {
  tab = new_piece()
  expect tab.value(across_field) == ""
  expect tab.attribute(across_field, "placeholder") == "As many as fit"
  enter(tab, "Starting stitches", "30")
  tab.click("Rope cable")
  enter(tab, across_field, "1")
  expect rows(tab)[2] == "Row 3 (RS): p11, [p2, C4F, p2] once, p11"

  tab.click("Knit")
  for _ in 0..2 { tab.click("Row done") }
  expect tab.texts(css(".steps strong")) == ["p11", "[p2, C4F, p2] once", "p11"]
  expect tab.texts(css(".needle-strip text")) == ["11", "8", "11"]
  crossings = tab.attribute(css(".course:nth-of-type(3) .layer-raised"), "d") else ""
  expect crossings.bytes.count(byte => byte == 'M') == 1 and crossings.starts_with("M-60 0")
  tab.type("Between rows, I count", "31")
  tab.click("Check")
  expect tab.has_text(css(".hints"), "You should find 11 at the right edge and 11 at the left")

  tab.click("Instructions")
  enter(tab, across_field, "2")
  expect rows(tab)[0] == "Row 1 (RS): p7, [p2, k4, p2] twice, p7"
  enter(tab, across_field, "")
  expect rows(tab)[0] == "Row 1 (RS): p3, [p2, k4, p2] 3 times, p3"
}

test "a panel that's too wide is refused, and her place is kept" {
  tab = open_at(cable_panel(), 3)
  tab.click("Instructions")
  enter(tab, across_field, "4")
  expect refusal(tab).starts_with("The panel is 32 stitches wide")
  choose(tab, "Make a mirrored copy")
  expect tab.has_text(css(".toast"), "Mend the stitch pattern first")

  enter(tab, across_field, "3")
  for typed in ["0", "501", "1.5"] { enter(tab, across_field, typed) }
  tab.click("Knit")
  expect tab.texts(css(".row-card h2")) == ["Row 4 of 20"]
  expect tab.texts(css(".steps strong")) == ["k3", "[k2, p4, k2] 3 times", "k3"]
}

test "the number of repeats across is kept when the stitch pattern is deleted" {
  pattern = "Row 1 (RS): k2, yo, k2tog\npurl"
  tab = open_at(Plan { ..cable_panel(), stitches: 20, pattern, repeats_across: 2 }, 0)
  tab.click("Instructions")
  enter(tab, pattern_field, "")
  expect rows(tab)[0] == "Row 1 (RS): p20" and tab.value(across_field) == "2"
}

test "the number of repeats across outlasts a ready-made pattern, a reload and a download" {
  (tab, phone) = (open_at(cable_panel(), 0), open_tab("/", browser: "phone"))
  tab.click("Instructions")
  tab.click("Diamond lace")
  tab.click("Download this piece")
  phone.click("Instructions")
  phone.add_file("piece.json", "application/json", tab.downloads()[0].body)
  phone.type("Open a file", "piece.json")
  tab.reload()
  for device in [tab, phone] {
    expect rows(device)[0] == "Row 1 (RS): k11, [k4, yo, ssk, k2] once, k11"
    expect device.value(across_field) == "1"
  }
}

test "the examples, and a piece from before there were panels, have “Repeats across” empty" {
  tab = open_tab("/")
  tab.click("Instructions")
  expect tab.value(across_field) == ""
  choose(tab, "Example: cabled sleeve")
  expect tab.value(across_field) == ""
  piece = `{"name":"Back","plan":{"stitches":18,"pattern":"k2, p2","repeat_start":2}}`
  tab.store(:unsent, "knitting-basket", `{"pieces":[` + piece + `]}`)
  tab.reload()
  expect rows(tab)[0] == "Row 1 (RS): k1, [k2, p2] 4 times, k1" and tab.value(across_field) == ""
}

test "a saved piece with a label for several rows is refused, and keeps its typing and its place" {
  pattern = "Row 1: k2, yo, k2tog\nRow 2 and all even rows: purl\nRow 3: yo, k2tog, k2"
  tab = open_at(Plan { pattern }, 6)
  expect tab.has_text(css(".row-card"), "Pattern row 2 is labeled “Row 2 and all even rows”.")
  expect tab.texts(css(".kept-place")) == ["You've knitted 6 rows, and your place is kept."]
  tab.click("Instructions")
  expect tab.value(css("textarea")) == pattern
  tab.type(css("textarea"), pattern.replace(" and all even rows", "") + "\nRow 4: purl")
  tab.click("Knit")
  expect tab.texts(css(".row-card h2")) == ["Row 7 of 40"]
}
