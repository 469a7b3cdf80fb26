import json
import test_tabs { css, open_tab }
import ./rules/basket { Basket }
import ./rules/division { Division }
import ./rules/pieces { lace_pullover }
import ./rules/plan { Plan }
import ./rules/samples
import ./views/browsing { open_at, pattern_field }

with test_tabs

// Pieces are saved in the first, and may have been left in the second.
const areas: List<test_tabs.TabStorageArea> = [:unsent, :local]

test "the first piece in README.md gives the rows that are shown there" {
  tab = open_tab("/")
  tab.click("New piece")
  tab.type("Starting stitches", "26")
  tab.type("Rows, at least", "12")
  for (name, interval, times) in [("Armhole", "4", "3"), ("Neck", "6", "2")] {
    tab.click("Add shaping")
    tab.type("Name", name)
    if name == "Neck" { tab.type("Where", "Left edge (end of RS rows)") }
    tab.type("First in row", "3")
    tab.type("Every … rows", interval)
    tab.type("Times in all", times)
    tab.click("Save")
  }

  tab.type(pattern_field, "Row 1 (RS): k2, yo, k2tog\nRow 2 (WS): purl")
  tab.click("All rows")
  cells = tab.texts(css("td"))
  expect cells.size == 12 * 4
  expect [1, 2, 3, 7, 9].map(row => cells[4 * row - 4..4 * row].join(" | ")) == [
    "Row 1 (RS) | k1, [k2, yo, k2tog] 6 times, k1 |  | 26",
    "Row 2 (WS) | p26 |  | 26",
    "Row 3 (RS) | k1, ssk, k2, [k2, yo, k2tog] 4 times, k2, k2tog, k1 | Armhole and Neck | 24",
    "Row 7 (RS) | k1, ssk, k1, [k2, yo, k2tog] 4 times, k4 | Armhole | 23",
    "Row 9 (RS) | k3, [k2, yo, k2tog] 4 times, k1, k2tog, k1 | Neck | 22",
  ]
}

test "every screen fits a phone, even with a long name" {
  set_time_limit(120s)
  tab = open_tab("/")
  tab.resize(360, 740)
  tab.click("Instructions")
  tab.type("Name of the piece", "w".repeat(60))
  for screen in ["Instructions", "All rows", "Knit"] {
    tab.click(screen)
    expect not tab.overflows_horizontally(css("html"))
  }

  tab.type("Between rows, I count", "42")
  tab.press_in("Between rows, I count", "enter")
  expect tab.is_visible("Row 15") and not tab.overflows_horizontally(css("html"))
}

test "every screen of a divided piece fits a phone" {
  set_time_limit(120s)
  tab = open_at(lace_pullover(), 26)
  tab.resize(360, 740)
  for screen in ["Instructions", "All rows", "Knit"] {
    tab.click(screen)
    expect not tab.overflows_horizontally(css("html"))
  }

  tab.type("Between rows, I count", "36")
  tab.click("in the left half")
  tab.click("Check")
  expect tab.is_visible("Row 25") and not tab.overflows_horizontally(css("html"))
}

test "a snag is announced before the knitter gets to it" {
  tab = open_tab("/")
  tab.click("Instructions")
  tab.type("Starting stitches", "40")
  tab.click("Knit")
  expect tab.texts(css(".snag-ahead")) == [
    "There's a snag ahead. Row 67 binds off the last stitch, but there is still shaping to come.",
  ]
}

test "damaged storage is reported, and the page still works" {
  tab = open_tab("/")
  tab.store(each(areas), "knitting-basket", `{"pieces":[],"open":3}`)
  tab.reload()
  expect tab.has_text(css(".alert"), "couldn't be read")
  tab.click("Row done")
  expect tab.texts(css(".row-card h2")) == ["Row 28 of 69"]
  expect tab.count(css(".alert")) == 0
}

test "the largest piece can be drawn, listed and knitted" {
  set_time_limit(120s)
  tab = open_tab("/")
  tab.click("New piece")
  tab.click("Horseshoe lace")
  tab.type("Starting stitches", "500")
  tab.type("Rows, at least", "600")
  tab.click("All rows")
  tab.click("Knit from row 599")
  expect tab.texts(css(".steps strong")) == ["k5", "[k4, yo, sk2p, yo, k3] 49 times", "k5"]
  expect tab.texts(css(".needle-strip text")) == ["5", "49 × 10", "5"]
  expect tab.count(css(".needle-strip .break")) == 1
  expect tab.count(css(".course")) == 100 and tab.count(css(".course.ahead")) == 2
}

test "the largest divided piece can be listed and knitted, with a line for each half" {
  set_time_limit(120s)
  tab = open_at(Plan { stitches: 500, rows: 600, division: Division { row: 1, stitches: 100 } }, 0)
  tab.click("All rows")
  expect tab.count(css("td.written")) == 1200
  tab.click("Knit from row 600")
  expect tab.texts(css(".steps strong")) == ["p200", "p200"]
}

test "nothing breaks when things are pressed at random" {
  set_time_limit(120s)
  tab = open_tab("/")
  tab.click(each("Knit", "Instructions"))
  tab.run_random_steps(60)
}

test "nothing breaks in a divided piece when things are pressed at random" {
  set_time_limit(120s)
  open_at(lace_pullover(), 25).run_random_steps(60)
}

test "a tab that missed a change catches up, and doesn't knit a row of the wrong piece" {
  tab = open_tab("/")
  tab.store(
    each(areas),
    "knitting-basket",
    `{"pieces":[{"name":"Back","plan":{}}]}`,
    is_heard: false,
  )
  tab.click("Row done")
  expect tab.texts(css(".row-card h2")) == ["Row 1 of 40"]
}

test "no press in a tab that has fallen behind changes what another tab saved" {
  journey = each(
    "Row done",
    "Unpick a row",
    "Step 2: ssk",
    "New piece",
    "All rows/Knit from row 3",
    "All rows/Knit from row 3/Undo",
    "Instructions/Rope cable",
    "Instructions/Rope cable/Undo",
    "Instructions/Remove Neck",
    "Instructions/Add shaping/Save",
    "Instructions/Edit Neck/Save",
    "Instructions/Add a division/Save",
    "Pieces: Example: cardigan front/Make a copy",
    "Pieces: Example: cardigan front/Delete this piece",
    "Pieces: Example: cardigan front/Delete this piece/Undo",
  )
  presses = journey.split('/').list()
  theirs = Piece { ..samples.cardigan_front(), name: "Back" }
  tab = open_tab("/")
  for at, control in presses {
    if at == presses.size - 1 {
      tab.store(
        :unsent,
        "knitting-basket",
        json.encode(Basket { pieces: [theirs] }),
        is_heard: false,
      )
    }

    tab.click(control)
  }

  expect json.decode<Basket>(tab.stored(:unsent, "knitting-basket") else "").pieces[0] == theirs
}

test "rows can still be counted when the browser's storage is full" {
  tab = open_tab("/")
  tab.click("Row done")
  tab.set_storage_full(true)
  for _ in 0..3 { tab.click("Row done") }
  expect tab.texts(css(".row-card h2")) == ["Row 31 of 69"]
}

// A test can't kill the browser, so this checks for the one area that outlasts that.
test "a finished row is saved where a crash can't take it" {
  tab = open_tab("/")
  tab.click("Row done")
  saved = json.try_decode<Basket>(tab.stored(:unsent, "knitting-basket") else "")
  expect saved.map(it => it.pieces[0].progress.rows_done) == 27
}

test "the pieces that an earlier version saved are all carried on" {
  tab = open_tab("/")
  pieces = `{"name":"Back","plan":{},"progress":{"rows_done":7}},{"name":"Front","plan":{}}`
  tab.store(:local, "knitting-basket", `{"pieces":[` + pieces + `]}`)
  tab.reload()
  tab.click("Row done")
  tab.reload()
  expect tab.texts(css(".row-card h2")) == ["Row 9 of 40"]
  tab.click(css(".piece-menu"))
  expect tab.texts(test_tabs.role(:menuitemradio)) == ["Back", "Front"]
}

test "a piece that was saved before there were divisions keeps its make-up" {
  tab = open_tab("/")
  shaping = `{"id":1,"name":"Side","edges":"left","first_row":1}`
  missed = `{"shaping_id":1,"row":1,"edge":"left","action":"decrease","stitches":1}`
  progress = `{"rows_done":2,"make_ups":[{"missed":` + missed + `,"row":3}]}`
  piece = `{"name":"Back","plan":{"shapings":[`
    + shaping
    + `]},"progress":`
    + progress
    + `,"ticked":["k37"]}`
  tab.store(:unsent, "knitting-basket", `{"pieces":[` + piece + `]}`)
  tab.reload()
  expect tab.texts(css(".steps strong")) == ["k37", "k2tog", "k1"] and tab.is_checked("Step 1: k37")
}
