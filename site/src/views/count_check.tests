import json
import test_tabs { BrowserTab, css, open_tab }
import ../rules/basket { Basket }
import ../rules/division { Division }
import ../rules/helpers { knitted_to, once, shaped }
import ../rules/pieces { cable_panel, cable_piece, eyelet_lines, uneven_vest }
import ../rules/plan { Plan }
import ../rules/samples { cabled_sleeve }
import ../rules/shaping { Shaping }
import ./browsing { choose, listed_rows, open_at }

with test_tabs

fn check(tab: BrowserTab, count: Str) {
  tab.type("Between rows, I count", count)
  tab.click("Check")
}

test "a right count is confirmed, and forgotten when the row changes" {
  tab = open_tab("/")
  check(tab, "40")
  expect tab.has_text(css(".finding"), "just what the guide expects")
  tab.click("Row done")
  expect tab.count(css(".finding")) == 0 and tab.value("Between rows, I count") == ""
}

test "one stitch too many lists the recent decreases" {
  tab = open_tab("/")
  check(tab, "41")
  expect tab.texts(css(".finding"))
    == ["That's 1 stitch too many. Look for a missed decrease in these rows."]
  expect tab.texts(css(".suspects h3")) == ["Row 23", "Row 21", "Row 19", "Row 15"]
  expect tab.texts(css(".slip"))[..2]
    == ["Armhole: decrease 1, right edge", "Neck: decrease 1, left edge"]
  expect tab.has_text(
    css(".hints"),
    "of row 25. You should find 9 at the right edge and 7 at the left",
  )
  expect tab.has_text(css(".hints"), "in rows 25, 23, 21, 19, 17 and 15.")
  tab.click("Look before row 15")
  expect tab.texts(css(".suspects h3")).last() == "Row 13"
}

test "two stitches too many puts the row with two decreases first" {
  tab = open_tab("/")
  check(tab, "42")
  expect tab.texts(css(".suspects h3"))[..2] == ["Row 15", "Row 23"]
  expect tab.texts(css(".share"))[..2] == ["Could explain it", "Could be 1 of the 2"]
}

test "decreases aren't blamed for too few stitches, or for far too many" {
  tab = open_tab("/")
  check(tab, "39")
  expect tab.count(css(".suspects")) == 0 and tab.has_text(css(".hints"), "A dropped stitch")
  check(tab, "400")
  expect tab.has_text(css(".finding"), "Missed decreases from row 15 on can't account for that.")
}

test "unpicking to a suspect makes it the next row" {
  tab = open_tab("/")
  check(tab, "41")
  tab.click("Unpick 6 rows")
  expect tab.texts(css(".row-card h2")) == ["Row 21 of 69"]
  expect tab.texts(css(".counts dd")) == ["42", "41"]
  tab.click("Undo")
  expect tab.texts(css(".row-card h2")) == ["Row 27 of 69"]
}

const armhole_23 = "Make it up now: Armhole, row 23, right edge"

test "a missed decrease can be made up in the next row, and the lace stays where it was" {
  tab = open_tab("/")
  check(tab, "41")
  tab.click(armhole_23)
  expect tab.has_text(css(".finding"), "just what the guide expects")
  tab.reload()
  expect tab.texts(css(".counts dd")) == ["41", "38"]
  expect tab.texts(css(".steps strong"))[..3] == ["k1", "ssk twice", "k5"]
  expect tab.texts(css(".tally"))[1] == "2 of 6 decreased · this row"
  check(tab, "42")
  expect tab.has_text(css(".hints"), "You should find 10 at the right edge and 7 at the left")
  tab.click("It wasn't missed")
  expect tab.texts(css(".counts dd")) == ["40", "38"]
}

test "the extra stitch is counted until the row that missed it is unpicked" {
  tab = open_tab("/")
  untouched = tab.screen()
  check(tab, "41")
  tab.click(armhole_23)
  for _ in 0..3 { tab.click("Unpick a row") }
  expect tab.texts(css(".counts dd")) == ["41", "41"]
  tab.click("Unpick a row")
  expect tab.texts(css(".counts dd")) == ["41", "40"]
  for _ in 0..4 { tab.click("Row done") }
  expect tab.screen() == untouched
}

test "a make-up is announced only in its own row, and unpicking brings that row back whole" {
  tab = open_tab("/")
  check(tab, "41")
  tab.click(armhole_23)
  tab.reload()
  made_up = tab.screen()
  expect tab.count(css(".make-up")) == 1
  for (away, back) in [("Row done", "Unpick a row"), ("Unpick a row", "Row done")] {
    tab.click(away)
    expect tab.count(css(".make-up")) == 0
    tab.click(back)
    expect tab.screen() == made_up
  }
}

test "a make-up goes with the instruction that it belongs to" {
  tab = open_tab("/")
  check(tab, "41")
  tab.click(armhole_23)
  expect tab.has_text(css(".make-up"), "the Armhole decrease that was missed in row 23")
  tab.click("Instructions")
  tab.click("Remove Armhole")
  tab.click("Knit")
  expect tab.count(css(".make-up")) == 0 and tab.texts(css(".counts dd")) == ["43", "42"]
}

test "a decrease can't be made up in a row that binds everything off" {
  tab = open_tab("/")
  for _ in 27..69 { tab.click("Row done") }
  check(tab, "11")
  tab.click("Make it up now: Neck, row 63, left edge")
  expect tab.has_text(css(".toast"), "Row 69 has no room for that.")
  expect tab.texts(css(".steps strong")) == ["bind off the last 10"]
}

// The armhole's decrease from row 23 is to be made up in row 27.
fn with_make_up() -> BrowserTab {
  tab = open_tab("/")
  check(tab, "41")
  tab.click(armhole_23)
  tab
}

fn start_with(tab: BrowserTab, stitches: Int) {
  tab.click("Instructions")
  tab.type("Starting stitches", "{stitches}")
  tab.click("Knit")
}

test "a make-up that an edit has left no room for can be taken back" {
  tab = with_make_up()
  start_with(tab, 14)
  expect tab.has_text(css(".row-card .danger"), "row 27 needs more stitches than the 5")
  tab.click("It wasn't missed")
  expect tab.texts(css(".steps strong")) == ["ssk", "k2tog"]
}

test "a make-up is announced just when the guide gets as far as her place" {
  tab = with_make_up()
  for stitches in 8..=18 {
    start_with(tab, stitches)

    // Row 21 decreases, and eight stitches have gone by then.
    expect tab.is_visible("It wasn't missed") == (stitches >= 10)
  }
}

test "no make-up is offered for a bind-off, or for more stitches than are over" {
  tab = open_tab("/")
  tab.click("Instructions")
  tab.click("Edit Armhole")
  tab.type("Stitches", "2")
  tab.click("Save")
  tab.click("Knit")
  check(tab, "38")
  expect tab.count(css(".slip")) == 5 and tab.count(css(".slips button")) == 2
  check(tab, "42")
  tab.click("Look before row 15")
  expect tab.count(css(".slip")) == 6 and tab.count(css(".slips button")) == 5
}

test "she's asked which half she counted just when the dividing row is done" {
  tab = open_at(uneven_vest(), 2)
  check(tab, "29")
  expect tab.texts(css(".finding")) == ["That's just what the guide expects. Carry on."]
  expect not tab.is_visible("in the left half")
  tab.click("Row done")
  check(tab, "12")
  expect tab.count(css(".finding")) == 0
  tab.click("in the left half")
  tab.click("Check")
  expect tab.texts(css(".finding"))
    == ["That's just what the guide expects in the left half. Carry on."]
  tab.click("in the right half")
  expect tab.count(css(".finding")) == 0
}

test "the other edge's earlier shaping is listed for a half, but can't be made up there" {
  tab = open_at(uneven_vest(), 8)
  tab.click("in the left half")
  check(tab, "12")
  expect tab.texts(css(".finding"))
    == ["That's 1 stitch too many in the left half. Look for a missed decrease in these rows."]
  expect tab.texts(css(".suspects h3")) == ["Row 7", "Row 1", "Row 3"]
  expect tab.texts(css(".slip")) == [
    "Left neck: decrease 1, left half's neck edge",
    "Armhole: decrease 1, right edge",
    "Center neck: bind off 6, left half's neck edge",
  ]
  expect tab.has_text(
    css(".hints"),
    "in the left half still line up, count outward from those of row 7. You should find 2 at the neck edge and 1 at the left,",
  )
  expect tab.count(css(".slips button")) == 1
  tab.click("Make it up now: Left neck, row 7, left half's neck edge")
  tab.reload()
  tab.click("in the left half")
  check(tab, "12")
  expect tab.has_text(css(".finding"), "just what the guide expects")
}

test "a half's own decrease from before the division can be made up" {
  tab = open_at(uneven_vest(), 8)
  tab.click("in the right half")
  check(tab, "11")
  expect tab.texts(css(".suspects h3")) == ["Row 5", "Row 1"]
  tab.click("Make it up now: Armhole, row 1, right edge")
  expect tab.has_text(css(".finding"), "just what the guide expects in the right half")
}

fn steps(tab: BrowserTab) -> Text { tab.texts(css(".steps strong")).join(", ") }

const side_3 = "Make it up now: Side, row 3, right edge"

// Making row 3's decrease up in row 5 would end the cable.
fn asked_about_cable() -> BrowserTab {
  tab = open_at(cable_piece(), 4)
  check(tab, "29")
  tab.click(side_3)
  tab
}

test "a make-up that would end a cable says so first, and is made if she confirms" {
  tab = asked_about_cable()
  expect steps(tab) == "p1, ssp, [p2, k4, p2] once, p17"
  expect tab.has_text(css("dialog"), "Row 5 would lose a repeat")
  expect tab.has_text(css("dialog"), "make it up in a later row, or unpick to row 3")
  tab.click("Make it up anyway")
  expect steps(tab) == "p1, ssp twice, p24" and tab.count(css("dialog")) == 0
}

test "declining a make-up changes nothing, and a row later it takes one press" {
  tab = asked_about_cable()
  expect tab.count(css("dialog")) == 1
  if each(true, false) { tab.click("Cancel") } else { tab.press("escape") }
  expect steps(tab) == "p1, ssp, [p2, k4, p2] once, p17" and tab.count(css(".make-up")) == 0
  tab.click("Row done")
  check(tab, "28")
  tab.click(side_3)
  expect steps(tab) == "k17, [k2, p4, k2] once, ssk, k1" and tab.count(css("dialog")) == 0
  for _ in 6..9 { tab.click("Row done") }
  expect steps(tab) == "p2, [p2, C4F, p2] once, p17"
}

test "the keys don't move her place while she's being asked about a make-up" {
  tab = asked_about_cable()
  tab.press(each("n", "u"))
  expect tab.texts(css(".row-card h2")) == ["Row 5 of 40"] and tab.count(css("dialog")) == 1
}

test "confirming a make-up does nothing if another tab has moved on since she was asked" {
  tab = asked_about_cable()
  saved = json.encode(Basket { pieces: [knitted_to(cable_piece(), 3)] })
  tab.store(:unsent, "knitting-basket", saved, is_heard: each(true, false))
  tab.click("Make it up anyway")
  expect tab.stored(:unsent, "knitting-basket") == saved
  expect tab.texts(css(".row-card h2")) == ["Row 4 of 40"]
}

test "after a missed increase, she works the cable that she has, and counts outward from it" {
  tab = open_at(cabled_sleeve().plan, 50)
  check(tab, "49")
  tab.click("Make it up now: Arm, row 47, right edge")
  expect tab.count(css("dialog")) == 0
  expect steps(tab) == "loop on 1, [p2, C4F, p2] 6 times, p1"
  expect tab.texts(css(".counts dd")) == ["49", "50"]
  check(tab, "48")
  expect tab.has_text(
    css(".hints"),
    "those of row 50. You should find 0 at the right edge and 1 at the left",
  )
}

test "a missed increase of two leaves an edge with no edge stitches until it's looped on" {
  bare = Plan {
    stitches: 20,
    rows: 10,
    edge_stitches: 2,
    ground: :reverse_stockinette,
    pattern: eyelet_lines,
  }

  tab = open_at(
    shaped(bare, [Shaping { ..once(:increase, 2, :left, 1), name: "Side", times: 2 }]),
    5,
  )
  expect listed_rows(tab)[3] == "k2, p20, k2"
  check(tab, "22")
  tab.click("Make it up now: Side, row 3, left edge")
  expect tab.count(css("dialog")) == 0 and tab.texts(css(".counts dd")) == ["22", "24"]
  expect listed_rows(tab)[3..6] == ["p20, k2", "p2, [k2, yo, k2tog] 5 times", "loop on 2, p20, k2"]
  check(tab, "21")
  expect tab.has_text(css(".hints"), "row 5. You should find 2 at the right edge and 0 at the left")
}

test "a missed increase at one half's neck is looped on there, and leaves the other half alone" {
  division = Division { row: 1, stitches: 4 }
  ribs = Plan { stitches: 20, rows: 10, pattern: "k2, p2", repeat_start: 2, division }
  neck = Shaping { ..once(:increase, 1, :right_neck, 3), name: "Neck", times: 2 }
  tab = open_at(shaped(ribs, [neck]), 6)
  left_half = "Left half: k1, [k2, p2] once, k3"
  expect listed_rows(tab)[13] == left_half
  tab.click("in the right half")
  check(tab, "9")
  tab.click("Make it up now: Neck, row 5, right half's neck edge")
  expect tab.count(css("dialog")) == 0 and tab.texts(css(".counts dd"))[..2] == ["9", "10"]
  expect listed_rows(tab)[11..14]
    == ["Right half: [k2, p2] twice, p1", "Right half: k1, [k2, p2] twice, loop on 1", left_half]
  tab.click("in the right half")
  check(tab, "8")
  expect tab.has_text(css(".hints"), "row 6. You should find 1 at the right edge and 0 at the neck")
}

test "a panel that a missed increase was to bring back is kept through the make-up" {
  narrow = Plan { ..cable_panel(), stitches: 10, rows: 40 }
  increase = Shaping { ..once(:increase, 1, :right, 3), name: "Side" }
  tab = open_at(shaped(narrow, [once(:decrease, 1, :right, 1), increase]), 5)
  planned = listed_rows(tab)
  expect planned[1] == "k9" and planned[3] == "k1, [k2, p4, k2] once, k1"
  check(tab, "9")
  tab.click(side_3)
  expect tab.count(css("dialog")) == 0
  mended = listed_rows(tab)
  expect mended[4..6] == ["[p2, k4, p2] once, p1", "k1, [k2, p4, k2] once, loop on 1"]
  expect mended[8] == "p1, [p2, C4F, p2] once, p1"
}

test "a confirmed make-up outlasts a reload, and taking it back brings the cable back" {
  tab = asked_about_cable()
  tab.click("Make it up anyway")
  tab.reload()
  expect steps(tab) == "p1, ssp twice, p24" and tab.count(css("dialog")) == 0
  tab.click("It wasn't missed")
  expect steps(tab) == "p1, ssp, [p2, k4, p2] once, p17"
  expect listed_rows(tab)[8] == "p2, [p2, C4F, p2] once, p17"
}

test "a copy begins at row 1, with none of its original's make-ups" {
  tab = asked_about_cable()
  tab.click("Make it up anyway")
  choose(tab, "Make a copy")
  expect tab.texts(css(".row-card h2")) == ["Row 1 of 40"]
  expect listed_rows(tab)[4] == "p1, ssp, [p2, k4, p2] once, p17"
  for _ in 1..5 { tab.click("Row done") }
  expect tab.count(css(".make-up")) == 0
}
