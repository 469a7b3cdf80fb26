import test_tabs { css, open_tab }
import ../rules/pieces { bound_off_vest }
import ./browsing { open_at }

with test_tabs

test "every row is written out with its count" {
  tab = open_tab("/")
  tab.click("All rows")
  expect tab.count(css("td.written")) == 69 and tab.count(css(".knitted")) == 26
  expect tab.texts(css("td"))[48..52] == [
    "Row 13 (RS)",
    "bind off 5 (1 on the right needle), k3, [k1, k2tog, yo, k3, yo, ssk] 5 times, k1",
    "Underarm",
    "45",
  ]
}

test "the knitting can be picked up at the last row, and finished" {
  tab = open_tab("/")
  tab.click("All rows")
  tab.click("Knit from row 69")
  tab.click("Row done")
  expect tab.is_visible("Finished") and tab.is_disabled("Row done")
  expect tab.has_text(css(".ending"), "69 rows, and every stitch is bound off")
}

test "there's nothing to unpick or to blame at row 1" {
  tab = open_tab("/")
  tab.click("All rows")
  tab.click("Knit from row 1")
  expect tab.is_disabled("Unpick a row") and tab.texts(css(".counts dd")) == ["50", "50"]
  tab.type("Between rows, I count", "51")
  tab.click("Check")
  expect tab.has_text(css(".finding"), "check your starting count")
}

test "each half is written out under its name, with its own shaping and count" {
  tab = open_at(bound_off_vest(), 3)
  tab.click("All rows")
  expect tab.count(css("td.written")) == 2 + 2 * 5 + 1 and tab.count(css(".knitted")) == 4
  expect tab.texts(css("td"))[8..16] == [
    "Row 3 (RS)",
    "Right half: k1, [k2, yo, k2tog] twice, k3",
    "",
    "12",
    "Row 3, continued",
    "Left half: join a second ball, bind off 6 (1 on the right needle), k2, [k2, yo, k2tog] twice, k1",
    "Center neck",
    "12",
  ]
  expect tab.texts(css("td.written")).last() == "Left half: bind off the last 9"
  tab.click("Knit from row 6")
  expect tab.texts(css(".counts dd")) == ["9", "9", "12", "9"]
}
