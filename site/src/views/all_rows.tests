import test_tabs { css, open_tab }

with test_tabs

test "every row is written out with its count" {
  tab = open_tab("/")
  tab.click("All rows")
  expect tab.count(css("td.written")) == 69 and tab.count(css(".knitted")) == 26
  expect tab.texts(css("td"))[48..52] == [
    "Row 13 (RS)",
    "bind off 5 (1 on the right needle), k3, [k1, k2tog, yo, k3, yo, ssk] 5 times, k1",
    "Underarm",
    "45",
  ]
}

test "the knitting can be picked up at the last row, and finished" {
  tab = open_tab("/")
  tab.click("All rows")
  tab.click("Knit from row 69")
  tab.click("Row done")
  expect tab.is_visible("Finished") and tab.is_disabled("Row done")
  expect tab.has_text(css(".ending"), "69 rows, and every stitch is bound off")
}

test "there's nothing to unpick or to blame at row 1" {
  tab = open_tab("/")
  tab.click("All rows")
  tab.click("Knit from row 1")
  expect tab.is_disabled("Unpick a row") and tab.texts(css(".counts dd")) == ["50", "50"]
  tab.type("Between rows, I count", "51")
  tab.click("Check")
  expect tab.has_text(css(".finding"), "check your starting count")
}
