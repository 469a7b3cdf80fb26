import test_tabs { BrowserTab, css, open_tab }

with test_tabs

fn check(tab: BrowserTab, count: Str) {
  tab.type("Between rows, I count", count)
  tab.click("Check")
}

test "a right count is confirmed, and forgotten when the row changes" {
  tab = open_tab("/")
  check(tab, "40")
  expect tab.has_text(css(".finding"), "just what the guide expects")
  tab.click("Row done")
  expect tab.count(css(".finding")) == 0 and tab.value("Between rows, I count") == ""
}

test "one stitch too many lists the recent decreases" {
  tab = open_tab("/")
  check(tab, "41")
  expect tab.texts(css(".finding"))
    == ["That's 1 stitch too many. Look for a missed decrease in these rows."]
  expect tab.texts(css(".suspects h3")) == ["Row 23", "Row 21", "Row 19", "Row 15"]
  expect tab.texts(css(".slip"))[..2]
    == ["Armhole: decrease 1, right edge", "Neck: decrease 1, left edge"]
  expect tab.has_text(
    css(".hints"),
    "of row 25. You should find 9 at the right edge and 7 at the left",
  )
  expect tab.has_text(css(".hints"), "in rows 25, 23, 21, 19, 17 and 15.")
  tab.click("Look before row 15")
  expect tab.texts(css(".suspects h3")).last() == "Row 13"
}

test "two too many puts the row with two decreases first" {
  tab = open_tab("/")
  check(tab, "42")
  expect tab.texts(css(".suspects h3"))[..2] == ["Row 15", "Row 23"]
  expect tab.texts(css(".share"))[..2] == ["Could explain it", "Could be 1 of the 2"]
}

test "decreases aren't blamed for too few stitches, or for far too many" {
  tab = open_tab("/")
  check(tab, "39")
  expect tab.count(css(".suspects")) == 0 and tab.has_text(css(".hints"), "A dropped stitch")
  check(tab, "400")
  expect tab.has_text(css(".finding"), "Missed decreases from row 15 on can't account for that.")
}

test "unpicking to a suspect makes it the next row" {
  tab = open_tab("/")
  check(tab, "41")
  tab.click("Unpick 6 rows")
  expect tab.texts(css(".row-card h2")) == ["Row 21 of 69"]
  expect tab.texts(css(".counts dd")) == ["42", "41"]
  tab.click("Undo")
  expect tab.texts(css(".row-card h2")) == ["Row 27 of 69"]
}
