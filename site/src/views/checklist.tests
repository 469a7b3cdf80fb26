import test_tabs { css, open_tab }

with test_tabs

test "ticks keep a place in the row until the row changes" {
  tab = open_tab("/")
  tab.click("Step 5: k4")
  tab.reload()
  expect tab.count(css(".steps :checked")) == 5
  tab.click("Step 3: k6")
  expect tab.count(css(".steps :checked")) == 2
  tab.click("Row done")
  tab.click("Unpick a row")
  expect tab.count(css(".steps :checked")) == 0
}

test "a step that an edit has changed loses its tick" {
  tab = open_tab("/")
  tab.click("Step 5: k4")
  tab.click("Instructions")
  tab.type("A repeat begins at stitch", "3")
  tab.click("Knit")
  expect tab.count(css(".steps :checked")) == 2
}
