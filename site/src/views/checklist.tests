import test_tabs { css, open_tab }
import ../rules/pieces { vest }
import ../rules/plan
import ./browsing { open_at }

with test_tabs

test "ticks keep a place in the row until the row changes" {
  tab = open_tab("/")
  tab.click("Step 5: k4")
  tab.reload()
  expect tab.count(css(".steps :checked")) == 5
  tab.click("Step 3: k6")
  expect tab.count(css(".steps :checked")) == 2
  tab.click("Row done")
  tab.click("Unpick a row")
  expect tab.count(css(".steps :checked")) == 0
}

test "a step that an edit has changed loses its tick" {
  tab = open_tab("/")
  tab.click("Step 5: k4")
  tab.click("Instructions")
  tab.type("A repeat begins at stitch", "3")
  tab.click("Knit")
  expect tab.count(css(".steps :checked")) == 2
}

test "ticks run on from one half into the other" {
  tab = open_at(vest, 2)
  tab.click("Left half: Step 1: join a second ball")
  tab.reload()
  expect tab.count(css(".steps :checked")) == 4
  tab.click("Left half: Step 1: join a second ball")
  expect tab.count(css(".steps :checked")) == 3
  tab.click("Right half: Step 2: [k2, yo, k2tog] twice")
  expect tab.count(css(".steps :checked")) == 1
}

test "a tick stays with its half, though the other reads the same" {
  tab = open_at(plan.Plan { ..vest, pattern: "", ground: :garter }, 3)
  tab.click("Left half: Step 1: k12")
  expect not tab.is_checked("Right half: Step 1: k12")
  tab.click("Instructions")
  tab.type("Row 1 is on the", "Wrong side")
  tab.click("Knit")
  expect tab.texts(css(".half h3"))[0] == "Right half" and tab.count(css(".steps :checked")) == 0
}
