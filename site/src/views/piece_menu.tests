import test_tabs { css, open_tab, role }
import ./browsing { choose }

with test_tabs

test "a new piece is entered from nothing, and each piece keeps its own place" {
  tab = open_tab("/")
  tab.click("New piece")
  expect tab.is_focused("Name of the piece")
  tab.type("Name of the piece", "Gusset")
  tab.type("Starting stitches", "12")
  tab.type("Rows, at least", "2")
  tab.click("Add shaping")
  tab.type("What to do", "Cast on")
  tab.type("Stitches", "3")
  tab.click("Save")
  tab.click("Knit")
  expect tab.texts(css(".steps strong")) == ["cast on 3", "k12"]
  tab.click("Row done")
  tab.click("Row done")
  choose(tab, "Example: cardigan front")
  expect tab.texts(css(".row-card h2")) == ["Row 27 of 69"]
  choose(tab, "Gusset")
  expect tab.has_text(css(".ending"), "2 rows, and should have 15 stitches on the needle")
}

test "a mirrored copy has the neck first, and its repeats where a mirror would put them" {
  tab = open_tab("/")
  tab.click("Instructions")
  tab.type("A repeat begins at stitch", "3")
  tab.click("Knit")
  expect tab.texts(css(".needle-strip text")) == ["1", "2", "7", "3 × 8", "3", "2", "1"]
  choose(tab, "Make a mirrored copy")
  expect tab.texts(css(".row-card h2")) == ["Row 1 of 70"]
  tab.click("All rows")
  tab.click("Knit from row 27")
  expect tab.texts(css(".steps .tag")) == ["Neck −1", "Armhole −1"]
  expect tab.texts(css(".needle-strip text")) == ["1", "2", "3", "3 × 8", "7", "2", "1"]
}

test "a piece isn't mirrored while its repeats can't be read" {
  tab = open_tab("/")
  tab.click("Instructions")
  tab.type("A repeat begins at stitch", "3")
  tab.type("One repeat, with a line for each row", "k2, yo, k2to")
  choose(tab, "Make a mirrored copy")
  expect tab.texts(css(".piece-menu")) == ["Example: cardigan front"]
  expect tab.has_text(css(".toast"), "Mend the stitch pattern first")
}

test "a sleeve that's a stitch short is sent to its increases" {
  tab = open_tab("/")
  choose(tab, "Example: cabled sleeve")
  for _ in 0..6 { tab.click("Row done") }
  tab.type("Between rows, I count", "35")
  tab.click("Check")
  expect tab.texts(css(".suspects h3")) == ["Row 5"]
  tab.click("Make it up now: Arm, row 5, left edge")
  expect tab.texts(css(".steps strong")) == ["p2", "[p2, k4, p2] 4 times", "pfb"]
  expect tab.texts(css(".steps .tag")) == ["Arm +1"]
}

test "deleting the last piece leaves a blank one, and can be undone" {
  tab = open_tab("/")
  choose(tab, "Delete this piece")
  choose(tab, "Delete this piece")
  expect tab.texts(css(".piece-menu")) == ["Untitled piece"]
  tab.click("Undo")
  tab.click(css(".piece-menu"))
  expect tab.texts(role(:menuitemradio)) == ["Example: cabled sleeve"]
}

test "a form is closed when another tab opens a different piece" {
  (first, second) = (open_tab("/"), open_tab("/"))
  first.click("Instructions")
  first.click("Edit Neck")
  expect first.is_visible("Save")
  choose(second, "Example: cabled sleeve")
  expect not first.is_visible("Save")
}
