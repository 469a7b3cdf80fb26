import test_tabs { css, open_tab }
import ./browsing { pattern_field }

with test_tabs

test "the start and the stitch pattern reach the rows" {
  tab = open_tab("/")
  tab.click("Instructions")
  expect tab.texts(css(".outcome")) == ["69 rows, from 50 stitches to 0"]
  tab.type("Starting stitches", "54")
  tab.type("Rows, at least", "80")
  tab.type("Edge stitches", "2")
  tab.type("A repeat begins at stitch", "2")
  tab.type("Begin at pattern row", "2")
  tab.type("Plain stitches are", "Reverse stockinette")
  tab.type(pattern_field, "purl\nk3, p2")
  expect tab.texts(css(".outcome")) == ["80 rows, from 54 stitches to 4"]
  expect tab.texts(css(".verdict"))
    == ["The repeat is 5 stitches by 2 rows. You'll begin with its row 2, on the right side."]

  // Stitches 9 to 52 are left. The right edge takes up 9 to 12, and repeats begin at 17, 22 and so
  // on.
  tab.click("Knit")
  expect tab.texts(css(".steps strong"))
    == ["p2", "ssp", "p4", "[k3, p2] 6 times", "p2", "p2tog", "p2"]
}

test "a pattern that doesn't add up is kept and explained, but can't be knitted" {
  tab = open_tab("/")
  tab.click("Instructions")
  tab.type(pattern_field, "k2, yo")
  expect tab.has_text(css(".verdict"), "Pattern row 1 uses 2 and makes 3.")
  tab.reload()
  expect tab.is_visible("A snag") and tab.is_disabled("Row done")
  tab.click("Instructions")
  expect tab.value(pattern_field) == "k2, yo"
  tab.type(pattern_field, "k2, yo, ssk")
  tab.click("Knit")
  expect tab.texts(css(".row-card h2")) == ["Row 27 of 69"]
}

test "too few stitches for the shaping are reported, and a count that's out of range is refused" {
  tab = open_tab("/")
  tab.click("Instructions")
  for typed in ["49", "0", "501", "many", ""] {
    tab.type("Starting stitches", typed)
    tab.focus("Name of the piece")
    expect tab.texts(css(".outcome"))
      == ["The shaping in row 69 needs more stitches than the 9 on the needle."]
  }
}

test "a ready-made pattern can be undone, until something else changes" {
  tab = open_tab("/")
  tab.click("Instructions")
  tab.type(pattern_field, "k1, p1")
  tab.click("Rope cable")
  expect tab.has_text(css(".verdict"), "8 stitches by 6 rows")
  tab.click("Undo")
  expect tab.value(pattern_field) == "k1, p1"
  tab.click("Basketweave")
  expect tab.is_visible("Undo")
  tab.type("Name of the piece", "Back")
  expect not tab.is_visible("Undo")
}

test "a piece that begins on the wrong side meets the neck first in its odd rows" {
  tab = open_tab("/")
  tab.click("Instructions")
  tab.type("Row 1 is on the", "Wrong side")
  tab.type(pattern_field, "")
  tab.click("Knit")
  expect tab.texts(css(".steps strong")) == ["p1", "p2tog", "p34", "ssp", "p1"]
  expect tab.texts(css(".steps .tag")) == ["Neck −1", "Armhole −1"]
}
