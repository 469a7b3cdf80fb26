import test_tabs { BrowserTab, css, open_tab }
import ../rules/pieces { lace_pullover, tapered_vest, vest }
import ../rules/plan { Plan }
import ./browsing { choose, open_at }

with test_tabs

fn enter(tab: BrowserTab, button: Str, row: Str, stitches: Str) {
  tab.click("Instructions")
  tab.click(button)
  tab.type("Divide in row", row)
  tab.type("Stitches to bind off", stitches)
}

test "a division is read back, added and edited" {
  tab = open_at(Plan { ..vest, division: none }, 2)
  enter(tab, "Add a division", "3", "5")
  expect tab.texts(css(".read-back")) == [
    "In row 3, join a second ball and bind off the center 5 stitches. Then work both halves at once. The odd stitch goes to the left half.",
  ]
  tab.click("Save")
  expect tab.texts(css(".outcome")) == ["10 rows, from 30 stitches to 25"]
  enter(tab, "Edit the division", "12", "0")
  tab.click("Save")
  expect tab.texts(css(".division"))
    == ["In row 12, join a second ball at the center. Then work both halves at once."]
  expect tab.texts(css(".outcome")) == ["12 rows, from 30 stitches to 30"]
}

test "a half-filled division can't be saved, and canceling changes nothing" {
  tab = open_at(vest, 0)
  (row, stitches) = each(("", "6"), ("0", "6"), ("601", "6"), ("4", ""), ("4", "-1"), ("4", "501"))
  enter(tab, "Edit the division", row, stitches)
  expect tab.is_disabled("Save")
  tab.click("Cancel")
  tab.click("Edit the division")
  expect tab.value("Divide in row") == "3" and tab.value("Stitches to bind off") == "6"
}

test "removing the division keeps her place, and adding it again brings her back" {
  tab = open_at(tapered_vest(), 6)
  row_7 = tab.screen()
  for control in ["Instructions", "Remove the division", "Knit"] { tab.click(control) }
  expect tab.has_text(
    css(".row-card .danger"),
    "Row 5 shapes a neck edge, but the piece isn't divided.",
  )
  expect tab.has_text(
    css(".kept-place"),
    "6 rows, and your place is kept. The guide stops at row 4,",
  )
  enter(tab, "Add a division", "3", "6")
  tab.click("Save")
  tab.reload()
  expect tab.texts(css(".row-card h2")) == ["Row 7 of 10"] and tab.screen() == row_7
}

test "removing the division can be undone" {
  tab = open_at(vest, 0)
  for control in ["Instructions", "Remove the division", "Undo"] { tab.click(control) }
  expect tab.has_text(css(".division"), "In row 3,")
}

test "a mirrored copy keeps its odd stitch in the right half when it's edited" {
  tab = open_at(vest, 0)
  choose(tab, "Make a mirrored copy")
  enter(tab, "Edit the division", "1", "5")
  tab.click("Save")
  expect tab.has_text(css(".division"), "The odd stitch goes to the right half.")
  tab.click("Knit")
  expect tab.texts(css(".counts dd")) == ["13", "13", "17", "12"]
}

test "a reload or a file brings back a divided piece's rows, and her place" {
  (laptop, phone) = (open_at(lace_pullover(), 25), open_tab("/", browser: "phone"))
  laptop.click("Row done")
  laptop.click("Instructions")
  laptop.click("Download this piece")
  laptop.reload()
  phone.click("Instructions")
  phone.add_file("piece.json", "application/json", laptop.downloads()[0].body)
  phone.type("Open a file", "piece.json")
  phone.click("Knit")
  for tab in [laptop, phone] {
    expect tab.texts(css(".row-card h2")) == ["Row 27 of 70"]
    expect tab.texts(css(".counts dd")) == ["35", "33", "35", "33"]
    tab.click("All rows")
  }

  expect phone.texts(css("td")) == laptop.texts(css("td"))
}
