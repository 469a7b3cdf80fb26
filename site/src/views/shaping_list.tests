import test_tabs { BrowserTab, css, open_tab }

with test_tabs

test "a new instruction is read back, and joins the others in a row" {
  tab = open_tab("/")
  tab.click("Instructions")
  tab.click("Remove Shoulder")
  tab.click("Add shaping")
  tab.type("Name", "Dart")
  tab.type("Where", "Left edge (end of RS rows)")
  tab.type("Every … rows", "3")
  tab.type("Times in all", "3")
  expect tab.texts(css(".read-back")) == [
    "Decrease 1 stitch at the left edge every 3rd row, 3 times, from row 27. You'll work it in rows 27, 30 and 33.",
  ]
  tab.click("Save")
  expect tab.texts(css(".outcome")) == ["69 rows, from 50 stitches to 27"]
  tab.click("Knit")
  expect tab.texts(css(".steps strong"))[4..] == ["k2", "k2tog twice", "k1"]
  expect tab.texts(css(".steps .tag")) == ["Armhole −1", "Neck and Dart −2"]
}

test "a bind-off says which row it will really be in" {
  tab = open_tab("/")
  tab.click("Instructions")
  tab.click("Edit Underarm")
  tab.type("First in row", "10")
  expect tab.has_text(css(".read-back"), "in row 10. You'll work it in row 11.")
  tab.click("Save")
  expect tab.texts(css(".shapings h3")) == ["Underarm", "Armhole", "Neck", "Shoulder"]
  expect tab.texts(css(".shapings p"))[0] == "Bind off 5 stitches at the right edge in row 10."
}

test "a half-filled form can't be saved, and leaves nothing behind when it's canceled" {
  tab = open_tab("/")
  tab.click("Instructions")
  tab.click("Edit Neck")
  for typed in ["", "0", "200"] {
    tab.type("Times in all", typed)
    expect tab.is_disabled("Save")
  }

  tab.click("Cancel")
  tab.click("Edit Neck")
  expect tab.value("Times in all") == "9" and not tab.is_disabled("Save")
}

test "a removed instruction can be put back" {
  tab = open_tab("/")
  tab.click("Instructions")
  tab.click("Remove Armhole")
  expect tab.texts(css(".outcome")) == ["69 rows, from 50 stitches to 6"]
  tab.click("Undo")
  expect tab.texts(css(".shapings h3")) == ["Underarm", "Armhole", "Neck", "Shoulder"]
}

test "two tabs that each add an instruction keep both" {
  (first, second) = (open_tab("/"), open_tab("/"))
  for (tab, name) in [(first, "Dart"), (second, "Waist")] {
    tab.click("Instructions")
    tab.click("Add shaping")
    tab.type("Name", name)
  }

  second.click("Save")
  first.click("Save")
  expect first.texts(css(".shapings h3"))[4..] == ["Waist", "Dart"]
}

// Another tab renames the piece, and this one doesn't hear of it.
fn miss_a_change(tab: BrowserTab) {
  saved = tab.stored(:unsent, "knitting-basket") else panic("nothing was saved")
  renamed = saved.replace("Example: cardigan front", "Left front")
  tab.store(:unsent, "knitting-basket", renamed, is_heard: false)
}

test "an instruction isn't thrown away when its tab has to catch up" {
  tab = open_tab("/")
  for control in ["Row done", "Instructions", "Add shaping"] { tab.click(control) }
  tab.type("Name", "Dart")
  miss_a_change(tab)
  tab.click("Save")
  expect tab.value("Name") == "Dart"
  tab.click("Save")
  expect tab.texts(css(".shapings h3"))[4..] == ["Dart"]
  expect tab.texts(css(".piece-menu")) == ["Left front"]
}

test "Undo doesn't erase a change that its tab has missed" {
  tab = open_tab("/")
  for control in ["Instructions", "Remove Armhole"] { tab.click(control) }
  miss_a_change(tab)
  tab.click("Undo")
  expect tab.texts(css(".piece-menu")) == ["Left front"]
}

test "shaping at a neck edge is a snag in a piece that isn't divided" {
  tab = open_tab("/")
  tab.click("Instructions")
  tab.click("Edit Neck")
  tab.type("Where", "Right half's neck edge")
  tab.click("Save")
  expect tab.texts(css(".shapings p"))[2]
    == "Decrease 1 stitch at the right half's neck edge every 6th row, 9 times, from row 15."
  expect tab.texts(css(".outcome")) == ["Row 15 shapes a neck edge, but the piece isn't divided."]
}
