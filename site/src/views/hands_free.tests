import test_tabs { css, open_tab }

with test_tabs

test "a key moves one row, however long it's held" {
  tab = open_tab("/")
  tab.key_down("n")
  tab.key_repeat("n")
  tab.key_up("n")
  expect tab.texts(css(".row-card h2")) == ["Row 28 of 69"]
  tab.press("u")
  expect tab.texts(css(".row-card h2")) == ["Row 27 of 69"]
}

test "the keys do nothing in a field, or on another screen" {
  tab = open_tab("/")
  tab.press("c")
  expect tab.is_focused("Between rows, I count")
  tab.press("n")
  tab.click("All rows")
  tab.press("n")
  tab.click("Knit")
  expect tab.texts(css(".row-card h2")) == ["Row 27 of 69"]
}

test "typing a piece's initial in the menu doesn't unpick" {
  tab = open_tab("/")
  tab.click(css(".piece-menu"))
  tab.press("u")
  expect tab.texts(css(".row-card h2")) == ["Row 27 of 69"]
}
