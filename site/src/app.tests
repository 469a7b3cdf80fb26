import test_tabs { css, open_tab }

with test_tabs

test "every screen fits a phone, even with a long name" {
  set_time_limit(120s)
  tab = open_tab("/")
  tab.resize(360, 740)
  tab.click("Instructions")
  tab.type("Name of the piece", "w".repeat(60))
  for screen in ["Instructions", "All rows", "Knit"] {
    tab.click(screen)
    expect not tab.overflows_horizontally(css("html"))
  }

  tab.type("Between rows, I count", "42")
  tab.press_in("Between rows, I count", "enter")
  expect tab.is_visible("Row 15") and not tab.overflows_horizontally(css("html"))
}
