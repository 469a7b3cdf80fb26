import test_tabs { BrowserTab, css, open_tab }

with test_tabs

fn open(tab: BrowserTab, contents: [u8]) {
  tab.click("Instructions")
  tab.add_file("piece.json", "application/json", contents)
  tab.type("Open a file", "piece.json")
}

test "a file carries a piece and its place to another device" {
  (laptop, phone) = (open_tab("/"), open_tab("/", browser: "phone"))
  laptop.click("Row done")
  laptop.click("Instructions")
  laptop.type("Name of the piece", "Left front")
  laptop.click("Download this piece")
  open(phone, laptop.downloads()[0].body)
  phone.click("Knit")
  expect phone.texts(css(".piece-menu")) == ["Left front"]
  expect phone.texts(css(".row-card h2")) == ["Row 28 of 69"]
}

test "any other file is refused" {
  shaping = `{"id":1,"name":"","edges":"left","first_row":1}`
  twins = `{"name":"","plan":{"shapings":[` + "{shaping},{shaping}" + `]}}`
  for text in [twins, "socks", `{"name":"a package"}`, `{"name":"","plan":{"stitches":0}}`] {
    tab = open_tab("/")
    open(tab, text)
    expect tab.is_visible("That file isn't a piece from this guide.")
    expect tab.texts(css(".piece-menu")) == ["Example: cardigan front"]
  }
}
