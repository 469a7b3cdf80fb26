import test_tabs { BrowserTab, css, open_tab }
import ../rules/plan { Plan }
import ../rules/shaping { Shaping }

with test_tabs

fn open(tab: BrowserTab, contents: [u8]) {
  tab.click("Instructions")
  tab.add_file("piece.json", "application/json", contents)
  tab.type("Open a file", "piece.json")
}

test "a file carries a piece and its place to another device" {
  (laptop, phone) = (open_tab("/"), open_tab("/", browser: "phone"))
  laptop.click("Row done")
  laptop.click("Instructions")
  laptop.type("Name of the piece", "Left front")
  laptop.click("Download this piece")
  open(phone, laptop.downloads()[0].body)
  phone.click("Knit")
  expect phone.texts(css(".piece-menu")) == ["Left front"]
  expect phone.texts(css(".row-card h2")) == ["Row 28 of 69"]
}

test "a file that isn't a piece is refused" {
  shaping = `{"id":1,"name":"","edges":"left","first_row":1}`
  twins = `{"name":"","plan":{"shapings":[` + "{shaping},{shaping}" + `]}}`
  for text in [twins, "socks", `{"name":"a package"}`, `{"name":"","plan":{"stitches":0}}`] {
    tab = open_tab("/")
    open(tab, text)
    expect tab.is_visible("That file isn't a piece from this guide.")
    expect tab.texts(css(".piece-menu")) == ["Example: cardigan front"]
  }
}

// Opens a piece whose one instruction has this id, and adds another.
fn names_after_adding_to(id: Int) -> List<Text> {
  tab = open_tab("/")
  neck = Shaping { id, name: "Neck", edges: :left, first_row: 1 }
  open(tab, json.encode(Piece { name: "Back", plan: Plan { shapings: [neck] } }))
  tab.click("Add shaping")
  tab.type("Name", "Dart")
  tab.click("Save")
  tab.click("Knit")
  tab.texts(css(".steps .tag"))
}

test "a file's instruction may have the highest or the lowest id" {
  expect names_after_adding_to(each(Int.max_value(), Int.min_value())) == ["Dart −1", "Neck −1"]
}
