// Steps that the tests of several screens take.
import json
import test_tabs { BrowserTab, css, open_tab }
import ../rules/basket { Basket }
import ../rules/helpers { knitted_to }
import ../rules/plan { Plan }

pub const pattern_field = "One repeat, with a line for each row"

// Opens the page on a piece that has this plan, with some rows done.
pub fn open_at(plan: Plan, rows_done: Size) -> BrowserTab {
  tab = open_tab("/")
  saved = json.encode(Basket { pieces: [knitted_to(plan, rows_done)] })
  tab.store(:unsent, "knitting-basket", saved)
  tab.reload()
  tab
}

// Chooses from the menu of pieces.
pub fn choose(tab: BrowserTab, item: Str) {
  tab.click(css(".piece-menu"))
  tab.click(item)
}

// The words under All rows, with a line for each half. This ends on the Knit screen.
pub fn listed_rows(tab: BrowserTab) -> List<Text> {
  tab.click("All rows")
  listed = tab.texts(css("td.written"))
  tab.click("Knit")
  listed
}
