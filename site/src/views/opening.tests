import json
import test_tabs { BrowserTab, open_tab }
import ../rules/basket { Basket, Piece }
import ../rules/plan { Plan }

// Opens the page on a piece that has this plan, with some rows done.
pub fn open_at(plan: Plan, rows_done: Size) -> BrowserTab {
  var piece = Piece { name: "Vest", plan }
  piece.set_rows_done(rows_done)
  tab = open_tab("/")
  tab.store(:unsent, "knitting-basket", json.encode(Basket { pieces: [piece] }))
  tab.reload()
  tab
}
