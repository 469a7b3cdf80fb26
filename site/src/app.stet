// A row-by-row knitting guide. The rules are in rules/, the state in work.stet, and the screens in
// views/.
import icons { Icon }
import site
import widgets/dialog
import widgets/tabs
import widgets/toasts
import ./rules/basket { Piece }
import ./views/all_rows { AllRowsScreen }
import ./views/hands_free
import ./views/instructions { InstructionsScreen }
import ./views/knit { KnitScreen }
import ./views/piece_menu { PieceMenu }
import ./work

const config = site.Config { base: "./" }

table Screen   | label: Str {
  knit         | "Knit"
  instructions | "Instructions"
  all_rows     | "All rows"
}

var screen = Screen.knit

fn knit_from(row: Int) {
  work.go_to_row(row)
  @screen = :knit
  Window.scroll("html", 0, 0)
}

fn begin_piece() {
  work.add_piece(Piece.blank())
  @screen = :instructions
  Window.focus("piece-name")
}

view Page() {
  <div
    class="page"
    style.--yarn={work.piece.yarn.color}
    on.keydown={if @screen == :knit { hands_free.press(event) }}
  >
    <header class="masthead">
      <h1><Icon name={icons.volleyball}/>"Knitting Row Guide"</h1>
      <tabs.Tabs
        id="screens"
        aria-label="Screens"
        items={Screen.all}
        selected={@screen}
        on.select={@screen = value}
      >
        view label(tab) { {tab.label} }
      </tabs.Tabs>
      <div class="pieces">
        <PieceMenu/>
        <button on.click={begin_piece()}><Icon name={icons.plus}/>"New piece"</button>
      </div>
    </header>
    if work.is_unreadable {
      <p class="alert danger welcome" role="alert">
        "The pieces that were saved in this browser couldn't be read, so these are older ones, or the examples."
      </p>
    }
    // What's been typed for one piece mustn't be left over for another.
    <main key={(work.basket.open, work.basket.pieces.size)}>
      <tabs.Panel id="screens">
        match @screen {
          :knit => <KnitScreen/>
          :instructions => <InstructionsScreen/>
          :all_rows => <AllRowsScreen on.choose={knit_from(value)}/>
        }
      </tabs.Panel>
    </main>
    <dialog.ConfirmDialog/>
    <toasts.ToastList/>
  </div>
}
