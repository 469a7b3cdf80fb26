// A row-by-row knitting guide. The rules are in rules/, the state in work.stet, and the screens in
// views/.
import icons { Icon }
import site
import widgets/tabs
import widgets/toasts
import ./views/all_rows { AllRowsScreen }
import ./views/instructions { InstructionsScreen }
import ./views/knit { KnitScreen }
import ./work

const config = site.Config { base: "./" }

table Screen   | label: Str {
  knit         | "Knit"
  instructions | "Instructions"
  all_rows     | "All rows"
}

var screen = Screen.knit

fn knit_from(row: Int) {
  work.go_to_row(row)
  @screen = :knit
  Window.scroll("html", 0, 0)
}

view Page() {
  <div class="page" style.--yarn={work.piece.yarn.color}>
    <header class="masthead">
      <h1><Icon name={icons.volleyball}/>"Knitting Row Guide"</h1>
      <tabs.Tabs
        id="screens"
        aria-label="Screens"
        items={Screen.all}
        selected={@screen}
        on.select={@screen = value}
      >
        view label(tab) { {tab.label} }
      </tabs.Tabs>
    </header>
    <main>
      <tabs.Panel id="screens">
        match @screen {
          :knit => <KnitScreen/>
          :instructions => <InstructionsScreen/>
          :all_rows => <AllRowsScreen on.choose={knit_from(value)}/>
        }
      </tabs.Panel>
    </main>
    <toasts.ToastList/>
  </div>
}
