// A row-by-row knitting guide. The rules are in rules/, the state in work.stet, and the screens in
// views/.
import icons { Icon }
import site
import widgets/tabs
import widgets/toasts
import ./views/instructions { InstructionsScreen }
import ./views/knit { KnitScreen }
import ./work

const config = site.Config { base: "./" }

table Screen   | label: Str {
  knit         | "Knit"
  instructions | "Instructions"
}

var screen = Screen.knit

view Page() {
  <div class="page" style.--yarn={work.piece.yarn.color}>
    <header class="masthead">
      <h1><Icon name={icons.volleyball}/>"Knitting Row Guide"</h1>
      <tabs.Tabs
        id="screens"
        aria-label="Screens"
        items={Screen.all}
        selected={@screen}
        on.select={@screen = value}
      >
        view label(tab) { {tab.label} }
      </tabs.Tabs>
    </header>
    <main>
      <tabs.Panel id="screens">
        match @screen {
          :knit => <KnitScreen/>
          :instructions => <InstructionsScreen/>
        }
      </tabs.Panel>
    </main>
    <toasts.ToastList/>
  </div>
}
