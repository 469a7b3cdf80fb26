// A row-by-row knitting guide. The rules are in rules/, the state in work.stet, and the screens in
// views/.
import icons { Icon }
import site
import ./views/knit { KnitScreen }
import ./work

const config = site.Config { base: "./" }

view Page() {
  <div class="page" style.--yarn={work.piece.yarn.color}>
    <header class="masthead">
      <h1><Icon name={icons.volleyball}/>"Knitting Row Guide"</h1>
    </header>
    <main><KnitScreen/></main>
  </div>
}
