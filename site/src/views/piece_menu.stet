// Chooses among the knitter's pieces.
import icons { Icon }
import widgets/menus
import widgets/toasts
import ../rules/basket { Piece }
import ../rules/plan { Plan }
import ../work

pub view PieceMenu() {
  <menus.Menu class="piece-menu" aria-label="Pieces: {work.piece.title()}">
    view label() {
      <span>{work.piece.title()}</span>
      <Icon name={icons.chevron_down}/>
    }
    for index, piece in work.basket.pieces key index {
      <menus.RadioItem checked={index == work.basket.open} on.click={work.open_piece(index)}>
        {piece.title()}
      </menus.RadioItem>
    }
    <hr/>
    <menus.MenuItem on.click={add_copy("copy", work.plan)}>"Make a copy"</menus.MenuItem>
    <menus.MenuItem on.click={add_mirrored_copy()}>"Make a mirrored copy"</menus.MenuItem>
    <hr/>
    <menus.MenuItem class="danger" on.click={work.remove_piece()}>
      "Delete this piece"
    </menus.MenuItem>
  </menus.Menu>
}

// A copy begins again at row 1.
fn add_copy(kind: Str, plan: Plan) {
  work.add_piece(Piece { name: "{work.piece.title()} ({kind})", yarn: work.piece.yarn, plan })
}

fn add_mirrored_copy() {
  match work.plan.mirrored() {
    some(plan) => add_copy("mirrored", plan)
    none => toasts.show("Mend the stitch pattern first, so it can be mirrored too.", kind: :warning)
  }
}
