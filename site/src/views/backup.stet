// Takes a piece out of the browser as a file, and brings one in.
import browser
import icons { Icon }
import json
import uploads
import widgets/toasts
import ../rules/basket { Piece }
import ../work

pub view Backup() {
  <section class="card stack">
    <h2>"Take it with you"</h2>
    <p class="muted">
      "Your pieces are saved only in this browser. A file keeps the instructions and your place, for another device or a friend."
    </p>
    <div class="row">
      <button on.click={download()}><Icon name={icons.download}/>"Download this piece"</button>
      <uploads.FileButton accept=".json" on.files={for file in value { open_file(file) }}>
        <Icon name={icons.folder_open}/>"Open a file"
      </uploads.FileButton>
    </div>
  </section>
}

fn download() {
  Files.download(File([json.encode(work.piece)], "{work.piece.title()}.json"))
}

action open_file(file: File) {
  queue if running

  if await Files.read_text(file) is some(text) and json.try_decode<Piece>(text) is some(piece) {
    work.add_piece(piece)
    toasts.show("Added “{piece.title()}” to your pieces.", kind: :success)
  } else {
    toasts.show("That file isn't a piece from this guide.", kind: :error)
  }
}
