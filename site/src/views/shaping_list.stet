// The shaping instructions, each of which is entered by itself.
import icons { Icon }
import ../rules/needle { max_rows }
import ../rules/shaping { Shaping }
import ../rules/wording { write_shaping }
import ../work
import ./shaping_form { ShapingForm }
import ./threads { thread }

pub view ShapingList() {
  var draft: Shaping? = none

  fn add() {
    @draft = Shaping {
      id: work.plan.unused_id(),
      name: "",
      edges: :right,
      first_row: min(work.rows_done + 1, max_rows),
    }
  }

  <section class="card stack">
    <header>
      <h2>"Shaping"</h2>
      <button class="primary" on.click={add()}><Icon name={icons.plus}/>"Add shaping"</button>
    </header>
    if work.plan.shapings.is_empty() {
      <p class="muted">
        "Add the armhole, the neck and any others one by one, as your pattern gives them. The guide merges those that happen at the same time."
      </p>
    } else {
      <ul class="shapings" tabindex="-1">
        for shaping in work.plan.shapings {
          <li class="thread-{thread(shaping.id)}">
            <div><h3>{shaping.name}</h3><p>{write_shaping(shaping)}</p></div>
            <button class="ghost icon" aria-label="Edit {shaping.name}" on.click={@draft = shaping}>
              <Icon name={icons.pencil}/>
            </button>
            <button
              class="ghost icon"
              aria-label="Remove {shaping.name}"
              on.click={work.remove_shaping(shaping)}
            >
              <Icon name={icons.trash_2}/>
            </button>
          </li>
        }
      </ul>
    }
    if @draft is some(shaping) {
      <ShapingForm key={shaping.id} draft={shaping} on.close={@draft = none}/>
    }
  </section>
}
