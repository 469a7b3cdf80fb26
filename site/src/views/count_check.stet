// The knitter says how many stitches she has, and is told where to look if that's wrong.
import ../rules/held { Part }
import ../rules/lines { names }
import ../rules/miscount { Suspect, diagnose, landmark }
import ../rules/needle { Edge }
import ../rules/wording { write_count, write_edge, write_part, write_rows }
import ../work
import ./threads { thread }

// How many rows are searched at first, and how many more each time she asks.
const recent_rows = 12

type Counted = Int where 0 <= it <= 9999, "Enter a number of stitches."

pub view CountCheck() {
  var typed: Counted? = none
  var counted: Counted? = none
  var half: Part? = none
  live is_divided = work.counters?.held is some(:halves(_, _))
  live part = if @is_divided { @half } else { Part.whole }

  fn choose(choice: Part) {
    @half = choice
    @counted = none
  }

  <section class="card stack">
    <header>
      <h2>"Is your count off?"</h2>
      <form on.submit={@counted = @typed}>
        <label for="counted">"Between rows, I count"</label>
        <input
          id="counted"
          required
          inputmode="numeric"
          autocomplete="off"
          value={edit @typed}
          on.input={@counted = none}
        />
        if @is_divided {
          <div class="halves" role="radiogroup" aria-label="The half that you counted">
            for choice in [Part.left_half, Part.right_half] {
              <label>
                <input
                  type="radio"
                  name="half"
                  required
                  checked={@half == choice}
                  on.change={choose(choice)}
                />
                "in {write_part(choice)}"
              </label>
            }
          </div>
        }
        <button>"Check"</button>
      </form>
    </header>
    if @counted is some(count) and @part is some(part) {
      match work.counters {
        none => <CannotCheck/>
        some(counters) if count != counters.held.of(part).count() => <Findings
          surplus={count - counters.held.of(part).count()}
          part={part}
        />
        some(_) => <p class="alert success finding" role="alert">
          "That's just what the guide expects{within(part)}. Carry on."
        </p>
      }
    }
  </section>
}

fn within(part: Part) -> Text {
  if part == :whole { "" } else { " in {write_part(part)}" }
}

view CannotCheck() {
  <p class="alert warning finding" role="alert">
    "Your place is kept, but a count can't be checked until "
    if work.guide.is_refused() { "the stitch pattern is mended." } else { "the guide reaches it." }
  </p>
}

view Findings(surplus: Int, part: Part) {
  var depth = recent_rows
  live since = max(0, work.rows_done - @depth)
  live found = diagnose(work.guide, @since, work.rows_done, surplus, part)

  slip = if surplus > 0 { "decrease" } else { "increase" }

  <p class="alert warning finding" role="alert">
    "That's {write_count(surplus.abs())} too {if surplus > 0 { "many" } else { "few" }}{within(part)}. "
    if work.rows_done == 0 {
      "No rows are done yet, so check your starting count."
    } else if @found.is_explained {
      "Look for a missed {slip} in these rows."
    } else {
      "Missed {slip}s from row {@since + 1} on can't account for that."
    }
  </p>
  if not @found.suspects.is_empty() {
    <ul class="suspects">
      for suspect in @found.suspects {
        <SuspectRow suspect={suspect} off_by={surplus.abs()} part={part}/>
      }
    </ul>
  }
  <OtherPlaces surplus={surplus} lace_rows={@found.lace_rows} part={part}/>
  if @since > 0 {
    <p><button on.click={@depth += recent_rows}>"Look before row {@since + 1}"</button></p>
  }
}

view SuspectRow(suspect: Suspect, off_by: Int, part: Part) {
  <li>
    <div>
      <h3>"Row {suspect.row}"</h3>
      <small class="share muted">
        if suspect.stitches() >= off_by {
          "Could explain it"
        } else {
          "Could be {suspect.stitches()} of the {off_by}"
        }
      </small>
    </div>
    <div class="slips">
      for index, change in suspect.changes key index {
        <p>
          <span class="slip thread-{thread(change.shaping_id)}">
            <b>{names([change], work.plan)}</b>
            ": {change.action.label.lower_ascii()} {change.stitches}, {write_edge(change)}"
          </span>
          if not change.action.begins_row
              and part.has(change)
              and change.stitches <= off_by
              and work.current_row is not none {
            <button
              class="small"
              aria-label="Make it up now: {names([change], work.plan)}, row {change.row}, {write_edge(change)}"
              on.click={work.make_up(change)}
            >
              "Make it up now"
            </button>
          }
        </p>
      }
    </div>
    <button class="small" on.click={work.go_to_row(suspect.row)}>
      "Unpick {(work.rows_done - suspect.row + 1).with_noun("row", "rows")}"
    </button>
  </li>
}

fn edge_name(part: Part, edge: Edge) -> Text {
  if part.neck == edge { "neck" } else { edge.name }
}

view OtherPlaces(surplus: Int, lace_rows: [Int], part: Part) {
  <ul class="hints">
    if landmark(work.guide, work.rows_done, part) is some(mark) {
      <li>
        "If your repeats{within(part)} still line up, count outward from those of row {mark.row}. "
        "You should find {mark.right} at the {edge_name(part, :right)} edge and {mark.left} at the {edge_name(part, :left)}, seen from the right side."
      </li>
    }
    if not lace_rows.is_empty() {
      slip = if surplus > 0 { "decrease" } else { "yarn over or increase" }
      <li>"It could be a missed {slip} inside a repeat, in {write_rows(lace_rows)}."</li>
    }
    <li>
      if surplus > 0 {
        "A stray yarn over, or a split stitch, adds one in any row."
      } else {
        "A dropped stitch, or a decrease that wasn't called for, loses one in any row."
      }
    </li>
  </ul>
}
