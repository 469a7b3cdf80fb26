// The row that's to be knitted next, spelled out.
import icons { Icon }
import ../rules/lines { glossary, names }
import ../rules/course { Course }
import ../rules/held { Held }
import ../rules/row { Row }
import ../rules/wording { write_count, write_part, write_snag }
import ../work
import ./checklist { Checklist }
import ./needle_strip { NeedleStrip }

pub view RowCard() {
  <section class="card stack row-card" aria-label="This row">
    <header>
      <Heading/>
      <div class="moves">
        <button disabled={not work.can_unpick} on.click={work.unpick_row()}>
          <Icon name={icons.undo_2}/>"Unpick a row"
        </button>
        <button class="primary" disabled={work.current_row is none} on.click={work.finish_row()}>
          <Icon name={icons.check}/>"Row done"
        </button>
      </div>
    </header>
    if work.current_row is some(row) {
      <div class="needle">
        if row.before is :whole(_) { <Counts row={row.sections[0].row}/> }
        <NeedleStrip row={row}/>
      </div>
      <MakeUps/>
      for turn, section in row.sections {
        if section.part == :whole {
          <Checklist row={row} turn={turn}/>
        } else {
          <section class="half" aria-label={section.part.label}>
            <header>
              <h3>{section.part.label}</h3>
              <Counts row={section.row} neck={work.plan.neck_in(work.rows_done + 1, section.part)}/>
            </header>
            <Checklist row={row} turn={turn}/>
          </section>
        }
      }
      <Glossary row={row}/>
      if write_snag(work.guide) is some(snag) {
        <p class="alert warning snag-ahead">"There's a snag ahead. {snag}"</p>
      }
    } else if write_snag(work.guide) is some(snag) {
      <p class="alert danger" role="alert">"{snag} You can mend that under Instructions."</p>
      if work.counters is not none { <MakeUps/> }
    } else if work.counters is some(counters) {
      <Ending held={counters.held}/>
    }
    if work.counters is none { <KeptPlace/> }
  </section>
}

view Heading() {
  number = work.rows_done + 1

  <hgroup aria-live="polite">
    if work.current_row is some(row) {
      <h2>"Row {number} " <small>"of {work.guide.rows.size}"</small></h2>
      <p class="whereabouts">
        {row.side.label}
        if work.guide.pattern_row(number) is some(line) {
          " · pattern row {line} of {work.guide.pattern.size}"
        }
      </p>
    } else if work.guide.snag is not none {
      <h2>"A snag"</h2>
    } else if work.counters is none {
      <h2>"Past the end"</h2>
    } else {
      <h2>"Finished"</h2>
    }
  </hgroup>
}

// `neck` is how many of the stitches are waiting to be bound off for the division.
view Counts(row: Row, neck: Int = 0) {
  <dl class="counts">
    <div>
      <dt>
        if neck == 0 { "On the needle now" } else { "Now, with the neck's {neck}" }
      </dt>
      <dd>{row.before.count()}</dd>
    </div>
    <div><dt>"After this row"</dt><dd>{row.after.count()}</dd></div>
  </dl>
}

view MakeUps() {
  for index, make_up in work.piece.progress.make_ups_due(work.plan.changes()) key index {
    missed = make_up.missed
    <div class="alert make-up">
      <span>
        "This row makes up the {names([missed], work.plan)} {missed.action.label.lower_ascii()} that was missed in row {missed.row}."
      </span>
      <button class="link" on.click={work.change_piece(it => it.progress.take_back(make_up))}>
        "It wasn't missed"
      </button>
    </div>
  }
}

view Glossary(row: Course) {
  terms = glossary(row, work.plan)

  if terms.is_empty() { return }
  <dl class="glossary">
    for term in terms {
      <div><dt>{term.label}</dt><dd>{term.meaning}</dd></div>
    }
  </dl>
}

view KeptPlace() {
  <p class="kept-place">
    "You've knitted {work.rows_done.with_noun("row", "rows")}, and your place is kept."
    if not work.guide.rows.is_empty() {
      " The guide stops at row {work.guide.rows.size}, so change the instructions, or choose an earlier row under All rows."
    }
  </p>
}

view Ending(held: Held) {
  <p class="ending">
    "You've knitted {work.rows_done.with_noun("row", "rows")}, and "
    if held.count() == 0 {
      "every stitch is bound off. Break the yarn and draw it through the last loop."
    } else if held is :whole(_) {
      "should have {write_count(held.count())} on the needle."
    } else {
      halves = held.parts(:right_side).filter(half => held.of(half).count() > 0)
      counts = halves.map(half => "{write_count(held.of(half).count())} in {write_part(half)}")
      "should have {counts.join(" and ")}."
    }
  </p>
}
