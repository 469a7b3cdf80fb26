// The stitch pattern, and how it sits between the edges.
import ../rules/pattern { repeat_width }
import ../rules/plan { Ground }
import ../rules/samples { Swatch }
import ../rules/stitch { Stitch }
import ../rules/wording { write_count, write_snag }
import ../work

pub view PatternForm() {
  <section class="card stack">
    <h2>"Stitch pattern"</h2>
    <div class="row" role="group" aria-label="Ready-made patterns">
      for swatch in Swatch.all {
        <button
          class="small"
          aria-pressed={swatch.is_in(work.plan)}
          on.click={work.use_swatch(swatch)}
        >
          {swatch.label}
        </button>
      }
    </div>
    <label>
      "One repeat, with a line for each row"
      <textarea
        spellcheck="false"
        autocapitalize="none"
        placeholder="Row 1 (RS): k2, (yo, k2tog) twice\npurl"
        value={work.plan.pattern}
        on.input={work.change_piece(it => it.plan.pattern = copy value)}
      ></textarea>
    </label>
    <Verdict/>
    <Placement/>
    <details>
      <summary>"Stitches that the guide knows"</summary>
      <dl class="glossary">
        for stitch in Stitch.all {
          <div><dt>{stitch.label}</dt><dd>{stitch.meaning}</dd></div>
        }
      </dl>
    </details>
  </section>
}

view Verdict() {
  pattern = work.guide.pattern

  <p class="verdict muted" role="status">
    if work.guide.is_refused() and write_snag(work.guide) is some(message) {
      <span class="danger">{message}</span>
    } else if work.guide.pattern_row(1) is some(line) {
      "The repeat is {write_count(repeat_width(pattern))} by {pattern.size.with_noun("row", "rows")}. "
      "You'll begin with its row {line}, on the {work.plan.first_side.label.lower_ascii()}."
    } else {
      "There's no stitch pattern, so every row is plain. Write wrong-side rows too, as you'd knit them."
    }
  </p>
}

view Placement() {
  <div class="fields pairs">
    <label>
      "Plain stitches are"
      <select
        aria-label="Plain stitches are"
        value={work.plan.ground}
        on.change={work.change_piece(it => it.plan.ground = value)}
      >
        for ground in Ground.all { <option value={ground.name}>{ground.label}</option> }
      </select>
      <small>"These stand in where a repeat doesn't fit."</small>
    </label>
    <label>
      "Edge stitches"
      <input
        inputmode="numeric"
        aria-label="Edge stitches"
        value={work.plan.edge_stitches}
        on.change={work.change_piece(it => it.plan.edge_stitches = value)}
      />
      <small>"Kept plain at each edge, outside the shaping."</small>
    </label>
    <label>
      "Begin at pattern row"
      <input
        inputmode="numeric"
        aria-label="Begin at pattern row"
        value={work.plan.first_pattern_row}
        on.change={work.change_piece(it => it.plan.first_pattern_row = value)}
      />
      <small>"For when the pattern is already under way."</small>
    </label>
    <label>
      "A repeat begins at stitch"
      <input
        inputmode="numeric"
        placeholder="Centered"
        aria-label="A repeat begins at stitch"
        value={work.plan.repeat_start}
        on.change={work.change_piece(it => it.plan.repeat_start = value)}
      />
      <small>"Counted from the right edge, before row 1."</small>
    </label>
    <label>
      "Repeats across"
      <input
        inputmode="numeric"
        placeholder="As many as fit"
        aria-label="Repeats across"
        value={work.plan.repeats_across}
        on.change={work.change_piece(it => it.plan.repeats_across = value)}
      />
      <small>"For a panel, with plain stitches on each side."</small>
    </label>
  </div>
}
