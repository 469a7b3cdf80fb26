// The steps of a row, or of one half. Ticking one ticks all before it, in either half, so one tap
// keeps the knitter's place when she has to put the work down.
import ../rules/course { Course, Section }
import ../rules/lines { lines_of }
import ../work
import ./threads { thread }

// The halves often read alike, so a half's name goes with each of its steps.
fn naming(section: Section) -> Text {
  if section.part == :whole { "" } else { "{section.part.label}: " }
}

fn words_to_tick(section: Section) -> List<Text> {
  lines_of(section, work.plan).map(line => naming(section) + line.text)
}

// `turn` is which of the row's sections to list.
pub view Checklist(row: Course, turn: Int) {
  live section = row.sections[turn]
  live earlier = row.sections[..turn].flat_map(it => words_to_tick(it))
  live words = @earlier + words_to_tick(@section)
  live done = common_start(@words, work.piece.ticked) - @earlier.size

  fn tick(count: Int) {
    ticked: List<Text> = @words[..@earlier.size + count]
    work.change_piece(it => it.ticked = copy ticked)
  }

  <div>
    <p class="step-headings" aria-hidden="true">
      <span>"Tick a step to keep your place"</span><span>"Stitches so far"</span>
    </p>
    <ol class="steps">
      for index, line in lines_of(@section, work.plan) key index {
        <li
          class="thread-{line.shaping_id.map(thread) else 0}"
          class.repeat={line.step is :repeat(_, _)}
        >
          <label class="step">
            <input
              type="checkbox"
              aria-label="{naming(@section)}Step {index + 1}: {line.text}"
              checked={index < @done}
              on.change={tick(if checked { index + 1 } else { index })}
            />
            <span class="words">
              <strong>{line.text}</strong>
              if not line.note.is_empty() { <span class="tag">{line.note}</span> }
            </span>
            <span class="made">{line.made}</span>
          </label>
        </li>
      }
    </ol>
  </div>
}

fn common_start(first: [Text], second: [Text]) -> Int {
  var count = 0
  while count < min(first.size, second.size) and first[count] == second[count] { count += 1 }
  count
}
