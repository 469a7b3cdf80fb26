// The steps of a row. Ticking one ticks all before it, so one tap keeps the knitter's place when
// she has to put the work down.
import ../rules/lines { Line }
import ../work
import ./threads { thread }

pub view Checklist(lines: [Line]) {
  live words = lines.map(line => line.text)
  live done = common_start(@words, work.piece.ticked)

  fn tick(count: Int) {
    ticked: List<Text> = @words[..count]
    work.change_piece(it => it.ticked = copy ticked)
  }

  <div>
    <p class="step-headings" aria-hidden="true">
      <span>"Tick a step to keep your place"</span><span>"Stitches so far"</span>
    </p>
    <ol class="steps">
      for index, line in lines key index {
        <li
          class="thread-{line.shaping_id.map(thread) else 0}"
          class.repeat={line.step is :repeat(_, _)}
        >
          <label class="step">
            <input
              type="checkbox"
              aria-label="Step {index + 1}: {line.text}"
              checked={index < @done}
              on.change={tick(if checked { index + 1 } else { index })}
            />
            <span class="words">
              <strong>{line.text}</strong>
              if not line.note.is_empty() { <span class="tag">{line.note}</span> }
            </span>
            <span class="made">{line.made}</span>
          </label>
        </li>
      }
    </ol>
  </div>
}

fn common_start(first: [Text], second: [Text]) -> Int {
  var count = 0
  while count < min(first.size, second.size) and first[count] == second[count] { count += 1 }
  count
}
