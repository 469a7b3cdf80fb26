// The stitches that are waiting on the left needle, each in the color of the step that will use it.
// The tip is on the right, as it is in the knitter's hand.
import ../rules/lines { Line }
import ./glyphs { loops_path, stitch_width }
import ./threads { thread }

pub view NeedleStrip(lines: [Line]) {
  count = lines.sum(line => line.step.uses())
  width = count * stitch_width

  <svg
    class="needle-strip"
    role="img"
    aria-label="The left needle"
    viewBox="-24 -10 {width + 56} 34"
  >
    <path class="rod" d="M-16 -3H{width + 6}l24 3l-24 3H-16z"/>
    <circle class="rod" cx="-16" r="7"/>
    for index, line in lines key index {
      used = line.step.uses()
      if used == 0 { continue }
      first = lines[index + 1..].sum(later => later.step.uses())
      <g
        class="thread-{line.shaping_id.map(thread) else 0}"
        class.repeat={line.step is :repeat(_, _)}
      >
        <path class="loops" d={loops_path(first, used)}/>
        <text x={(2 * first + used) * stitch_width / 2} y="21">{label(line)}</text>
      </g>
    }
  </svg>
}

fn label(line: Line) -> Text {
  match line.step {
    :repeat(repeat, times) if times > 1 and repeat.width > 1 => "{times} × {repeat.width}"
    else => "{line.step.uses()}"
  }
}
