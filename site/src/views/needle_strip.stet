// The stitches that are waiting on the left needle, each in the color of the step that will use it.
// The tip is on the right, as it is in the knitter's hand.
import ../rules/lines { Line }
import ./glyphs { loops_path, stitch_width }
import ./threads { thread }

// A longer run is drawn with a break in it, so that a wide piece's edges can still be made out.
const longest_run = 24
const break_width = 4

fn drawn_width(line: Line) -> Int { min(line.step.uses(), longest_run) }

pub view NeedleStrip(lines: [Line]) {
  width = lines.sum(drawn_width) * stitch_width

  <svg
    class="needle-strip"
    role="img"
    aria-label="The left needle"
    viewBox="-24 -10 {width + 56} 34"
  >
    <path class="rod" d="M-16 -3H{width + 6}l24 3l-24 3H-16z"/>
    <circle class="rod" cx="-16" r="7"/>
    for index, line in lines key index {
      if line.step.uses() == 0 { continue }
      first = lines[index + 1..].sum(drawn_width)
      <g
        class="thread-{line.shaping_id.map(thread) else 0}"
        class.repeat={line.step is :repeat(_, _)}
      >
        <Run first={first} count={line.step.uses()}/>
        <text x={(2 * first + drawn_width(line)) * stitch_width / 2} y="21">{label(line)}</text>
      </g>
    }
  </svg>
}

view Run(first: Int, count: Int) {
  if count <= longest_run {
    <path class="loops" d={loops_path(first, count)}/>
  } else {
    half = (longest_run - break_width) / 2
    <path class="loops" d={loops_path(first, half) + loops_path(first + half + break_width, half)}/>
    <path
      class="break"
      d="M{(first + half + 1) * stitch_width} 0h{(break_width - 2) * stitch_width + 1}"
    />
  }
}

fn label(line: Line) -> Text {
  match line.step {
    :repeat(repeat, times) if times > 1 and repeat.width > 1 => "{times} × {repeat.width}"
    else => "{line.step.uses()}"
  }
}
