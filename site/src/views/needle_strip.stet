// The stitches that are waiting on the left needle, each in the color of the step that will use it.
// The tip is on the right, as it is in the knitter's hand.
import ../rules/course { Course }
import ../rules/lines { Line, lines_of }
import ../work
import ./glyphs { loops_path, stitch_width }
import ./threads { thread }

// A longer run is drawn with a break in it, so that a wide piece's edges can still be made out. Two
// halves share it.
const longest_run = 24
const break_width = 4

// The bare needle between two halves, which has to look wider than a break.
const gap_width = 7

fn drawn_width(line: Line, longest: Int) -> Int { min(line.step.uses(), longest) }

pub view NeedleStrip(row: Course) {
  longest = longest_run / row.sections.size
  lines = row.sections.map(section => lines_of(section, work.plan))
  widths = lines.map(own => own.sum(line => drawn_width(line, longest)))
  width = (widths.sum() + gap_width * (widths.size - 1)) * stitch_width
  is_whole = row.before is :whole(_)

  // Two halves make a long needle, so their words grow with it, and can still be read on a phone.
  font_size = if is_whole { 11 } else { (width / 30).clamp(11, 16) }
  top = if is_whole { -10 } else { -12 - font_size }

  <svg
    class="needle-strip"
    class.divided={not is_whole}
    font-size={font_size}
    role="img"
    aria-label="The left needle"
    viewBox="-24 {top} {width + 56} {13 + font_size - top}"
  >
    <path class="rod" d="M-16 -3H{width + 6}l24 3l-24 3H-16z"/>
    <circle class="rod" cx="-16" r="7"/>
    for turn, section in row.sections {
      from = widths[turn + 1..].sum(later => later + gap_width)
      <Runs lines={lines[turn]} from={from} longest={longest} baseline={10 + font_size}/>
      if section.part != :whole {
        <text x={(2 * from + widths[turn]) * stitch_width / 2} y="-12">{section.part.label}</text>
      }
    }
  </svg>
}

view Runs(lines: [Line], from: Int, longest: Int, baseline: Int) {
  for index, line in lines key index {
    if line.step.uses() == 0 { continue }
    first = from + lines[index + 1..].sum(later => drawn_width(later, longest))
    <g
      class="thread-{line.shaping_id.map(thread) else 0}"
      class.repeat={line.step is :repeat(_, _)}
    >
      <Run first={first} count={line.step.uses()} longest={longest}/>
      <text x={(2 * first + drawn_width(line, longest)) * stitch_width / 2} y={baseline}>
        {label(line)}
      </text>
    </g>
  }
}

view Run(first: Int, count: Int, longest: Int) {
  if count <= longest {
    <path class="loops" d={loops_path(first, count)}/>
  } else {
    half = (longest - break_width) / 2
    <path class="loops" d={loops_path(first, half) + loops_path(first + half + break_width, half)}/>
    <path
      class="break"
      d="M{(first + half + 1) * stitch_width} 0h{(break_width - 2) * stitch_width + 1}"
    />
  }
}

fn label(line: Line) -> Text {
  match line.step {
    :repeat(repeat, times) if times > 1 and repeat.width > 1 => "{times} × {repeat.width}"
    else => "{line.step.uses()}"
  }
}
