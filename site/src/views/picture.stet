// The piece as knitted fabric, seen from the right side. It grows upward from y = 0.
import ../rules/fabric { marks }
import ../rules/held { Held }
import ../rules/needle { Edge, Needle }
import ../rules/row { Row }
import ../rules/stitch { Stitch }
import ../work
import ./glyphs { Layer, layer_path, loops_path, row_height, stitch_width }
import ./threads { thread }

// Any more stitches than this would be too small to see, and slow to draw.
const max_detailed_stitches = 25_000

// Draws the rows after `from`, up to `to`. With `rows_done`, there's a needle there, and the rows
// above it are faint.
pub view Picture(from: Int, to: Int, rows_done: Int? = none) {
  rows = work.guide.rows[from..to]
  needles = rows.flat_map(row => row.sections.flat_map(it => [it.row.before, it.row.after]))
  left = (needles.map(needle => -needle.left).min() else 0) * stitch_width
  right = (needles.map(needle => needle.right).max() else 0) * stitch_width
  height = rows.size * row_height

  // The row numbers grow with the drawing, so that they come out about the same size on the screen.
  font_size = max(12, max(right - left, height) / 38)
  margin = 22 + 2 * font_size
  numbered_every = 10 * font_size.ceil_div(40)
  is_detailed = rows.sum(row => row.after.count()) <= max_detailed_stitches

  <svg
    class="fabric"
    role="img"
    aria-label="The fabric from row {from + 1} to row {to}"
    viewBox="{left - margin} {-to * row_height - font_size} {right - left + 2 * margin} {height + font_size + 16}"
  >
    for index, row in rows key from + index {
      number = from + index + 1
      <g
        class="course"
        class.ahead={number > (rows_done else to)}
        transform="translate(0 {-number * row_height})"
      >
        for section in row.sections {
          <Stitches
            row={section.row}
            plain={work.plan.ground.stitch(row.side)}
            is_detailed={is_detailed}
          />
        }
        // These go over both halves, which may meet or overlap.
        for section in row.sections {
          if section.part.neck is some(edge) { <NeckEdge x={edge_x(section.row.after, edge)}/> }
          <Pins row={section.row}/>
        }
        if number % numbered_every == 0 {
          <text x={right + margin} y="8" font-size={font_size}>{number}</text>
        }
      </g>
    }
    if rows_done is some(done) {
      <g transform="translate(0 {-done * row_height + 6})">
        <HeldStitches held={work.guide.needle_after(done)}/>
      </g>
    }
  </svg>
  <p class="edges">
    <span>"← Left edge"</span><span>"Seen from the right side"</span><span>"Right edge →"</span>
  </p>
}

view Stitches(row: Row, plain: Stitch, is_detailed: Bool) {
  live drawn = if is_detailed { marks(row, plain) } else { [] }

  (left, right) = (edge_x(row.after, :left), edge_x(row.after, :right))

  <rect x={left} width={right - left} height={row_height}/>
  for layer in Layer.all {
    <path class="layer-{layer.name}" d={layer_path(@drawn, layer)}/>
  }
}

fn edge_x(needle: Needle, edge: Edge) -> Int {
  stitch_width * if edge == :right { needle.right } else { -needle.left }
}

// This parts the halves even if nothing was bound off, and however small the picture is.
view NeckEdge(x: Int) {
  <path class="neck-edge" d="M{x} 0v{row_height + 2}"/>
}

view Pins(row: Row) {
  for index, change in row.changes key index {
    gap = 9 + 9 * row.changes[..index].count(other => other.edge == change.edge)
    <circle
      class="pin thread-{thread(change.shaping_id)}"
      cx={edge_x(row.after, change.edge) + if change.edge == :right { gap } else { -gap }}
      cy="3"
      r="4"
    />
  }
}

view HeldStitches(held: Held) {
  needles = held.parts(:right_side).map(part => held.of(part)).filter(it => it.count() > 0)
  left = needles.map(needle => edge_x(needle, :left)).min() else return
  right = needles.map(needle => edge_x(needle, :right)).max() else return

  <path class="rod" d="M{left - 30} -3.5H{right + 10}l18 3.5l-18 3.5H{left - 30}z"/>
  <circle class="rod" cx={left - 30} r="7"/>
  for index, needle in needles key index {
    <path class="loops" d={loops_path(-needle.left, needle.count())}/>
  }
}
