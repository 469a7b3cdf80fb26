// A stitch pattern is written with one row of the repeat on each line, in the order that it's
// knitted.
import ./notation { Misprint, read_stitches }
import ./repeat { Repeat, max_width }

// Why a pattern can't be knitted, in words for the knitter.
pub data PatternProblem { message: Text }

// Blank text has no rows, and stands for plain knitting.
pub fn read_pattern(text: Str) -> List<Repeat> {
  var rows = List<Repeat>()
  for line in text.lines() {
    if not line.is_blank() { rows.push(read_row(line, rows.size + 1)) }
  }

  // A narrower row, such as "purl", is fine if it comes out even. Any other is likely a slip.
  widest = repeat_width(rows)
  if rows.find_where(row => widest % row.width != 0) is some(at) {
    fail problem(
      at + 1,
      "is {rows[at].width} stitches wide, so it won't line up with the row of {widest}.",
    )
  }

  rows
}

pub fn repeat_width(rows: [Repeat]) -> Int { rows.map(row => row.width).max() else 1 }

fn read_row(line: Str, number: Int) -> Repeat {
  stitches = read_stitches(without_label(line, number)) catch Misprint(misprint) {
    fail problem(number, explain(misprint))
  }

  Repeat(stitches) catch counts {
    if counts.used > max_width { fail problem(number, explain(:too_long)) }
    if counts.made == 0 { fail problem(number, "has no stitches.") }
    fail problem(
      number,
      "uses {counts.used} and makes {counts.made}. A repeat has to make as many stitches as it uses.",
    )
  }
}

// Patterns often print only the odd rows. Reading "Row 3" as the second row would put it on the
// wrong side, so a label has to have the line's own number.
fn without_label(line: Str, number: Int) -> Str {
  (label, some(rest)) = line.cut(':') else return line
  if label.bytes.filter(byte => byte.is_digit()) != "{number}".bytes {
    fail problem(
      number,
      "is labeled “{label.trim()}”. Give every row a line of its own, even a plain one.",
    )
  }

  rest
}

fn problem(row: Int, complaint: Str) -> PatternProblem {
  PatternProblem { message: "Pattern row {row} {complaint}" }
}

fn explain(misprint: Misprint) -> Text {
  match misprint {
    :unknown(word) => "has “{word}”, which isn't a stitch that this guide knows."
    :unmatched_bracket => "has a bracket with no partner."
    :nothing_to_repeat => "has a number with no stitch before it."
    :asterisk =>
      "has an asterisk. Enter only the part that repeats, and the edges are worked out for you."
    :too_long => "is more than {max_width} stitches wide."
  }
}
