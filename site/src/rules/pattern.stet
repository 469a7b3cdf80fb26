// A stitch pattern is written with one row of the repeat on each line, in the order that it's
// knitted.
import unicode
import ./needle { Side }
import ./notation { Misprint, read_stitches }
import ./repeat { Repeat, max_width }

// A line of the pattern, and the side that its label names.
pub data PatternRow { repeat: Repeat, side: Side? }

// Why a pattern can't be knitted, in words for the knitter.
pub data PatternProblem { message: Text }

// Blank text has no rows, and stands for plain knitting.
pub fn read_pattern(text: Str) -> List<PatternRow> {
  claim if succeeds {
    result.all(row => repeat_width(result) % row.repeat.width == 0)
  }

  var rows = List<PatternRow>()
  for line in text.lines() {
    if not line.is_blank() { rows.push(read_row(line, rows.size + 1)) }
  }

  // A narrower row, such as "purl", is fine if it comes out even. Any other is likely a slip.
  widest = repeat_width(rows)
  if rows.find_where(row => widest % row.repeat.width != 0) is some(at) {
    fail problem(
      at + 1,
      "is {rows[at].repeat.width} stitches wide, so it won't line up with the row of {widest}.",
    )
  }

  rows
}

pub fn repeat_width(rows: [PatternRow]) -> Int { rows.map(row => row.repeat.width).max() else 1 }

fn read_row(line: Str, number: Int) -> PatternRow {
  (label, words) = split_label(line, number)
  stitches = read_stitches(words) catch Misprint(misprint) {
    fail problem(number, explain(misprint))
  }

  repeat = Repeat(stitches) catch counts {
    if counts.used > max_width { fail problem(number, explain(:too_long)) }
    if counts.made == 0 { fail problem(number, "has no stitches.") }
    fail problem(
      number,
      "uses {counts.used} and makes {counts.made}. A repeat has to make as many stitches as it uses.",
    )
  }

  PatternRow { repeat, side: side_named(label) }
}

// Patterns often print only the odd rows, or one line for all the even ones. Reading "Row 3" as the
// second row would put it on the wrong side, so a label has to have the line's own number, and
// speak of no other row.
fn split_label(line: Str, number: Int) -> (Str, Str) {
  (label, some(rest)) = line.cut(':') else return ("", line)
  if label_advice(label.lower_ascii(), number) is some(advice) {
    fail problem(number, "is labeled “{label.trim()}”. {advice}")
  }

  (label, rest)
}

// What to do about a label that doesn't suit its line.
fn label_advice(label: Str, number: Int) -> Str? {
  (words, numbers) = (words_of(label), numbers_outside_counts(label))
  is_plural = words.any(word => word is "rows" | "every")

  // With no other number, the "st" of "1st row" makes an ordinal, and isn't the word for a stitch.
  firsts = words.filter(word => word.ends_with("1st"))
  is_own = if numbers.is_empty() {
    firsts == ["{number}st"] and number % 100 != 11
  } else {
    numbers == ["{number}"]
  }

  if is_own and not is_plural { return none }
  if is_plural or numbers.size + firsts.size > 1 {
    "Give every row its own line, labeled with just its own number."
  } else {
    "Give every row a line of its own, even a plain one."
  }
}

// Leaves out the number of any stitch count, such as "8 sts".
fn numbers_outside_counts(label: Str) -> List<Text> {
  var numbers = List<Text>(), run = ""
  for (at, character) in unicode.char_indices(label) {
    if character.is_digit() {
      run.push_char(character)
    } else if not run.is_empty() {
      (word, _) = unicode.split_prefix_where(unicode.trim(label[at..]), unicode.is_word_char)
      if word is not "st" | "sts" | "stitch" | "stitches" { numbers.push(run) }
      run.clear()
    }
  }

  if not run.is_empty() { numbers.push(run) }
  numbers
}

fn words_of(label: Str) -> List<Str> {
  parts = unicode.split_where(label, character => not unicode.is_word_char(character))
  parts.filter(part => not part.is_empty())
}

// A label with both sides names neither.
fn side_named(label: Str) -> Side? {
  // The spaces keep each name to whole words.
  spaced = " {words_of(label.lower_ascii()).join(" ")} "
  is_right = spaced.contains(" rs ") or spaced.contains(" right side ")
  is_wrong = spaced.contains(" ws ") or spaced.contains(" wrong side ")
  if is_right == is_wrong { return none }
  if is_right { :right_side } else { :wrong_side }
}

fn problem(row: Int, complaint: Str) -> PatternProblem {
  PatternProblem { message: "Pattern row {row} {complaint}" }
}

fn explain(misprint: Misprint) -> Text {
  match misprint {
    :unknown(word) => "has “{word}”, which isn't a stitch that this guide knows."
    :unmatched_bracket => "has a bracket with no partner."
    :nothing_to_repeat => "has a number with no stitch before it."
    :loose_count =>
      "has a count after a comma. Put it just after what it repeats, as in “(yo, k2tog) 3 times”."
    :count_before_bracket => "has a count that runs into a bracket. Put the count just after what it repeats, and then a comma, as in “k2, (yo, k2tog) 3 times, k1”."
    :partly_across => "has “across” for only some of its stitches. Enter only the part that repeats, and the edges are worked out for you."
    :asterisk =>
      "has an asterisk. Enter only the part that repeats, and the edges are worked out for you."
    :too_long => "is more than {max_width} stitches wide."
  }
}
