fn complaint(text: Str) -> Text {
  _ = read_pattern(text) catch found { return found.message }
  ""
}

test "each line is a row, with or without its label" {
  rows = read_pattern("Row 1 (RS): k2, yo, k2tog\r\n\n  purl\n3: k1, p1")
  expect rows.map(row => row.repeat.width) == [4, 1, 2]
  expect rows.map(row => row.side) == [some(Side.right_side), none, none]
  expect read_pattern(" \n").is_empty()
}

test side_named {
  "Row 1 (RS)"                     => :right_side
  "rs row 1"                       => :right_side
  "Row 1, RIGHT SIDE"              => :right_side
  "Row 1 (a right-side row)"       => :right_side
  "Row 1 (RS, the right side)"     => :right_side
  "Row 1 and all RS rows"          => :right_side
  "Row 2 and all WS rows"          => :wrong_side
  "Row 2—“Ws”"                     => :wrong_side
  "Row 2 (Wrong \u{a0}Side)"       => :wrong_side
  "Row 2 (WS, both colors)"        => :wrong_side
  ""                               => none
  "Row 1 (RS and WS)"              => none
  "Row 1 (ws/right side)"          => none
  "Rows 1 and others"              => none
  "Row 1 (bright side)"            => none
  "Row 1 (wrong sideways)"         => none
  "Row 1 (right front, side seam)" => none
  "1 års"                          => none
}

expect complaint("purl\nk2, k2tog")
  == "Pattern row 2 uses 4 and makes 3. A repeat has to make as many stitches as it uses."

expect complaint("k8\np7")
  == "Pattern row 2 is 7 stitches wide, so it won't line up with the row of 8."

expect complaint("Row 1: k4\nRow 3: p4").starts_with("Pattern row 2 is labeled “Row 3”.")
expect complaint("Row 1:") == "Pattern row 1 has no stitches."
expect complaint("k101") == "Pattern row 1 is more than 100 stitches wide."
expect complaint("k100") == ""

test "a line isn't read as some other repeat than the one that it describes" {
  line = each(
    "k1, (yo, k2tog) across",
    "k1, purl across",
    "(k1, p1) across, k1",
    "k2, 3 x (yo, k2tog)",
    "k2, p2, 3 times",
    "k2, 2 p",
  )
  expect complaint(line).starts_with("Pattern row 1 has ")
}

test "a count that runs into a bracket is refused, with advice" {
  line = each("k2 3(yo, k2tog)", "k2 3 x [yo, k2tog]", "(k1, p1) twice (yo, k2tog)", "3(yo, k2tog)")
  expect complaint("purl\n{line}")
    == "Pattern row 2 has a count that runs into a bracket. Put the count just after what it repeats, and then a comma, as in “k2, (yo, k2tog) 3 times, k1”."
}

test "a comma before a bracket, or a stitch's own number, leaves no doubt" {
  line = each("k2, (yo, k2tog) 3 times", "k 2 (yo, k2tog) 3 times")
  repeat = read_pattern(line)[0].repeat
  expect repeat.stitches == [:k, :k, :yo, :k2tog, :yo, :k2tog, :yo, :k2tog] and repeat.width == 8
}

expect complaint("k2, 3(yo, k2tog)").starts_with("Pattern row 1 has a count after a comma.")

test "a label may give a stitch count beside its own number" {
  rows = read_pattern("Row 1 (RS, 8 sts): k4, yo, ssk, k2\nRow 2 (WS, 8 Stitches): purl")
  expect repeat_width(rows) == 8
  expect rows.map(row => row.side) == [some(Side.right_side), some(Side.wrong_side)]
}

expect complaint("Row 3 (8 sts): k8").starts_with("Pattern row 1 is labeled “Row 3 (8 sts)”.")
expect complaint("Rows 1 and 3: k8").starts_with("Pattern row 1 is labeled “Rows 1 and 3”.")

// Whether this label is accepted on the line that has this number.
fn suits(label: Str, number: Int) -> Bool {
  complaint("k8\n".repeat(number - 1) + "{label}: k8").is_empty()
}

// N stands for a row's number, and C for a stitch count.
const label_styles: List<Text> = [
  "Row N (C)", "Row N, C", "C, row N", "N C", "RN [RS—C.]", "Row N (C → C)",
]

test "however a stitch count is written, a label is judged by its other number alone" (
  stitches: u8,
) {
  for word in ["st", "sts", "STS", "stitch", "Stitches"] {
    for gap in ["", " ", "  ", "\u{a0}"] {
      for style in label_styles {
        for number in [1, 2, 12] {
          label = style.replace("N", "{number}").replace("C", "{stitches}{gap}{word}")
          expect suits(label, number) and not suits(label, number + 1)
        }
      }

      expect not suits("Row (8{gap}{word})", 8)
    }
  }
}

test suits {
  "Row 1 (8 stripes)", 1   => false
  "Row 1 (8 stitched)", 1  => false
  "Row 1 (8 stés)", 1      => false
  "Row 1 (sts 8)", 1       => false
  "Row 1 starts here", 1   => true
  "Row 1 (st st)", 1       => true
  "Row 1, stitch chart", 1 => true
  "Row 1 (2 sts)", 12      => false
  "Row (1 st)", 1          => false
  "1st row (RS)", 1        => true
  "1ST ROW (8 STS)", 1     => true
  "21st row", 21           => true
  "2nd row (8 sts)", 2     => true
  "1st row", 2             => false
  "1st and 3rd rows", 1    => false
  "1st and 3rd row", 1     => false
  "Every 1st row", 1       => false
  "Row (11st)", 11         => false
}

test "a label for several rows is refused, and its line is named" {
  label = each("Row 2 and all even rows", "Row 2 and EVERY alt row")
  expect complaint("Row 1: k2, yo, k2tog\n{label}: purl\nRow 3: yo, k2tog, k2")
    == "Pattern row 2 is labeled “{label}”. Give every row its own line, labeled with just its own number."
}

test "two numbers in a label aren't run together" {
  twelve = "knit\n".repeat(12)
  label = each("Rows 1 and 3", "Row 1 & 3")
  expect complaint("{twelve}{label}: k4").starts_with("Pattern row 13 is labeled “{label}”.")
  expect read_pattern("{twelve}Row 13: k4").size == 13
}

test "a stitch count or an ordinal doesn't make a label one for several rows" {
  rows = read_pattern("Row 1 (RS, 8 sts): k4, yo, ssk, k2\n2nd row (WS): purl")
  expect repeat_width(rows) == 8 and rows.size == 2
}

type Digit = Int where 1 <= it <= 3

// The first two words speak of several rows, and the others only look as if they might.
const label_words: List<Text> = ["rows", "every", "row", "arrows", "everyday", "rowset", "and"]
const label_gaps: List<Text> = [" ", ", ", "-", " & ", "/", "\u{a0}", ") ("]

type LabelPart = number(Digit) | count(u8) | word(pick: u8, is_upper: Bool)
type LabelParts = List<LabelPart> where it.size <= 4

test "a label suits just the line whose number is its only one, and none if it's for several" (
  parts: LabelParts,
  gap: u8,
) {
  var pieces = List<Text>(), numbers = List<Int>(), is_plural = false
  for part in parts {
    match part {
      :number(number) => {
        pieces.push("{number}")
        numbers.push(number)
      }
      :count(stitches) => pieces.push("{stitches} sts")
      :word(pick, is_upper) => {
        word = label_words[pick % label_words.size]
        pieces.push(if is_upper { word.upper_ascii() } else { word })
        is_plural = is_plural or pick % label_words.size < 2
      }
    }
  }

  label = pieces.join(label_gaps[gap % label_gaps.size])
  for line in [1, 2, 3, 11, 12, 13, 21, 123] {
    refusal = complaint("k8\n".repeat(line - 1) + "{label}: k8")
    expect refusal.is_empty() == (numbers == [line] and not is_plural)
    expect refusal.is_empty() or refusal.starts_with("Pattern row {line} is labeled")
    expect refusal.ends_with("just its own number.") == (is_plural or numbers.size > 1)
  }
}
