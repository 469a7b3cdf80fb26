expect read_stitches("K2, yo, k2tog.") == [:k, :k, :yo, :k2tog]
expect read_stitches("knit 2 purl purl") == [:k, :k, :p, :p]

expect read_stitches("[p, (yo, ssk) twice] x 2")
  == [:p, :yo, :ssk, :yo, :ssk, :p, :yo, :ssk, :yo, :ssk]

expect read_stitches("k2tog 3 times, k2 ×2") == [:k2tog, :k2tog, :k2tog, :k, :k, :k, :k]
expect read_stitches("yfwd, sl 1, k2tog, psso, k1 tbl") == [:yo, :sk2p, :k1tbl]
expect read_stitches("k2, p2 across") == [:k, :k, :p, :p]

expect read_stitches("k2 tog") fails :unknown("tog")
expect read_stitches("(k1") fails :unmatched_bracket
expect read_stitches("k1)") fails :unmatched_bracket
expect read_stitches("3 k") fails :nothing_to_repeat
expect read_stitches("*k1, p1; rep from *") fails :asterisk
expect read_stitches("((k100) x100) x100") fails :too_long
expect read_stitches("k9223372036854775807") fails :too_long

expect write_stitches([:k2tog, :k2tog, :yo, :k, :yo, :k, :yo, :k, :p, :p, :c4f])
  == "k2tog twice, (yo, k1) 3 times, p2, C4F"

test "what's written reads back as the same stitches" (
  group: List<Stitch>,
  times: u8,
  last: Stitch,
) {
  var stitches = List<Stitch>()
  for _ in 0..=times % 4 { stitches.extend(group[..min(group.size, 40)]) }
  stitches.push(last)
  expect read_stitches(write_stitches(stitches)) == stitches
}

// The stitches before a repeated group, the group, and those after it.
data Printed { lead: List<Stitch>, group: List<Stitch>, tail: List<Stitch> }

fn printed_lines() -> List<Printed> {
  runs: List<List<Stitch>> = [[], [:p], [:k, :k], [:yo, :k2tog], [:k, :p, :k, :p], [:c4f, :p, :p]]
  var lines = List<Printed>()
  for group in runs[1..] {
    for lead in runs {
      for tail in runs { lines.push(Printed { lead, group, tail }) }
    }
  }

  lines
}

// G stands for the group in `style`. This is none if the line is refused.
fn Printed.read_in(self, style: Str, between: Str = ", ") -> List<Stitch>? {
  parts = [write_stitches(@lead), style.replace("G", write_stitches(@group)), write_stitches(@tail)]
  read_stitches(parts.filter(part => not part.is_empty()).join(between)) catch _ { return none }
}

test "wherever a count is printed, it repeats its own group or the line is refused" {
  for line in printed_lines() {
    meant = line.lead + line.group + line.group + line.tail
    for style in ["(G) twice", "[G] 2 times", "(G) x2", "(G) × 2", "(G), twice", "(G), 2 times"] {
      expect line.read_in(style) == meant
    }

    for style in ["2 x (G)", "2(G)", "2 times (G)", "twice (G)", "x2 (G)", "G, twice", "G; × 2"] {
      expect (line.read_in(style) else meant) == meant
    }
  }
}

test "with no comma, a count is read after its group and refused before it" {
  between = each(" ", "\t", "\u{a0} ")
  for line in printed_lines() {
    // A neighbor that's a counted group also puts a count before a bracket.
    runs_on =
      write_stitches(line.lead).ends_with("twice") or write_stitches(line.tail).starts_with("(")
    meant = if runs_on { none } else { some(line.lead + line.group + line.group + line.tail) }
    for count in ["2", "2 x", "2×", "x2", "× 2", "2 times", "Twice"] {
      for group in ["(G)", " [G] ", "[(G)]"] {
        expect line.read_in("{group}{count}", between) == meant
        expect line.read_in("{count}{group}", between) is none
      }
    }
  }
}

test "a number before a bracket is a stitch's own only if it follows knit, purl or slip" {
  spellings: List<(Text, Stitch)> = [
    ("k", :k), ("Knit", :k), ("p", :p), ("purl", :p), ("sl", :sl), ("slip", :sl),
  ]
  for times in [1, 2, 12] {
    for (word, stitch) in spellings {
      expect read_stitches("{word} {times}(mb)") == List.filled(times, stitch) + [Stitch.mb]
      for count in ["{times} x", "{times} times", "x{times}", "{times} 3", "twice"] {
        expect read_stitches("{word} {count} (mb)") fails _
      }
    }

    for stitch in Stitch.all.filter(it => it is not :k | :p | :sl) {
      expect read_stitches("{stitch.label} {times} (mb)") fails _
    }
  }
}

test "what's worked across is the whole repeat, or the line is refused" {
  for line in printed_lines() {
    meant = if line.lead.is_empty() and line.tail.is_empty() { some(line.group) } else { none }
    for style in ["(G) across", "[G], across."] { expect line.read_in(style) == meant }
    if line.group == [:p] { expect line.read_in("purl across") == meant }
  }
}

test "any text is either read or refused" (text: Text) {
  stitches = read_stitches(text) catch _ { return }
  expect stitches.size <= max_length
}
