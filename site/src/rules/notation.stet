// Reads and writes a run of stitches as a printed pattern has it: "k2, (yo, k2tog) 3 times".
import ./repeat { max_width }
import ./stitch { Stitch }

pub type Misprint =
  | unknown(word: Text)
  | unmatched_bracket
  | nothing_to_repeat
  | loose_count
  | count_before_bracket
  | partly_across
  | asterisk
  | too_long

// Other ways that patterns spell a stitch. The spaces keep each one to whole words.
const synonyms: List<(Text, Text)> = [
  (" knit ", " k "), (" purl ", " p "), (" slip ", " sl "), (" sl 1 ", " sl1 "), (" k 1 ", " k1 "),
  (" p 1 ", " p1 "), (" sl1 k1 psso ", " skp "), (" skpo ", " skp "),
  (" sl1 k2tog psso ", " sk2p "), (" s2kp ", " cdd "), (" k1 tbl ", " k1tbl "),
  (" p1 tbl ", " p1tbl "), (" ktbl ", " k1tbl "), (" ptbl ", " p1tbl "), (" yfwd ", " yo "),
  (" yrn ", " yo "), (" twice ", " x2 "),
]

// Yarn overs take up no width, so a repeat may have more stitches than it is wide.
const max_length = 2 * max_width

pub fn read_stitches(text: Str) -> List<Stitch> {
  var stitches = List<Stitch>(), open_groups = List<Size>()

  // Where the stitch or the group that was just read begins, since a count may follow it.
  var latest: Size? = none
  line = words(text)
  for at, word in line {
    match word {
      "(" => {
        open_groups.push(stitches.size)
        latest = none
      }
      ")" => latest = open_groups.pop() else fail Misprint.unmatched_bracket
      "x" | "times" => {}
      "across" => {
        // "k2, p2 across" repeats it all, but "k2, purl across" and "k2, (p1, k1) across" don't.
        repeats_only_latest = at > 0 and line[at - 1] is ")" | "k" | "p"
        if at < line.size - 1 or (repeats_only_latest and latest != 0) {
          fail Misprint.partly_across
        }
      }
      else => if read_count(word) is some(times) {
        repeat_from(edit stitches, latest.take() else fail Misprint.nothing_to_repeat, times)
      } else {
        (stitch, times) = read_word(word) else fail Misprint.unknown(word)
        latest = stitches.size
        stitches.push(stitch)
        repeat_from(edit stitches, stitches.size - 1, times)
      }
    }
  }

  if not open_groups.is_empty() { fail Misprint.unmatched_bracket }
  stitches
}

fn words(text: Str) -> List<Text> {
  if text.has('*') { fail Misprint.asterisk }
  var spaced = ""
  for character in text.lower_ascii().chars {
    match character {
      '(' | '[' => spaced.add(" ( ")
      ')' | ']' => spaced.add(" ) ")
      '×' => spaced.add(" x")
      ',' | ';' | '.' => spaced.add(",")
      '\t' | '\u{a0}' => spaced.add(" ")
      else => spaced.push_char(character)
    }
  }

  clauses = spaced.split(',').list().map(pieces).filter(clause => not clause.is_empty())
  for at in 1..clauses.size {
    if has_loose_count(clauses[at], clauses[at - 1]) { fail Misprint.loose_count }
  }

  if clauses.any(has_count_before_bracket) { fail Misprint.count_before_bracket }
  respelled(clauses.map(clause => clause.join(" ")).join(" "))
}

fn respelled(text: Str) -> List<Text> {
  var line = " {text} "
  for (theirs, ours) in synonyms {
    // Neighbors share a space, so one pass replaces only every other one.
    while line.contains(theirs) { line = line.replace(theirs, ours) }
  }

  pieces(line)
}

// After a comma, a count could be meant for the last stitch, for several, or for what follows it.
// It's clear only if it stands alone after a bracket, as in "(yo, k2tog), 3 times".
fn has_loose_count(clause: [Text], previous: [Text]) -> Bool {
  stands_alone = clause.all(word => is_count(word) or word == ")")
  is_count(clause[0]) and not (stands_alone and previous.last() == ")")
}

// A count that runs into a bracket could belong to either neighbor. But "k 2" only spells k2.
fn has_count_before_bracket(clause: [Text]) -> Bool {
  line = respelled(clause.join(" "))
  for at in 1..line.size {
    if line[at] != "(" or not is_count(line[at - 1]) { continue }
    follows_counted = at >= 2 and counted.any(stitch => stitch.label == line[at - 2])
    if not follows_counted or line[at - 1].parse_digits(10) is none { return true }
  }

  false
}

fn is_count(word: Str) -> Bool {
  word is "x" | "times" | "twice" or read_count(word) is not none
}

fn read_count(word: Str) -> Int? { (word.strip_prefix("x") else word).parse_digits(10) }

fn pieces(text: Str) -> List<Text> {
  var found = List<Text>()
  for piece in text.split(' ') {
    if not piece.is_empty() { found.push(piece) }
  }

  found
}

// These are written with a number, as in "k3".
const counted: List<Stitch> = [:k, :p, :sl]

fn read_word(word: Str) -> (Stitch, Int)? {
  if Stitch.from_name(word) is some(stitch) { return (stitch, 1) }
  stitch = try counted.first_where(it => word.starts_with(it.label))
  (stitch, try (try word.strip_prefix(stitch.label)).parse_digits(10))
}

fn repeat_from(edit stitches: List<Stitch>, start: Size, times: Int) {
  group: List<Stitch> = stitches[start..]
  if times > max_length or start + group.size * times > max_length { fail Misprint.too_long }
  stitches.truncate(start)
  for _ in 0..times { stitches.extend(group) }
}

pub fn write_stitches(stitches: [Stitch]) -> Text {
  var parts = List<Text>(), at = 0
  while at < stitches.size {
    (length, times) = longest_run(stitches[at..])
    parts.push(
      if length == 1 {
        write_run(stitches[at], times)
      } else {
        with_times("({write_stitches(stitches[at..at + length])})", times)
      }
    )
    at += length * times
  }

  parts.join(", ")
}

// The length of the group that repeats furthest from the start, and how often it comes.
fn longest_run(stitches: [Stitch]) -> (Int, Int) {
  var best = (1, 1)
  for length in 1..=stitches.size / 2 {
    var end = length
    while end < stitches.size and stitches[end] == stitches[end - length] { end += 1 }
    times = end / length
    if times >= 2 and length * times > best.0 * best.1 { best = (length, times) }
  }

  best
}

pub fn write_run(stitch: Stitch, times: Int) -> Text {
  if counted.has(stitch) { "{stitch.label}{times}" } else { with_times(stitch.label, times) }
}

pub fn with_times(what: Str, times: Int) -> Text {
  match times {
    1 => what
    2 => "{what} twice"
    else => "{what} {times} times"
  }
}
