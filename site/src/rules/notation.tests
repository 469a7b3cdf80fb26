expect read_stitches("K2, yo, k2tog.") == [:k, :k, :yo, :k2tog]
expect read_stitches("knit 2 purl purl") == [:k, :k, :p, :p]

expect read_stitches("[p, (yo, ssk) twice] x 2")
  == [:p, :yo, :ssk, :yo, :ssk, :p, :yo, :ssk, :yo, :ssk]

expect read_stitches("k2tog 3 times, k2 ×2") == [:k2tog, :k2tog, :k2tog, :k, :k, :k, :k]
expect read_stitches("yfwd, sl 1, k2tog, psso, k1 tbl") == [:yo, :sk2p, :k1tbl]

expect read_stitches("k2 tog") fails :unknown("tog")
expect read_stitches("(k1") fails :unmatched_bracket
expect read_stitches("k1)") fails :unmatched_bracket
expect read_stitches("3 k") fails :nothing_to_repeat
expect read_stitches("*k1, p1; rep from *") fails :asterisk
expect read_stitches("((k100) x100) x100") fails :too_long
expect read_stitches("k9223372036854775807") fails :too_long

expect write_stitches([:k2tog, :k2tog, :yo, :k, :yo, :k, :yo, :k, :p, :p, :c4f])
  == "k2tog twice, (yo, k1) 3 times, p2, C4F"

test "what's written reads back as the same stitches" (
  group: List<Stitch>,
  times: u8,
  last: Stitch,
) {
  var stitches = List<Stitch>()
  for _ in 0..=times % 4 { stitches.extend(group[..min(group.size, 40)]) }
  stitches.push(last)
  expect read_stitches(write_stitches(stitches)) == stitches
}

test "any text is either read or refused" (text: Text) {
  stitches = read_stitches(text) catch _ { return }
  expect stitches.size <= max_length
}
