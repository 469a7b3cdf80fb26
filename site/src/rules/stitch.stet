// The stitches that the guide knows. Each one uses some stitches from the left needle, and makes
// some on the right needle.

pub table Stitch | label: Str | uses: Size | makes: Size | meaning: Str {
  k              | "k"        | 1          | 1           | "knit"
  p              | "p"        | 1          | 1           | "purl"
  sl             | "sl"       | 1          | 1           | "slip purlwise"
  k1tbl          | "k1tbl"    | 1          | 1           | "knit through the back loop"
  p1tbl          | "p1tbl"    | 1          | 1           | "purl through the back loop"
  mb             | "MB"       | 1          | 1           | "make a bobble"
  yo             | "yo"       | 0          | 1           | "yarn over"
  m1             | "M1"       | 0          | 1           | "make one from the strand between two stitches"
  m1l            | "M1L"      | 0          | 1           | "make one, leaning left"
  m1r            | "M1R"      | 0          | 1           | "make one, leaning right"
  kfb            | "kfb"      | 1          | 2           | "knit into the front and back of one stitch"
  pfb            | "pfb"      | 1          | 2           | "purl into the front and back of one stitch"
  k2tog          | "k2tog"    | 2          | 1           | "knit two together"
  p2tog          | "p2tog"    | 2          | 1           | "purl two together"
  ssk            | "ssk"      | 2          | 1           | "slip, slip, knit those two together"
  ssp            | "ssp"      | 2          | 1           | "slip, slip, purl those two together through the back"
  skp            | "skp"      | 2          | 1           | "slip one, knit one, pass the slipped stitch over"
  k3tog          | "k3tog"    | 3          | 1           | "knit three together"
  p3tog          | "p3tog"    | 3          | 1           | "purl three together"
  sk2p           | "sk2p"     | 3          | 1           | "slip one, k2tog, pass the slipped stitch over"
  cdd            | "cdd"      | 3          | 1           | "slip two together, knit one, pass the slipped stitches over"
  c2f            | "C2F"      | 2          | 2           | "hold one in front, k1, knit the held stitch"
  c2b            | "C2B"      | 2          | 2           | "hold one at the back, k1, knit the held stitch"
  c4f            | "C4F"      | 4          | 4           | "hold two in front, k2, knit the held stitches"
  c4b            | "C4B"      | 4          | 4           | "hold two at the back, k2, knit the held stitches"
  c6f            | "C6F"      | 6          | 6           | "hold three in front, k3, knit the held stitches"
  c6b            | "C6B"      | 6          | 6           | "hold three at the back, k3, knit the held stitches"
  c8f            | "C8F"      | 8          | 8           | "hold four in front, k4, knit the held stitches"
  c8b            | "C8B"      | 8          | 8           | "hold four at the back, k4, knit the held stitches"
}
