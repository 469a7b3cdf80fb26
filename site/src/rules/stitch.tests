test "a cable, or stitches worked together, use the number in their name" {
  for stitch in Stitch.all {
    number = stitch.label.bytes.get(1)?.to_digit(10) else continue
    if stitch.label.starts_with("C") { expect stitch.uses == number and stitch.makes == number }
    if stitch.label.ends_with("tog") { expect stitch.uses == number and stitch.makes == 1 }
  }
}
