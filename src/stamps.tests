test "a stamp goes with one space, or with the end of its line" {
  stamp = each(
    "[1s]",
    "[   12s]",
    "#8 12.34",
    "#123 0.5",
    "2027-01-07T18:49:04Z",
    "2027-01-07T18:49:04.1234567Z",
    "[2027-01-07T18:49:04Z]",
    "[2027-01-07T18:49:04.1Z]",
  )

  for rest in ["", "\n", "\r\n"] { expect strip(stamp + rest) == rest.bytes }
  for rest in ["", "\n", "x", "  x\n", "{stamp} x"] { expect strip("{stamp} {rest}") == rest.bytes }
  for line in ["{stamp}x", "{stamp}\tx", "{stamp}\rx", " {stamp} x", "\u{1b}[m{stamp} x"] {
    expect strip(line) == line.bytes
  }
}

test "no other prefix is a stamp" {
  line = each(
    "",
    "[s] x",
    "[ 12] x",
    "[1 2s] x",
    "[12s ] x",
    "[1.5s] x",
    "[ 50%] x",
    "#8 12 x",
    "#8 12. x",
    "#8  1.2 x",
    "# 1.2 x",
    "#8 DONE 1.2s",
    "18:49:04 x",
    "2027-01-07 18:49:04Z x",
    "2027-01-07T18:49:04 x",
    "2027-01-07T18:49:04.Z x",
    "2027-01-07T18:49:04+01:00 x",
    "2027-1-07T18:49:04Z x",
    "[2027-01-07T18:49:04Z x",
    "2027-01-07T18:49:04Z] x",
  )

  expect strip(line) == line.bytes
}
