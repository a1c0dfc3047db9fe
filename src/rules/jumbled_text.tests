// Text that no compiler wrote still reads back.
import ../defaults { Table }
import ../helpers/reader { read_back, shortened }
import ../helpers/samples { jumble_of }
import ../shorten

const scraps: List<Text> = [
  "a_rather_long_name<",
  "a_rather_long_name<x>",
  "B[",
  "(",
  "<",
  ">",
  ">",
  ">",
  "]",
  ")",
  ", ",
  " ",
  "x",
  "7",
  "$",
  "$1",
  "'",
  "\"",
  "::",
  ".h",
  "/",
  "\n",
  " expected ",
  " found ",
  "a.c:1: ",
  " | ",
  "^",
  "\u{1b}[1m",
  "x, x, x, x, ",
]

test "any jumble reads back to itself" (choices: List<u8>) {
  jumble = jumble_of(scraps, choices)
  text = "expected {jumble} found {jumble.replace_first("x", "y")}\n{jumble}\n"
  expect read_back(shortened(text)) == text
}

test "any jumble loses nothing but defaults" (choices: List<u8>) {
  jumble = jumble_of(scraps, choices)
  text = "expected B[{jumble}, x] found a_rather_long_name<{jumble}>\n{jumble}\n"
  output = shortened(text, "a_rather_long_name<T = x, U = x>\nB[T, U = x]")
  expect without_arguments(read_back(output)) == without_arguments(text)
}

// Drops the bytes that those defaults could have.
fn without_arguments(text: Str) -> Text { text.replace("x", "").replace(",", "").replace(" ", "") }

test "any bytes without a bracket pass through" (bytes: List<u8>) {
  text = bytes.filter(byte => byte is not '<' | '[')
  expect shorten.error(text + text, Table.new()) == text + text
}
