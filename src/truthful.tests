// A `differs` line is what a reader acts on, so it has to be true. No line is better than a false
// one.
import ./reader { read_back, shortened }

// Lists what the `differs` lines say, after their "differs in argument".
fn named_in(text: Str) -> List<Text> {
  output = shortened(text)
  expect read_back(output) == text
  output.lines()
    .filter_map(line => line.strip_prefix("  differs in argument ").map(rest => "{rest}"))
}

test "a name is only set against the one in the same position" {
  expect named_in("  | ^ expected `(u8, Vec<u32>)`, found `(Vec<u8>, Vec<u16>)`\n")
    == ["1 of Vec: u32 vs u16"]
  expect named_in(
    "a.cpp:30:85: error: invalid conversion from ‘void (*)(int, std::vector<char>)’ to "
      + "‘void (*)(std::vector<int>, std::vector<long int>)’ [-fpermissive]\n"
  ) == ["1 of std::vector: char vs long int"]
  expect named_in(
    "./g.go:16:38: cannot use f (value of type func(int, Box[bool])) as "
      + "func(Box[int], Box[string]) value in variable declaration\n"
  ) == ["1 of Box: bool vs string"]
  expect named_in(
    "error[E0277]: a value of type `Vec<u8>` cannot be built from an iterator over elements of "
      + "type `(String, Vec<u32>)`\n"
  ) == []

  // Colors break up the outer name, and leave the ones inside it.
  (on, off) = ("\u{1b}[01;32m\u{1b}[K", "\u{1b}[m\u{1b}[K")
  expect named_in(
    "k.cpp:4:39: error: could not convert ‘p’ from ‘P<{on}std::vector<char>{off},{on}int{off}>’ to "
      + "‘P<{on}int{off},{on}std::vector<long int>{off}>’\n"
  ) == []
}
