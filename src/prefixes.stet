// The prefixes that `--strip` names, such as `std::` or `java.util.`.
import ./tokens

const word_bytes = ascii_set_where(c => c is 'a'..='z' | 'A'..='Z' | '0'..='9' | '_')

// Says whether `text` is one or more words, each followed by `::` or `.`.
pub fn is_valid(text: [u8]) -> Bool {
  var rest = text
  loop {
    size = rest.skip(0, word_bytes)
    if size == 0 or rest[0].is_digit() { return false }
    rest = rest[size..].strip_prefix("::") else rest[size..].strip_prefix(".") else return false
    if rest.is_empty() { return true }
  }
}

// Says whether a qualified name starts with `prefix`, and goes on with a word.
fn fits(prefix: [u8], name: [u8]) -> Bool {
  claim if result { prefix.size < name.size and name[..prefix.size] == prefix }

  name.strip_prefix(prefix) is some([next, ..])
    and tokens.is_word_byte(next)
    and not next.is_digit()
}

// Measures the longest of the prefixes that a qualified name can lose, or returns 0.
pub fn longest(given: [Text], name: [u8]) -> Size {
  claim result == 0 or any prefix in given { fits(prefix, name) and prefix.size == result }
  claim every prefix in given {
    if fits(prefix, name) { prefix.size <= result }
  }

  var size = 0
  for prefix in given {
    if fits(prefix, name) { size = max(size, prefix.size) }
  }

  size
}

pub proof fn order_does_not_matter(given: [Text], reordered: [Text], name: [u8]) {
  require every prefix in given { reordered.has(prefix) }
  require every prefix in reordered { given.has(prefix) }

  claim longest(given, name) == longest(reordered, name)
}
