// A compiler doesn't always spell a type out. It writes `...` for a part that's too long, and rustc
// has `_`, `{integer}` and `{float}` for one that it hasn't inferred.
import ./bounds
import ./tokens

const integers: List<Text> = [
  "u8", "u16", "u32", "u64", "u128", "usize", "i8", "i16", "i32", "i64", "i128", "isize",
]

const floats: List<Text> = ["f16", "f32", "f64", "f128"]

// Says whether two types part ways at a placeholder, so that they may well be the same.
// Bounds don't count, so `(dyn Fn() -> _ + 'a)` parts from `dyn Fn() -> u8` at its `_`.
pub fn may_explain(left: [u8], right: [u8]) -> Bool {
  part_at_placeholder(bounds.blanked(left).trim(), bounds.blanked(right).trim())
}

fn part_at_placeholder(left: [u8], right: [u8]) -> Bool {
  left_at = tokens.first_mismatch(left, right) else return false
  right_at = tokens.first_mismatch(right, left) else return false
  stands_for(left, left_at, right[right_at..]) or stands_for(right, right_at, left[left_at..])
}

// Says whether `text` has a placeholder at `at`, for what `other` starts with.
fn stands_for(text: [u8], at: Size, other: [u8]) -> Bool {
  rest = text[at..]
  if rest.starts_with("\{integer}") { return starts_with_any(other, integers) }
  if rest.starts_with("\{float}") { return starts_with_any(other, floats) }

  // These are part of the type in `Item...`, `...items` and `func(_ int)`.
  if text[..at].last() is some(byte) and tokens.is_word_byte(byte) { return false }
  match rest {
    ['.', '.', '.', next, ..] => not tokens.is_word_byte(next)
    ['.', '.', '.'] | ['_'] | ['_', ',' | ';' | ')' | ']' | '>', ..] => true
    _ => false
  }
}

fn starts_with_any(text: [u8], words: [Text]) -> Bool {
  first = tokens.next_in_type(text, 0) else return false
  words.any(word => word.bytes == text[first.start..first.end])
}
