// Pairs up the brackets of a C++ signature. The parser makes the best of any text, but here every
// bracket has to have its partner.
import ./tokens

pub const blank: u8 = ' '

// Where one starts with another, the longer comes first.
const operator_signs: List<Text> = ["<=>", "<<", ">>", "<", ">"]

// Blanks out all that's between brackets. Returns none if they're unbalanced.
pub fn outline(text: [u8]) -> List<u8>? { blank_inside(text, _ => true) }

// The same, for just the brackets that `hides` picks by the text from their opener on.
pub fn blank_inside(text: [u8], hides: fn([u8]) -> Bool) -> List<u8>? {
  var shown = copy text, closers = List<u8>(), at = 0

  // the depth of the bracket that was picked, and its inside's start
  var hidden: (Size, Size)? = none
  while at < text.size {
    match text[at] {
      '<' | '(' | '[' | '{' => {
        if hidden is none and hides(text[at..]) { hidden = (closers.size, at + 1) }
        closers.push(tokens.closer_of(text[at]))
      }
      '>' | ')' | ']' | '}' => {
        if closers.pop() != text[at] { return none }
        if hidden is some((depth, start)) and depth == closers.size {
          for edit byte in shown[start..at] { byte = blank }
          hidden = none
        }
      }
      _ => {}
    }

    at += operator_size(text, at) else 1
  }

  if closers.is_empty() { shown } else { none }
}

// Measures `->`, or a name such as `operator<`, whose signs aren't brackets.
fn operator_size(text: [u8], at: Size) -> Size? {
  if text[at..] is ['-', '>', ..] { return 2 }

  signs = (try text[at..].strip_prefix("operator")).trim_start()
  if at > 0 and tokens.is_word_byte(text[at - 1]) { return none }
  sign = try operator_signs.first_where(each => signs.starts_with(each))
  text.size - at - signs.size + sign.size
}
