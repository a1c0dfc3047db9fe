// Recognizes the time that a build farm puts in front of a line.

const digits = ascii_set("0123456789")

// In a form, `9` is a digit, `+` is one or more digits, and `_` is any number of spaces.
const forms: List<Text> = [
  "[_+s]",
  "#+ +.+",
  "9999-99-99T99:99:99Z",
  "9999-99-99T99:99:99.+Z",
  "[9999-99-99T99:99:99Z]",
  "[9999-99-99T99:99:99.+Z]",
]

// Returns the line without its stamp and the space after that, if it has one.
pub fn strip(line: [u8]) -> [u8] {
  if line is not ['[' | '#' | '0'..='9', ..] { return line }

  for form in forms {
    rest = after_form(line, form) else continue
    if rest is [' ', ..] { return rest[1..] }
    if rest is [] | ['\n'] | ['\r', '\n'] { return rest }
  }

  line
}

fn after_form(line: [u8], form: [u8]) -> [u8]? {
  var rest = line
  for wanted in form {
    size = match wanted {
      '_' => rest.skip(0, " ")
      '+' if rest is ['0'..='9', ..] => rest.skip(0, digits)
      '9' if rest is ['0'..='9', ..] => 1
      '+' | '9' => return none
      _ if rest.first() == wanted => 1
      _ => return none
    }

    rest = rest[size..]
  }

  rest
}
