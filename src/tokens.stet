// Divides one line of a message into tokens. Any bytes will do, so a log needn't be UTF-8.
import ./spans { Span }

pub type Kind =
  | word
  | joiner  // `::` or `.`, between the words of a qualified name
  | opener
  | closer
  | comma
  | space
  | boundary  // a quotation mark or a color code, which no type can contain
  | other

pub data Token { kind: Kind, end: Size }

pub const escape: u8 = 0x1b
const blanks = ascii_set(" \t")
const color_parameters = ascii_set("0123456789;:")
const operator_symbols = ascii_set("<>=-")

const field_bytes =
  ascii_set_where(c => c is 'a'..='z' | 'A'..='Z' | '0'..='9' | '_' | '$' | '-' | '.' | '/' | '@')

const before_literal = ascii_set("<[(\{, |:=&")

pub fn is_word_byte(byte: u8) -> Bool {
  byte is 'a'..='z' | 'A'..='Z' | '0'..='9' | '_' | '$' or byte >= 0x80
}

// Returns the token that starts at `at`. Inside a type, a quotation mark may begin a literal or a
// Rust lifetime. Outside one, it's the compiler's way to quote the type.
pub fn token_at(line: [u8], at: Size, in_type: Bool) -> Token {
  require at < line.size

  rest = line[at..]
  (kind, size): (Kind, Int) = match rest {
    [' ' | '\t', ..] => (:space, rest.skip(0, blanks))
    [':', ':', ..] => (:joiner, 2)
    ['.', ..] => (:joiner, 1)
    [',', ..] => (:comma, 1)
    ['-' | '=', '>', ..] | ['<', '=', ..] | ['<', '<', ' ' | '=' | '0'..='9', ..] => (:other, 2)
    // Go has `chan<- T` and `<-chan T`, while C++'s `A<-1>` does open a bracket.
    ['<', '-', ' ', ..] | ['<', '-', 'c', 'h', 'a', 'n', ' ', ..] => (:other, 2)
    ['<', ' ', ..] if at == 0 or not is_word_byte(line[at - 1]) => (:other, 1)  // as in `a < b`
    ['<' | '[' | '(' | '{', ..] => (:opener, 1)
    ['>' | ']' | ')' | '}', ..] => (:closer, 1)
    ['"' | '\'', ..] if in_type and may_start_literal(line, at) and literal_size(rest) is some(n) =>
      (:other, n)
    ['`', ..] if in_type and may_start_literal(line, at) and template_size(rest) is some(n) =>
      (:other, n)
    ['"' | '\'' | '`' | '\r' | '\n', ..] => (:boundary, 1)
    [0x1b, ..] => (:boundary, color_code_size(rest))
    _ if quote_size(rest) is some(n) => (:boundary, n)
    _ if is_word_byte(rest[0]) => (:word, word_size(rest))
    _ => (:other, 1)
  }

  Token { kind, end: at + size }
}

pub table closer_of(opener: u8) -> u8 {
  '<'  => '>'
  '['  => ']'
  '('  => ')'
  else => '}'
}

pub fn may_start_literal(line: [u8], at: Size) -> Bool {
  at == 0 or before_literal.has(line[at - 1])
}

// Measures a string, a character or a lifetime.
pub fn literal_size(text: [u8]) -> Int? {
  if text is ['\'', first, ..] and first != '\\' {
    if text.get(2) == '\'' { return 3 }

    // TypeScript keeps the quotes of a field's name, as in `'content-type': string`.
    end = text.skip(1, field_bytes)
    if text[end..] is ['\'', ':', ' ', ..] | ['\'', '?', ':', ..] { return end + 1 }
    return if is_word_byte(first) { 1 + word_size(text[1..]) } else { none }
  }

  var at = 1
  while at < text.size {
    if text[at] == text[0] { return at + 1 }
    at += if text[at] == '\\' { 2 } else { 1 }
  }

  none
}

// Only its `${…}` tells TypeScript's template from a text that rustc quotes.
fn template_size(text: [u8]) -> Int? {
  size = try literal_size(text)
  if text[..size].contains("$\{") { size } else { none }
}

// Measures a curly quote or a guillemet, in UTF-8.
pub fn quote_size(text: [u8]) -> Int? {
  match text {
    [0xe2, 0x80, 0x98..=0x9f, ..] => 3
    [0xc2, 0xab | 0xbb, ..] => 2
    _ => none
  }
}

// The symbols of `operator<<` or `operator->` are part of its word, since they aren't brackets.
fn word_size(text: [u8]) -> Int {
  var size = 0
  while size < text.size and is_word_byte(text[size]) {
    if text[size] >= 0x80 and quote_size(text[size..]) is not none { break }
    size += 1
  }

  if text[..size] == "operator".bytes { text.skip(size, operator_symbols) } else { size }
}

fn color_code_size(text: [u8]) -> Int {
  if text.get(1) != '[' { return 1 }
  end = text.skip(2, color_parameters)
  if text.get(end) is some(last) and last.is_letter() { end + 1 } else { end }
}

pub fn without_colors(text: [u8]) -> List<u8> {
  var plain = List<u8>(), at = 0
  while text[at..].find(escape) is some(distance) {
    plain.extend(text[at..at + distance])
    at += distance + color_code_size(text[at + distance..])
  }

  plain.extend(text[at..])
  plain
}

// Measures the start of `text` that has `plain_size` bytes apart from its color codes.
pub fn size_with_colors(text: [u8], plain_size: Size) -> Size {
  var at = 0, left = plain_size
  while text[at..at + left].find(escape) is some(distance) {
    at += distance + color_code_size(text[at + distance..])
    left -= distance
  }

  at + left
}

// Returns the first token of a type at or after `from` that isn't a space.
pub fn next_in_type(text: [u8], from: Size) -> Span? {
  require from <= text.size

  claim never panics
  claim terminates
  claim if result is some(token) { from <= token.start < token.end <= text.size }

  start = text.skip(from, blanks)
  if start == text.size { return none }
  Span { start, end: token_at(text, start, in_type: true).end }
}

// Lists the tokens of a type, apart from its spaces.
pub fn of_type(text: [u8]) -> List<[u8]> {
  var found = List<[u8]>(), at = 0
  while next_in_type(text, at) is some(token) {
    found.push(text[token.start..token.end])
    at = token.end
  }

  found
}

// Finds the first token of a type that isn't the same in `other`.
pub fn first_mismatch(text: [u8], other: [u8]) -> Size? {
  var at = 0, other_at = 0
  while next_in_type(text, at) is some(token) {
    twin = next_in_type(other, other_at) else return token.start
    if text[token.start..token.end] != other[twin.start..twin.end] { return token.start }
    at = token.end
    other_at = twin.end
  }

  none
}
