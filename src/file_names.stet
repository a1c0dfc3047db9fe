// Decides what's a file name. Nothing marks one, so each question here goes by the signs that its
// place in a line allows, and by what a wrong answer would cost:
//
// - `location_size` reads the start of a line, where a line number is sign enough. Only there can a
//   file name have spaces and brackets anywhere.
// - `starts_line` tells `01 - intro/a.cpp` from a suggested edit. A wrong yes would rewrite source
//   code, so it wants two signs, and none of code.
// - `words_after` drops a folder's words, which only matter if there's a slash.
// - `is_around` asks whether a bracketed name is in a path. A wrong yes only leaves a type long, so
//   one sign will do.
// - `is_at` keeps `--strip` out of a path. Qualified names have dots too, so it wants two signs.
// - `with_line_numbers` keeps `--fill` out of one. C++ has `N/2`, `b?N:2` and `N.size`, so there it
//   takes both a dot and a line number.
import ./quotes
import ./spans { Span }
import ./tokens

const position_bytes = ascii_set("0123456789:")
const msvc_position_bytes = ascii_set("0123456789,")
const extension_bytes = ascii_set_where(c => c is 'a'..='z' | 'A'..='Z' | '0'..='9' | '+')
const code_signs: List<Text> = [";", "=", "\{", "|", "*", "//", " /", "  ", "\t"]

fn is_name_byte(byte: u8) -> Bool {
  byte is 'a'..='z' | 'A'..='Z' | '0'..='9' | '_' | '-' | '+' | '.' or byte >= 0x80
}

fn is_slash(byte: u8) -> Bool { byte is '/' | '\\' }

fn has_slash(text: [u8]) -> Bool { text.has('/') or text.has('\\') }

fn starts_with_line_number(text: [u8]) -> Bool { text is [':', '0'..='9', ..] }

fn has_two(signs: [Bool]) -> Bool { signs.count(is_there => is_there) >= 2 }

// Returns the size of a leading `a.cpp:3:5:` or `a.cpp(3,5):`, along with any words before it,
// or 0. That covers a file name with spaces or brackets in it.
pub fn location_size(line: [u8]) -> Size {
  var at = 0
  while at < line.size {
    match line[at..] {
      [':', ' ', ..] => break
      [':', '0'..='9', ..] => {
        at = line.skip(at, position_bytes)
        if line[at - 1] == ':' or line[at..].starts_with(" - ") { return at }
        if line[at..] is [] | [',' | '\r' | '\n', ..] { return at }
      }
      ['(', '0'..='9', ..] => {
        at = line.skip(at + 1, msvc_position_bytes)
        if line[at..].starts_with("):") { return at + 2 }
      }
      _ if quotes.is_mark_at(line, at) => break
      _ => at += 1
    }
  }

  0
}

// Matches `a.cpp: In function ‘f’:`, where GCC and the linker give a scope and no line number.
pub fn is_followed_by_scope(line: [u8]) -> Bool {
  front = quotes.before_types(line)
  [": In ", ": in function ", ": At global scope", ": At top level"].any(s => front.contains(s))
}

// Says whether all that's in front of a line's first colon is a path.
pub fn starts_line(line: [u8]) -> Bool {
  (front, some(rest)) = line.cut(':') else return false
  if rest.starts_with(":") or code_signs.any(sign => front.contains(sign)) { return false }

  is_message = location_size(line) > 0 or is_followed_by_scope(line)
  quotes.before_types(front) == front
    and has_two([has_extension(front), has_slash(front), is_message])
}

// MSVC's `(3,5)` may follow it.
fn has_extension(path: [u8]) -> Bool {
  (_, some(ending)) = path.cut_last('.') else return false
  ending[ending.skip(0, extension_bytes)..] is [] | ['(', '0'..='9', ..]
}

// Takes a line's first words, and drops those of a path such as `02 - assignments/a.cpp:3:5:`.
pub fn words_after(words: [List<u8>]) -> [List<u8>] {
  end = words.find_where(word => word.ends_with(":")) else return words
  last = words[..end + 1].find_last_where(word => has_slash(word)) else return words
  words[last + 1..]
}

// Says whether a bracketed name is part of a path, as in `gen/vec<int>`, `page[id].tsx` or
// `vec<int>:12`. A capital after a dot is a member, as in `Array<Int>.Index`. `path_end` is the end
// of the line's last name that was part of one, since that path may go on.
pub fn is_around(text: [u8], line: Span, name: Span, path_end: Size?) -> Bool {
  start = start_before(text, line, name.start)
  if start == path_end or (start > line.start and is_slash(text[start - 1])) { return true }

  for at in name.end..line.end {
    rest = text[at..line.end]
    starts_extension = rest is ['.', 'a'..='z' | '0'..='9', ..]
    if is_slash(rest[0]) or starts_extension or starts_with_line_number(rest) { return true }
    if not is_name_byte(rest[0]) or tokens.quote_size(rest) is not none { break }
  }

  false
}

// Goes back from `end` over the bytes that a file name may have.
pub fn start_before(text: [u8], line: Span, end: Size) -> Size {
  for at in reverse line.start..end {
    if tokens.quote_size(text[at..end]) is some(size) { return at + size }
    if not is_name_byte(text[at]) { return at + 1 }
  }

  line.start
}

// Says whether a byte may stand between the qualified names of a path, as in Go's `a-b.io/c@v2`.
pub fn is_separator(byte: u8) -> Bool { is_slash(byte) or byte is '-' | '+' | '@' }

// Says whether a run of qualified names and separators is a path. One sign isn't enough, as
// `model.User`, `std::num/2` and `std::byte(1)` show.
pub fn is_at(line: [u8], run: Span) -> Bool {
  (text, rest) = (line[run.start..run.end], line[run.end..])
  has_line_number = starts_with_line_number(rest) or rest is ['(', '0'..='9', ..]  // MSVC's
  has_two([text.has('.'), has_slash(text), has_line_number])
}

// Finds the paths that have a dot in them and a line number after them.
pub fn with_line_numbers(text: [u8]) -> List<Span> {
  var found = List<Span>(), start = 0
  for end, byte in text {
    if is_name_byte(byte) or is_slash(byte) { continue }
    if starts_with_line_number(text[end..]) and text[start..end].has('.') {
      found.push(Span { start, end })
    }

    start = end + 1
  }

  found
}
