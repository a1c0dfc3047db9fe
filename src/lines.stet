// Recognizes the kinds of line that compilers and build tools print. A line comes here without its
// stamp.
import ./file_names
import ./quotes
import ./tokens

pub type Role =
  | headline  // begins an error or a warning
  | lead_in   // gives the context of the next headline or note, as "In function ‘f’:" does
  | excerpt   // quotes source code, underlines it, or only says where it is
  | label     // is drawn under an excerpt, in its margin, and may name types
  | progress  // comes from the build tool
  | note      // says more about an error, after `note:` or `help:`
  | detail    // anything else

const blanks = ascii_set(" \t")
const digits = ascii_set("0123456789")
const counter_bytes = ascii_set("0123456789 %/")
const underline_bytes = ascii_set("^~ \t")
const skipped_lines_bytes = ascii_set(". |")

pub fn role_of(raw_line: [u8]) -> Role {
  plain = tokens.without_colors(raw_line)
  line = plain.trim_end()
  if has_line_number_margin(line) or is_suggested_edit(line) { return :excerpt }
  if is_underline(line) or frames_excerpt(line) { return :excerpt }

  if line.trim_start().starts_with("|") { return :label }

  location_end = file_names.location_size(line)
  message = line[location_end..]
  if role_by_severity(message) is some(role) { return role }
  if is_lead_in(line, location_end) { return :lead_in }
  if is_progress(line) { return :progress }

  // Go's compiler and the linker don't say "error".
  if location_end > 0 and not blanks.has(line[0]) { return :headline }
  if message.contains(": undefined reference to ") { :headline } else { :detail }
}

// Matches `  12 | code`, and GCC's suggested `+++ |+code`. Its analyzer puts another bar in front.
fn has_line_number_margin(line: [u8]) -> Bool {
  text = (line.trim_start().strip_prefix("|") else line).trim_start()
  number_end = text.skip(0, digits)
  if number_end == 0 { return text.starts_with("+++ |") }
  text[number_end..].trim_start().starts_with("|")
}

// Matches rustc's `12 + code`.
fn is_suggested_edit(line: [u8]) -> Bool {
  text = line.trim_start()
  number_end = text.skip(0, digits)
  number_end > 0
    and text[number_end..].trim_start() is ['+' | '-' | '~', ' ', ..]
    and not file_names.starts_line(text)
}

fn is_underline(line: [u8]) -> Bool {
  not line.is_empty() and line.skip(0, underline_bytes) == line.size
}

// Matches rustc's ` --> a.rs:3:5` and ` ::: b.rs:1:2`, and the dots that stand for skipped lines.
fn frames_excerpt(line: [u8]) -> Bool {
  if line.starts_with("...") { return line.skip(0, skipped_lines_bytes) == line.size }

  text = line.trim_start()
  location = text.strip_prefix("--> ") else text.strip_prefix("::: ") else return false
  file_names.location_size(location) == location.size
}

// Looks for a field such as `fatal error:`, `error[E0308]:` or `note:` ahead of the first quote.
fn role_by_severity(message: [u8]) -> Role? {
  fields = quotes.before_types(message).split_bytes(": ")
  for field in fields[..fields.size - 1] {
    words = field.words_n(4)
    if words.size > 3 { continue }
    for word in words {
      (severity, _) = word.cut('[')
      if is_any_of(severity, ["error", "warning"]) { return :headline }
      if is_any_of(severity, ["note", "help"]) { return :note }
    }
  }

  none
}

fn is_any_of(word: [u8], choices: [Str]) -> Bool {
  choices.any(choice => word.equals_no_case_ascii(choice))
}

fn is_lead_in(line: [u8], location_end: Size) -> Bool {
  if line.starts_with("In ") { return true }

  // GCC indents the message of a context line, as in `a.cpp:5:6:   required from here`.
  if location_end > 0 and line[location_end..].starts_with("  ") { return true }
  if location_end > 0 and line.trim_start().starts_with("from ") { return true }
  if line.trim_start().starts_with("inlined from ") { return true }
  file_names.is_followed_by_scope(line)
}

// Matches `[ 50%] …`, `[3/10] …`, `make[1]: …`, Cargo's status and the echo of a compile command.
fn is_progress(line: [u8]) -> Bool {
  if line is ['[', ..] and line.get(line.skip(1, counter_bytes)) == ']' { return true }

  first_word = line.words().first() else return false
  (tool, _) = first_word.trim_end_chars(":").cut('[')
  if is_any_of(tool, ["make", "gmake", "ninja", "Compiling", "Checking"]) { return true }
  not blanks.has(line[0]) and file_names.location_size(line) == 0 and line.contains(" -o ")
}

// Returns the position from which types may be shortened, or none if the whole line has to stay.
pub fn message_start(line: [u8], role: Role) -> Size? {
  match role {
    :excerpt | :progress => none
    // Shortening any label but the last would move the ones after it.
    :label => line.trim_end().find_last_bytes("  ") else 0
    :headline | :lead_in | :note | :detail =>
      tokens.size_with_colors(line, file_names.location_size(tokens.without_colors(line)))
  }
}

// Some compilers print source code with no margin, so that only the next line gives it away.
pub fn role_before(line: [u8], next_line: [u8]) -> Role {
  if is_underlined_by(next_line) { :excerpt } else { role_of(line) }
}

// Says whether a line starts with its location, with no indentation. Source code hardly ever does.
pub fn starts_with_location(raw_line: [u8]) -> Bool {
  line = tokens.without_colors(raw_line)
  file_names.location_size(line) > 0 and not blanks.has(line[0])
}

pub fn is_underlined_by(next_line: [u8]) -> Bool {
  is_underline(tokens.without_colors(next_line).trim_end())
}
