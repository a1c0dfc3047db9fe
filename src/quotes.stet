// Finds the texts that a line quotes by `‘…’` or `'…'`.
import ./apart
import ./sentence
import ./tokens { Span }

const octal_digits = ascii_set("01234567")

// Returns them in order, without their quotation marks. A mark that's never closed is passed over.
pub fn in_line(line: [u8]) -> List<Span> {
  var found = List<Span>(), previous = tokens.Kind.space, at = 0
  var curly: Size? = none, straight: Size? = none  // where a text starts that isn't closed yet
  while at < line.size {
    token = character_at(line, at) else tokens.token_at(line, at, in_type: false)
    mark = line[at..token.end]
    if mark == "‘".bytes {
      curly = token.end
      straight = none
    } else if mark == "’".bytes and curly is some(start) {
      // Straight quotes in there are part of the text.
      found.truncate(found.partition_point(span => span.start < start))
      found.push(Span { start, end: at })
      curly = none
      straight = none
    } else if mark == "'".bytes {
      if straight is some(start) and previous is not :space {
        found.push(Span { start, end: at })
        straight = none
      } else if previous is not :word {
        straight = token.end
      }
    }

    previous = token.kind
    at = token.end
  }

  found
}

// The same, but without the marks that can't be a compiler's quotes around a type: those in a
// string or in one of the `bracketed` names, lifetimes and apostrophes.
pub fn around_types(line: [u8], bracketed: [Span]) -> List<Span> {
  if not line.has('\'') { return in_line(line) }

  var outside_strings = copy line
  sentence.blank_strings(edit outside_strings)

  var kept = copy line, previous: u8 = ' ', at = 0
  while at < line.size {
    end = tokens.token_at(line, at, in_type: false).end
    mark = Span { start: at, end }
    if line[at] == '\'' {
      is_inner = outside_strings[at] != '\'' or apart.starts_in(mark, bracketed)
      if is_inner or is_lifetime_or_apostrophe(previous, after: line[end..]) { kept[at] = '_' }
    }

    if line[at] != tokens.escape { previous = line[end - 1] }
    at = end
  }

  in_line(kept)
}

// A lifetime after a space can't be told from an opening mark, but then nothing closes it.
fn is_lifetime_or_apostrophe(previous: u8, after: [u8]) -> Bool {
  (previous is '&' | '<' | '`' or previous.is_letter())
    and after is ['a'..='z' | 'A'..='Z' | '_', ..]
}

// Matches a character as GCC writes it, such as `'a'`, `'\''` or `'\012'`.
fn character_at(line: [u8], at: Size) -> tokens.Token? {
  if line[at] != '\'' or not tokens.may_start_literal(line, at) { return none }

  closer = match line[at + 1..] {
    ['\\', '0'..='7', ..] => line.skip(at + 2, octal_digits)
    ['\\', ..] => at + 3
    _ => at + 2
  }

  // The `' '` in `'operator<' 'f()'` isn't one.
  is_before_word = line.get(closer + 1) is some(next) and next.is_letter()
  if line.get(closer) != '\'' or is_before_word { return none }
  tokens.Token { kind: :other, end: closer + 1 }
}
