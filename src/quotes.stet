// Decides what a quotation mark is. A `'` may quote a type, begin a character or a lifetime, or be
// an apostrophe, and no rule tells those apart in every line. Each question here guesses in the way
// that does least harm to its callers, so their answers differ on purpose:
//
// - `is_mark_at` finds where a line's location and severity have to end. Only a path can be in the
//   way there, so it counts every kind of mark but an apostrophe, and needs none to be closed.
// - `in_line` finds the texts that may be filled. GCC writes those, so it knows C++'s characters
//   and no lifetimes, and it only counts a mark that's closed.
// - `around_types` finds where a plain word counts as a type, in any compiler's line. A false pair
//   of marks would hide a type outside them, so it first rules out all the marks that it can.
// - `role_in_type` finds the end of a type in a listed wording. It's known where that starts, and
//   the question is only which `'` closes it. A Sentence has made them all straight by then.
//
// They share tokens.stet's measures of a curly mark, a string and a lifetime, which the parser uses
// to read a bracketed name.
import ./spans { Span }
import ./tokens

const octal_digits = ascii_set("01234567")
const blank: u8 = '_'  // stands for a byte that mustn't be read as a mark or a word

// An apostrophe straight after a word, as in `o'brien/a.cpp`, opens no quoted text.
pub fn is_mark_at(line: [u8], at: Size) -> Bool {
  match line[at..] {
    ['\'', ..] | [0xe2, 0x80, 0x99, ..] => at == 0 or not tokens.is_word_byte(line[at - 1])
    ['"' | '`', ..] => true
    text => tokens.quote_size(text) is not none
  }
}

// Returns the start of a line, up to its first quotation mark or angle bracket.
pub fn before_types(line: [u8]) -> [u8] {
  for at, byte in line {
    if is_mark_at(line, at) or byte == '<' { return line[..at] }
  }

  line
}

// Finds the texts that a line quotes by `‘…’` or `'…'`, in order and without their marks. A mark
// that's never closed is passed over.
pub fn in_line(line: [u8]) -> List<Span> {
  var found = List<Span>(), previous = tokens.Kind.space, at = 0
  var curly: Size? = none, straight: Size? = none  // where a text starts that isn't closed yet
  while at < line.size {
    token = character_at(line, at) else tokens.token_at(line, at, in_type: false)
    mark = line[at..token.end]
    if mark == "‘".bytes {
      curly = token.end
      straight = none
    } else if mark == "’".bytes and curly is some(start) {
      // Straight quotes in there are part of the text.
      found.truncate(found.partition_point(span => span.start < start))
      found.push(Span { start, end: at })
      curly = none
      straight = none
    } else if mark == "'".bytes {
      if straight is some(start) and previous is not :space {
        found.push(Span { start, end: at })
        straight = none
      } else if previous is not :word {
        straight = token.end
      }
    }

    previous = token.kind
    at = token.end
  }

  found
}

// The same, but without the marks that can't be a compiler's quotes around a type: those in a
// string or in one of the `bracketed` names, lifetimes and apostrophes.
pub fn around_types(line: [u8], bracketed: [Span]) -> List<Span> {
  if not line.has('\'') { return in_line(line) }

  var outside_strings = copy line
  blank_strings(edit outside_strings)

  var kept = copy line, previous: u8 = ' ', at = 0
  while at < line.size {
    end = tokens.token_at(line, at, in_type: false).end
    mark = Span { start: at, end }
    if line[at] == '\'' {
      is_inner = outside_strings[at] != '\'' or mark.starts_in(bracketed)
      if is_inner or is_lifetime_or_apostrophe(previous, after: line[end..]) { kept[at] = blank }
    }

    if line[at] != tokens.escape { previous = line[end - 1] }
    at = end
  }

  in_line(kept)
}

// A lifetime after a space can't be told from an opening mark, but then nothing closes it.
fn is_lifetime_or_apostrophe(previous: u8, after: [u8]) -> Bool {
  (previous is '&' | '<' | '`' or previous.is_letter())
    and after is ['a'..='z' | 'A'..='Z' | '_', ..]
}

// Matches a character as GCC writes it, such as `'a'`, `'\''` or `'\012'`.
fn character_at(line: [u8], at: Size) -> tokens.Token? {
  if line[at] != '\'' or not tokens.may_start_literal(line, at) { return none }

  closer = match line[at + 1..] {
    ['\\', '0'..='7', ..] => line.skip(at + 2, octal_digits)
    ['\\', ..] => at + 3
    _ => at + 2
  }

  // The `' '` in `'operator<' 'f()'` isn't one.
  is_before_word = line.get(closer + 1) is some(next) and next.is_letter()
  if line.get(closer) != '\'' or is_before_word { return none }
  tokens.Token { kind: :other, end: closer + 1 }
}

// Blanks out what's in each string in double quotes, since that can say anything.
pub fn blank_strings(edit text: List<u8>) {
  var at = 0
  while at < text.size {
    match text[at..] {
      ['\'', '"', '\'', ..] | ['\\', '"', '\'', ..] => at += 2  // a character, and not a string
      ['"', ..] => {
        size = tokens.literal_size(text[at..]) else return
        for edit byte in text[at + 1..at + size - 1] { byte = blank }
        at += size
      }
      _ => at += 1
    }
  }
}

pub type Role =
  | opens_literal  // as in `'on' | 'off'`
  | closes_type
  | other  // the type's own opening mark, a lifetime, or MSVC's `anonymous namespace'::A

// Says what a `'` is that's outside a type's brackets. `before` runs from the start of the type,
// with any opening mark, and both texts are in lower case.
pub fn role_in_type(before: [u8], after: [u8]) -> Role {
  match after {
    ['a'..='z' | '0'..='9', ..] => if before is ['\''] | [.., ' '] {
      :opens_literal
    } else {
      :other
    }
    [':', ':', ..] => :other
    _ => if before.is_empty() { :other } else { :closes_type }
  }
}
