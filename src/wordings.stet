// The wordings that quote an expression or a signature beside the two types that they compare.
// These functions read the text of a Sentence.
import ./sentence
import ./tokens { Span }

// Where the two compared types are, each with any aka that follows it.
pub data Sides { left: Span, right: Span }

// Every wording below has one of these words.
pub fn is_verb(word: [u8]) -> Bool { word == "convert".bytes or word == "use".bytes }

pub fn sides_in(text: [u8]) -> Sides? {
  if cannot_use(text) is some(sides) { return sides }

  start = try (end_of(text, "cannot convert ") else end_of(text, "could not convert "))
  convert_from(text, start) else convert_for_argument(text, start)
}

// Matches `EXPRESSION from A to B`. MSVC's `argument N` takes the place of the expression.
fn convert_from(text: [u8], start: Size) -> Sides? {
  from = try word_before_type(text, start, " from ")
  to = try word_before_type(text, from.end, " to ")
  Sides { left: Span { start: from.end, end: to.start }, right: type_at(text, to.end) }
}

// Matches `A to B for argument N to SIGNATURE`.
fn convert_for_argument(text: [u8], start: Size) -> Sides? {
  (types, some(rest)) = text[start..].cut_bytes(" for argument ") else return none
  if not rest.contains(" to ") { return none }

  end = start + types.size
  to = try word_before_type(text[..end], start, " to ")
  Sides { left: Span { start, end: to.start }, right: Span { start: to.end, end } }
}

// Matches Go's `cannot use EXPRESSION (… of … type A) as B …`. It reads from the right, since the
// expression may hold any text in a raw string, while no type has the keyword `type` in it.
fn cannot_use(text: [u8]) -> Sides? {
  start = try end_of(text, "cannot use ")
  (operand, some(rest)) = text[start..].cut_last_bytes(") as ") else return none
  (before, some(described)) = operand.cut_last_bytes(" type ") else return none
  (_, some(description)) = before.cut_last('(') else return none
  if not description.words().has("of") { return none }

  left_start = start + operand.size - described.size
  (left, _) = described.cut_bytes(" constrained by ")
  Sides {
    left: Span { start: left_start, end: left_start + left.size },
    right: type_at(text, text.size - rest.size),
  }
}

fn end_of(text: [u8], phrase: Str) -> Size? { (try text.find_bytes(phrase)) + phrase.size }

// Finds `word` where it leads to a type, as in `to 'B'` or `to type 'B'`, and so not where it's a
// variable in a quoted expression.
fn word_before_type(text: [u8], from: Size, word: Str) -> Span? {
  last_quote = text.find_last('\'') else 0
  for distance in text[from..].find_all_bytes(word) {
    start = from + distance
    after = text[start + word.size..]
    rest = after.strip_prefix("type ") else after
    if rest.starts_with("'") or start >= last_quote {
      return Span { start, end: text.size - rest.size }
    }
  }

  none
}

// One of these follows a type that isn't in quotes.
const endings: List<Text> = [" value", " in ", " for ", ": "]

// Finds the extent of the type at `start`, with its aka.
fn type_at(text: [u8], start: Size) -> Span {
  var depth = 0, is_closed = false
  for at in start..text.size {
    rest = text[at..]
    if depth == 0 {
      is_over = if text[start] == '\'' {
        is_closed and rest[0] == ' ' and not sentence.starts_with_aka(rest)
      } else {
        endings.any(ending => rest.starts_with(ending))
      }

      if is_over { return Span { start, end: at } }
    }

    match rest {
      ['(' | '[' | '{', ..] => depth += 1
      [')' | ']' | '}', ..] if depth > 0 => depth -= 1
      // MSVC has quotes inside a type, as in `anonymous namespace'::Widget.
      ['\'', 'a'..='z' | '0'..='9', ..] | ['\'', ':', ':', ..] => {}
      ['\'', ..] if depth == 0 and at > start => is_closed = true
      _ => {}
    }
  }

  Span { start, end: text.size }
}
