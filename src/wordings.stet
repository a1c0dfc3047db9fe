// The wordings that README.md lists, in which it's known just where the two compared types are.
// Each `text` here is that of a Sentence.
import ./quotes
import ./sentence { Sentence }
import ./spans { Span }
import ./tokens
import ./tree { Id, Tree }

// A wording's two types, each with any aka that follows it: their names, and where they are in the
// error.
pub data Listed { left: [Id], right: [Id], extents: (Span, Span) }

// Where a wording and its two types are in a Sentence.
type Sides { start: Size, left: Span, right: Span }

// These wordings go `OPENING A LINK B`. The others also quote an expression or a signature.
table Frame        | opening: Str                                 | link: Str {
  cannot_compare   | "can't compare "                             | " with "
  pointers         | "comparison between distinct pointer types " | " and "
  cast             | "invalid cast from type "                    | " to type "
  static_cast      | "invalid 'static_cast' from type "           | " to type "
  const_cast       | "invalid 'const_cast' from type "            | " to type "
  dynamic_cast     | "invalid 'dynamic_cast' from type "          | " to type "
  reinterpret_cast | "invalid 'reinterpret_cast' from type "      | " to type "
  incomparable     | "incomparable types: "                       | " and "
  argument         | "argument of type "                          | " is not assignable to parameter of type "
  not_assignable   | "type "                                      | " is not assignable to type "
}

// Every wording has one of these words.
const keywords: List<Text> = [
  "convert", "use", "compare", "distinct", "invalid", "incomparable", "assignable",
]

pub fn is_keyword(word: [u8]) -> Bool { keywords.any(keyword => word == keyword.bytes) }

// One wording may seem to be inside an expression or a type of another, so the first one counts.
pub fn find(tree: Tree, said: Sentence) -> Listed? {
  from said

  var found = Frame.all.filter_map(frame => framed(said, frame))
  if (cannot_use(said.text) else cannot_convert(said.text)) is some(sides) { found.push(sides) }
  first = try found.min_by(sides => sides.start)
  Listed {
    left: said.names_in(first.left),
    right: said.names_in(first.right),
    extents: (said.source_of(tree, first.left), said.source_of(tree, first.right)),
  }
}

fn framed(said: Sentence, frame: Frame) -> Sides? {
  left = try before_link(said, frame)
  Sides { start: left.start, left, right: type_at(said.verbatim, left.end + frame.link.size) }
}

// Finds the first type that has the opening in front of it and the link after it. A link that's
// inside the type doesn't count.
fn before_link(said: Sentence, frame: Frame) -> Span? {
  first = try end_of(said.text, frame.opening)
  first_link = first + try said.verbatim[first..].find_bytes(frame.link)
  var start = first
  loop {
    left = type_at(said.verbatim, start, frame.link)
    if said.verbatim[left.end..].starts_with(frame.link) { return left }
    start = left.end + (end_of(said.text[left.end..], frame.opening) else break)
  }

  // TypeScript cuts a long type short, even inside a bracket or a string.
  Span { start: first, end: first_link }
}

fn cannot_convert(text: [u8]) -> Sides? {
  start = try (end_of(text, "cannot convert ") else end_of(text, "could not convert "))
  convert_from(text, start) else convert_for_argument(text, start)
}

// Matches `EXPRESSION from A to B`. MSVC's `argument N` takes the place of the expression.
fn convert_from(text: [u8], start: Size) -> Sides? {
  from = try word_before_type(text, start, " from ")
  to = try word_before_type(text, from.end, " to ")
  Sides { start, left: Span { start: from.end, end: to.start }, right: type_at(text, to.end) }
}

// Matches `A to B for argument N to SIGNATURE`.
fn convert_for_argument(text: [u8], start: Size) -> Sides? {
  (types, some(rest)) = text[start..].cut_bytes(" for argument ") else return none
  if not rest.contains(" to ") { return none }

  end = start + types.size
  to = try word_before_type(text[..end], start, " to ")
  Sides { start, left: Span { start, end: to.start }, right: Span { start: to.end, end } }
}

// Matches Go's `cannot use EXPRESSION (… of … type A) as B …`. It reads from the right, since the
// expression may hold any text in a raw string, while no type has the keyword `type` in it.
fn cannot_use(text: [u8]) -> Sides? {
  start = try end_of(text, "cannot use ")
  (operand, some(rest)) = text[start..].cut_last_bytes(") as ") else return none
  (before, some(described)) = operand.cut_last_bytes(" type ") else return none
  (_, some(description)) = before.cut_last('(') else return none
  if not description.words().has("of") { return none }

  left_start = start + operand.size - described.size
  (left, _) = described.cut_bytes(" constrained by ")
  Sides {
    start,
    left: Span { start: left_start, end: left_start + left.size },
    right: type_at(text, text.size - rest.size),
  }
}

fn end_of(text: [u8], phrase: Str) -> Size? { (try text.find_bytes(phrase)) + phrase.size }

// Finds `word` where it leads to a type, as in `to 'B'` or `to type 'B'`, and so not where it's a
// variable in a quoted expression.
fn word_before_type(text: [u8], from: Size, word: Str) -> Span? {
  last_quote = text.find_last('\'') else 0
  for distance in text[from..].find_all_bytes(word) {
    start = from + distance
    after = text[start + word.size..]
    rest = after.strip_prefix("type ") else after
    if rest.starts_with("'") or start >= last_quote {
      return Span { start, end: text.size - rest.size }
    }
  }

  none
}

// One of these follows a type that isn't in quotes.
const endings: List<Text> = [" value", " in ", " for ", ": "]

// Finds the extent of the type at `start`, with its aka. With no quotes, it also ends at `link`.
fn type_at(text: [u8], start: Size, link: Str? = none) -> Span {
  var depth = 0, is_closed = false, at = start
  while at < text.size {
    rest = text[at..]
    if depth == 0 {
      is_over = if text[start] is '\'' | '"' | '`' {
        is_closed and rest[0] == ' ' and not sentence.starts_with_aka(rest)
      } else {
        endings.any(ending => rest.starts_with(ending))
          or (link is some(words) and rest.starts_with(words))
      }

      if is_over { return Span { start, end: at } }
    }

    match rest {
      ['(' | '[' | '{', ..] => depth += 1
      [')' | ']' | '}', ..] if depth > 0 => depth -= 1
      ['\'', ..] if depth == 0 => match quotes.role_in_type(text[start..at], after: rest[1..]) {
        :opens_literal => at += rest[1..].find('\'').map(size => size + 1) else 0
        :closes_type => is_closed = true
        :other => {}
      }
      // These marks come in pairs, around the whole type or around a string in it.
      ['"' | '`', ..] => {
        if at == start { is_closed = true }
        at += (tokens.literal_size(rest) else break) - 1
      }
      _ => {}
    }

    at += 1
  }

  Span { start, end: text.size }
}
