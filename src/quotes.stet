// Finds the texts that a line quotes by `‘…’` or `'…'`.
import ./tokens { Span }

type Quote = closed | curly(start: Size) | straight(start: Size)

const octal_digits = ascii_set("01234567")

// Returns them in order, without their quotation marks. A mark that's never closed is passed over.
pub fn in_line(line: [u8]) -> List<Span> {
  var found = List<Span>(), quote = Quote.closed, previous = tokens.Kind.space, at = 0
  while at < line.size {
    token = character_at(line, at) else tokens.token_at(line, at, in_type: false)
    mark = line[at..token.end]
    if mark == "‘".bytes {
      quote = :curly(token.end)
    } else if mark == "’".bytes and quote is :curly(start) {
      found.push(Span { start, end: at })
      quote = :closed
    } else if mark == "'".bytes and quote is not :curly(_) {
      if quote is :straight(start) and previous is not :space {
        found.push(Span { start, end: at })
        quote = :closed
      } else if previous is not :word {
        quote = :straight(token.end)
      }
    }

    previous = token.kind
    at = token.end
  }

  found
}

// Matches a character as GCC writes it, such as `'a'`, `'\''` or `'\012'`.
fn character_at(line: [u8], at: Size) -> tokens.Token? {
  if line[at] != '\'' or not tokens.may_start_literal(line, at) { return none }

  closer = match line[at + 1..] {
    ['\\', '0'..='7', ..] => line.skip(at + 2, octal_digits)
    ['\\', ..] => at + 3
    _ => at + 2
  }

  // The `' '` in `'operator<' 'f()'` isn't one.
  is_before_word = line.get(closer + 1) is some(next) and next.is_letter()
  if line.get(closer) != '\'' or is_before_word { return none }
  tokens.Token { kind: :other, end: closer + 1 }
}
