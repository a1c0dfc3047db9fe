// Finds the qualified names in a line, such as `std::byte`, `java.util.Map` or just `Key`. What's
// in a string or a file name isn't one, and nor is what follows `::` or a dot.
import ./file_names
import ./spans { Span, span_around }
import ./tokens { Kind }

type Token { kind: Kind, span: Span }

// `bracketed` are the line's outermost names, and `quoted` are its quoted texts, both in order.
pub fn in_line(line: [u8], bracketed: [Span], quoted: [Span]) -> List<Span> {
  found = tokens_of(line, bracketed, quoted)
  paths = paths_in(line, found)
  var names = List<Span>()
  for index, token in found {
    if token.kind is not :word or line[token.span.start].is_digit() { continue }
    if continues_name(line, found[..index], token) or token.span.starts_in(paths) { continue }

    var last = index
    while last + 2 < found.size
        and found[last + 1].kind is :joiner
        and found[last + 2].kind is :word {
      last += 2
    }

    names.push(Span { start: token.span.start, end: found[last].span.end })
  }

  names
}

// A string is one token, and a color code is none.
fn tokens_of(line: [u8], bracketed: [Span], quoted: [Span]) -> List<Token> {
  var found = List<Token>(), at = 0
  while at < line.size {
    in_type = span_around(at, bracketed) else span_around(at, quoted)
    token = match in_type {
      some(span) => token_in_type(line[..span.end], at)
      none => tokens.token_at(line, at, in_type: false)
    }

    if line[at] != tokens.escape {
      found.push(Token { kind: token.kind, span: Span { start: at, end: token.end } })
    }

    at = token.end
  }

  found
}

// Unlike the parser, this knows the strings in `L"…"` and `'"…" | B'`. An escaped mark begins none.
fn token_in_type(text: [u8], at: Size) -> tokens.Token {
  may_be_string = text[at] == '"' and text[..at].last() != '\\'
  if may_be_string and tokens.literal_size(text[at..]) is some(size) {
    return tokens.Token { kind: :other, end: at + size }
  }

  tokens.token_at(text, at, in_type: true)
}

fn continues_name(line: [u8], before: [Token], word: Token) -> Bool {
  previous = before.last() else return false
  match previous.kind {
    :joiner => not line[..previous.span.end].ends_with("..")  // Go has `func(...model.User)`.
    :word => previous.span.end < word.span.start              // A color code splits one word.
    _ => false
  }
}

fn paths_in(line: [u8], found: [Token]) -> List<Span> {
  runs = found.split_where(token => {
    token.kind is not :word | :joiner and not file_names.is_separator(line[token.span.start])
  })

  runs.filter_map(run => {
    span = Span { start: (try run.first()).span.start, end: (try run.last()).span.end }
    if file_names.is_at(line, span) { span } else { none }
  })
}
