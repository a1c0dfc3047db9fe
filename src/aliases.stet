// The aliases of one error, and text that's written with them. Callers only suggest where an alias
// might go. It's looked up by the very bytes that it would replace, so no suggestion can change
// what the text means.
import ./tokens { Span }

pub type Piece = literal(List<u8>) | alias(Size)

pub type Aliases {
  pub readonly meanings: List<List<u8>> = [],
  // as they're shown, with earlier aliases in them
  pub readonly definitions: List<List<Piece>> = [],
  numbers: Map<List<u8>, Size> = Map(),
}
  claim @definitions.size == @meanings.size
  claim every meaning, number in @numbers {
    number < @meanings.size and @meanings[number] == meaning
  }
  // No text is defined twice.
  claim every number, meaning in @meanings { @numbers.get(meaning) == number }
  // A definition uses only the aliases above it, and expands to exactly what its alias stands for.
  claim every number, definition in @definitions {
    only_uses(definition, number) and expansion(definition, @meanings) == @meanings[number]
  }

spec fn only_uses(pieces: [Piece], count: Int) -> Bool {
  every piece in pieces {
    if piece is :alias(number) { number < count }
  }
}

spec fn expansion(pieces: [Piece], meanings: [List<u8>]) -> [u8] {
  last = pieces.last() else return []
  expansion(pieces[..pieces.size - 1], meanings) + meaning_of(last, meanings)
}

spec fn meaning_of(piece: Piece, meanings: [List<u8>]) -> [u8] {
  match piece {
    :literal(text) => text
    :alias(number) => if number < meanings.size { meanings[number] } else { [] }
  }
}

pub fn Aliases.new() -> Aliases { Aliases {} }

// Writes `text[whole]` with an alias for each of `parts` that has one. The parts are in order, and
// don't overlap.
pub fn Aliases.abbreviate(self, text: [u8], whole: Span, parts: [Span]) -> List<Piece> {
  require whole.end <= text.size

  claim only_uses(result, @meanings.size)
  claim expansion(result, @meanings) == text[whole.start..whole.end]

  var pieces = List<Piece>(), at = whole.start
  for part in parts {
    invariant expansion(pieces, @meanings) == text[whole.start..at]

    if part.start < at or part.end > whole.end { panic("the parts are out of order") }
    number = @numbers.get(text[part.start..part.end]) else continue
    pieces.push(:literal(text[at..part.start]))
    pieces.push(:alias(number))
    at = part.end
  }

  pieces.push(:literal(text[at..whole.end]))
  pieces
}

// Gives `text[whole]` the next alias, unless it has one. Its definition may use those of `parts`.
pub fn Aliases.define(edit self, text: [u8], whole: Span, parts: [Span]) {
  require whole.end <= text.size

  claim @meanings.has(text[whole.start..whole.end])

  // Earlier aliases keep their meanings.
  claim @meanings == old @meanings or @meanings == old @meanings + [text[whole.start..whole.end]]

  meaning = text[whole.start..whole.end]
  if @numbers.has(meaning) { return }

  definition = @abbreviate(text, whole, parts)
  @numbers[meaning] = @meanings.size
  @meanings.push(meaning)
  @definitions.push(definition)
}

// Returns `$`, or as many of them as it takes for no alias to look like something in `text`.
pub fn unused_sigil(text: [u8]) -> Text {
  var longest = 0, run = 0
  for byte in text {
    if byte.is_digit() { longest = max(longest, run) }
    run = if byte == '$' { run + 1 } else { 0 }
  }

  "$".repeat(longest + 1)
}

pub fn print(edit out: List<u8>, pieces: [Piece], sigil: Str) {
  for piece in pieces {
    match piece {
      :literal(text) => out.extend(text)
      :alias(number) => out.extend("{sigil}{number + 1}")
    }
  }
}

pub fn Aliases.print_definitions(self, edit out: List<u8>, sigil: Str, line_break: Str) {
  for number, definition in @definitions {
    out.extend("let ")
    print(edit out, [:alias(number), :literal(" = ".bytes)], sigil)
    print(edit out, definition, sigil)
    out.extend(line_break)
  }
}
