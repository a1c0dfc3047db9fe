// The aliases of one error, and text that's printed with them. Callers only suggest where an alias
// might go. It's looked up by the very bytes that it would replace, so no suggestion can change
// what the text means.
import ./notation { alias, expansion, is_plain }
import ./spans { Span }

pub type Aliases {
  pub readonly dollars: Size,
  pub readonly meanings: List<List<u8>> = [],
  // as they're printed, with earlier aliases in them
  pub readonly definitions: List<List<u8>> = [],
  numbers: Map<List<u8>, Size> = Map(),
}
  claim @definitions.size == @meanings.size
  claim every meaning, number in @numbers {
    number < @meanings.size and @meanings[number] == meaning
  }
  // No text is defined twice.
  claim every number, meaning in @meanings { @numbers.get(meaning) == number }
  // A definition uses only the aliases above it, and expands to exactly what its alias stands for.
  claim every number, definition in @definitions {
    expansion(definition, @dollars, @meanings[..number]) == @meanings[number]
  }

// The lines that define the first `count` aliases, each once and in order.
spec fn Aliases.heading(self, count: Int, line_break: Str) -> [u8] {
  decreases count

  definition = @definitions.get(count - 1) else return []
  @heading(count - 1, line_break)
    + "let ".bytes
    + alias(count, @dollars)
    + " = ".bytes
    + definition
    + line_break.bytes
}

// Says whether `output` defines all these aliases, and then goes on with what expands to `text`.
pub spec fn Aliases.reads_back(self, output: [u8], text: [u8], line_break: Str) -> Bool {
  heading = @heading(@definitions.size, line_break)
  heading.size <= output.size
    and output[..heading.size] == heading
    and expansion(output[heading.size..], @dollars, @meanings) == text
}

pub fn Aliases.new(dollars: Size) -> Aliases { Aliases { dollars } }

// Writes `text[whole]` with an alias for each of `parts` that has one. The parts are in order, and
// don't overlap.
fn Aliases.abbreviate(self, text: [u8], whole: Span, parts: [Span]) -> List<u8> {
  require whole.end <= text.size
  proved require is_plain(text, @dollars)

  claim expansion(result, @dollars, @meanings) == text[whole.start..whole.end]

  var out = List<u8>(), at = whole.start
  for part in parts {
    invariant expansion(out, @dollars, @meanings) == text[whole.start..at]
    invariant out.is_empty() or at == whole.end or not '0' <= text[at] <= '9'

    if part.start < at or part.end > whole.end { panic("the parts are out of order") }
    number = @numbers.get(text[part.start..part.end]) else continue

    // A digit after an alias would pass for part of its number.
    if part.end < whole.end and text[part.end].is_digit() { continue }

    proof notation.plain_reads_back(out, text[at..part.start], @dollars, @meanings)
    out.extend(text[at..part.start])
    proof notation.alias_reads_back(out, number + 1, @dollars, @meanings)
    notation.write_alias(edit out, number + 1, @dollars)
    at = part.end
  }

  // The rest of the text has nothing like an alias in it.
  proof notation.part_is_plain(text, at, whole.end, @dollars)

  // So it reads back as itself.
  proof notation.plain_reads_back(out, text[at..whole.end], @dollars, @meanings)
  out.extend(text[at..whole.end])
  out
}

// Gives `text[whole]` the next alias, unless it has one. Its definition may use those of `parts`.
pub fn Aliases.define(edit self, text: [u8], whole: Span, parts: [Span]) {
  require whole.end <= text.size
  proved require is_plain(text, @dollars)

  claim @meanings.has(text[whole.start..whole.end])

  // Earlier aliases keep their meanings.
  claim @meanings == old @meanings or @meanings == old @meanings + [text[whole.start..whole.end]]

  meaning = text[whole.start..whole.end]
  if @numbers.has(meaning) { return }

  definition = @abbreviate(text, whole, parts)
  @numbers[meaning] = @meanings.size
  @meanings.push(meaning)
  @definitions.push(definition)
}

// Prints the definitions, and then `text` with an alias for each of `parts` that has one.
pub fn Aliases.print(self, text: [u8], parts: [Span], line_break: Str) -> List<u8> {
  proved require is_plain(text, @dollars)

  claim @reads_back(result, text, line_break)

  var out = List<u8>()
  for index, definition in @definitions {
    invariant out == @heading(index, line_break)

    out.extend("let ")
    notation.write_alias(edit out, index + 1, @dollars)
    out.extend(" = ")
    out.extend(definition)
    out.extend(line_break)
  }

  out + @abbreviate(text, Span { start: 0, end: text.size }, parts)
}
