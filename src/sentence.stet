// A line reduced to its wording, so that it can be searched. It's in lower case and has no colors,
// each name is a single byte, strings have no words, and every quotation mark is `'`.
import ./message { Line }
import ./quotes
import ./spans { Span }
import ./tokens
import ./tree { Id, Tree }

const blank: u8 = '_'  // stands for a name

pub type Sentence {
  pub readonly text: List<u8>,
  // The same, byte for byte, but with the words of its strings, and with `"` and backticks.
  pub readonly verbatim: List<u8>,
  names: List<Id>,
  positions: List<Size>,  // where each name is in the text
  gaps: List<Span>,       // where the words around the names are in the error
}

pub fn of(tree: Tree, line: Line) -> Sentence {
  var verbatim = List<u8>(), positions = List<Size>()
  gaps = tree.gaps(line.body, line.names)
  for index, gap in gaps {
    if index > 0 {
      positions.push(verbatim.size)
      verbatim.push(blank)
    }

    add_words(edit verbatim, tokens.without_colors(tree.slice(gap)))
  }

  var text = verbatim.replace("`", "'")
  quotes.blank_strings(edit text)  // so that they can't pass for the compiler's words
  Sentence { text: text.replace("\"", "'"), verbatim, names: line.names, positions, gaps }
}

fn add_words(edit text: List<u8>, words: [u8]) {
  var at = 0
  while at < words.size {
    quote_size = tokens.quote_size(words[at..])
    text.push(if quote_size is not none { '\'' } else { words[at].lower_ascii() })
    at += quote_size else 1
  }
}

pub fn Sentence.names_in(self, span: Span) -> [Id] {
  first = @positions.partition_point(at => at < span.start)
  @names[first..@positions.partition_point(at => at < span.end)]
}

// Finds where a part of the sentence is in the error.
pub fn Sentence.source_of(self, tree: Tree, span: Span) -> Span {
  Span { start: @source_position(tree, span.start), end: @source_position(tree, span.end) }
}

fn Sentence.source_position(self, tree: Tree, at: Size) -> Size {
  index = @positions.partition_point(position => position < at)
  gap_start = if index == 0 { 0 } else { @positions[index - 1] + 1 }
  words = tree.slice(@gaps[index])
  plain = tokens.without_colors(words)
  var size = 0
  for _ in gap_start..at { size += tokens.quote_size(plain[size..]) else 1 }
  @gaps[index].start + tokens.size_with_colors(words, size)
}

// Says whether `text` starts with a compiler's explanation of the type before it.
pub fn starts_with_aka(text: [u8]) -> Bool { text is [' ', '{' | '(', 'a', 'k', 'a', ' ', ..] }

pub fn Sentence.aka_positions(self) -> List<Size> {
  var found = List<Size>()
  for at in 0..@text.size {
    if starts_with_aka(@text[at..]) { found.push(at) }
  }

  found
}
