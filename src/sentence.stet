// A line reduced to its wording, so that it can be searched. It's in lower case and has no colors,
// each name is a single byte, and every quotation mark is `'`.
import ./message { Line }
import ./tokens { Span }
import ./tree { Id, Tree }

// This byte starts a color code, so none of the line's own are left.
const name_mark: u8 = 0x1b

pub type Sentence {
  pub readonly text: List<u8>,
  names: List<Id>,
  positions: List<Size>,  // where each name's mark is
}

pub fn of(tree: Tree, line: Line) -> Sentence {
  var text = List<u8>(), positions = List<Size>()
  for index, gap in tree.gaps(line.span, line.names) {
    if index > 0 {
      positions.push(text.size)
      text.push(name_mark)
    }

    add_words(edit text, tokens.without_colors(tree.slice(gap)))
  }

  Sentence { text, names: line.names, positions }
}

fn add_words(edit text: List<u8>, words: [u8]) {
  var at = 0
  while at < words.size {
    quote_size = tokens.quote_size(words[at..])
    is_quote = quote_size is not none or words[at] is '"' | '`'
    text.push(if is_quote { '\'' } else { words[at].lower_ascii() })
    at += quote_size else 1
  }
}

pub fn Sentence.names_in(self, span: Span) -> [Id] {
  first = @positions.partition_point(at => at < span.start)
  @names[first..@positions.partition_point(at => at < span.end)]
}

// Says whether `text` starts with a compiler's explanation of the type before it.
pub fn starts_with_aka(text: [u8]) -> Bool { text is [' ', '{' | '(', 'a', 'k', 'a', ' ', ..] }

pub fn Sentence.aka_positions(self) -> List<Size> {
  var found = List<Size>()
  for at in 0..@text.size {
    if starts_with_aka(@text[at..]) { found.push(at) }
  }

  found
}
