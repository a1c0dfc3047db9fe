// Finds where a message sets one type against another, from the words around them.
import ./file_names
import ./message { Line, Message }
import ./partners { Side }
import ./quotes
import ./sentence { Sentence }
import ./spans { Span }
import ./tokens
import ./tree { Id, Tree }
import ./wordings

// A side can have several names, as in `(Vec<A>, Vec<B>)`, or none, as in `int`.
pub data Comparison {
  left: List<Id>,
  right: List<Id>,
  partners: List<(Id, Id)>,  // the names that stand in the same position on each side
  texts: (Span, Span),       // each side with the text around its names
  last_line: Size,
}

// Outside the listed wordings, a line only compares types if one of its words starts like this.
const cue_stems: List<Text> = [
  "expect", "found", "actual", "have", "want", "required:", "convert", "conversion", "assign",
  "initializ", "bind", "operand", "conflicting", "incompatible", "mismatch", "cannot", "passing",
]

// One of these stands between the two sides.
const pivots: List<Text> = [
  "expected", "found", "actual", "got", "but", "to", "from", "as", "and", "with", "vs",
]

// A line that starts with one of these holds the second side of the line above.
const second_line_starts: List<Text> = [
  "expected", "found", "actual", "got", "but", "want", "required",
]

pub fn find(parsed: Message) -> List<Comparison> {
  var found = List<Comparison>()
  var unpaired: List<Id>? = none  // what the line above left without a second side
  for index, line in parsed.lines {
    above = unpaired.take()
    if line.names.is_empty() { continue }

    gaps = words_between_names(parsed.tree, line)
    is_continued = above is not none and continues_line_above(gaps[0])
    has_cue =
      file_names.words_after(gaps[0]).any(is_cue) or gaps[1..].any(words => words.any(is_cue))
    may_compare = is_continued or has_cue or gaps.any(words => words.any(wordings.is_keyword))
    if not may_compare { continue }

    Reading { sides, extents, has_plain_side } = read_sides(parsed.tree, line, gaps)
    if sides is [right] and is_continued and above is some(left) {
      found.push(between(parsed, left, right, first_line: index - 1, last_line: index))
    } else if has_cue or extents is not none {
      if sides is [left] {
        unpaired = left
        if has_plain_side { found.push(between(parsed, left, [], index, index)) }
      }

      for at in 1..sides.size {
        found.push(between(parsed, sides[at - 1], sides[at], index, index, extents))
      }
    }
  }

  found
}

fn between(
  parsed: Message,
  left: [Id],
  right: [Id],
  first_line: Size,
  last_line: Size,
  extents: (Span, Span)? = none,
) -> Comparison {
  a = Side { line: parsed.lines[first_line], names: left, extent: extents.map(both => both.0) }
  b = Side { line: parsed.lines[last_line], names: right, extent: extents.map(both => both.1) }
  texts = (a.text(parsed.tree), b.text(parsed.tree))
  Comparison { left, right, partners: partners.find(parsed.tree, a, b), texts, last_line }
}

type Reading {
  sides: List<List<Id>>,
  extents: (Span, Span)? = none,  // where the two types are, in a listed wording
  has_plain_side: Bool = false,   // whether the only side is set against a type without brackets
}

fn read_sides(tree: Tree, line: Line, gaps: [Words]) -> Reading {
  if not gaps.any(words => words.any(needs_sentence)) {
    return Reading { sides: split_at_pivots(line.names, gaps) }
  }

  said = sentence.of(tree, line)
  listed = wordings.find(tree, said)
  sides: List<List<Id>> = match listed {
    some(known) => [known.left, known.right]
    none => split_at_pivots(line.names, gaps)
  }

  typedefs = names_before_akas(said)
  Reading {
    sides: sides.map(side => side.filter(id => not typedefs.has(id))),
    extents: listed?.extents,
    has_plain_side: sides.size == 1 and compares_an_aka(said),
  }
}

// A Sentence takes time to make, and is only of use for an aka or a known wording.
fn needs_sentence(word: List<u8>) -> Bool { word.ends_with("aka") or wordings.is_keyword(word) }

// In `'Row<T>' {aka 'vector<T>'}`, the compiler compares the vector.
fn names_before_akas(said: Sentence) -> Set<Id> {
  var names = Set<Id>(), previous = 0
  for end in said.aka_positions() {
    start = previous + start_of_last_type(said.text[previous..end])
    names.extend(said.names_in(Span { start, end }))
    previous = end
  }

  names
}

// Finds the start of the type that `text` ends with. An old GCC closes the quote after the aka.
fn start_of_last_type(text: [u8]) -> Size {
  is_closed = text.ends_with("'")
  var depth = 0
  for at in reverse 0..text.size - (if is_closed { 1 } else { 0 }) {
    match text[at] {
      ')' | ']' | '}' => depth += 1
      '(' | '[' | '{' if depth > 0 => depth -= 1
      '(' | '[' | '{' | '\'' if depth == 0 => return at
      ' ' if depth == 0 and not is_closed and ends_with_pivot(text[..at]) => return at
      _ => {}
    }
  }

  0
}

fn ends_with_pivot(text: [u8]) -> Bool {
  is_one_of(text[(text.find_last(' ') else -1) + 1..], pivots)
}

// A side without brackets has no name to split at, as in `from 'int' to 'Row' {aka 'vector<T>'}`.
fn compares_an_aka(said: Sentence) -> Bool {
  first_quote = said.text.find_all_bytes("'").first_where(at => quotes.is_mark_at(said.text, at))
    else return false
  last_quote = said.text.find_last('\'') else return false
  not said.aka_positions().is_empty()
    and not said.text.contains(" as 'this' ")  // GCC quotes it, but it isn't a type.
    and said.text[first_quote..last_quote].words().any(word => is_one_of(word, pivots))
}

type Words = List<List<u8>>

fn words_between_names(tree: Tree, line: Line) -> List<Words> {
  tree.gaps(line.body, line.names).map(gap => {
    tokens.without_colors(tree.slice(gap)).words().map(word => word.lower_ascii())
  })
}

fn split_at_pivots(names: [Id], gaps: [Words]) -> List<List<Id>> {
  var sides = List<List<Id>>(), start = 0
  for at in 1..names.size {
    if gaps[at].any(word => is_one_of(word, pivots)) {
      sides.push(names[start..at])
      start = at
    }
  }

  sides.push(names[start..])
  sides
}

fn continues_line_above(words: Words) -> Bool {
  words.first() is some(word) and is_one_of(word, second_line_starts)
}

const punctuation = ascii_set("(),:;.")

fn is_cue(word: List<u8>) -> Bool {
  cue_stems.any(stem => word.trim_start_chars(punctuation).starts_with(stem))
}

fn is_one_of(word: [u8], choices: [Text]) -> Bool {
  choices.any(choice => word.trim_chars(punctuation) == choice.bytes)
}
