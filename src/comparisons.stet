// Finds where a message sets one type against another, from the words around them.
import ./message { Line, Message }
import ./tokens
import ./tree { Id, Tree }

// A side can have several names, as in `'Index' (aka 'map<K, V>')` or `(Vec<A>, Vec<B>)`.
pub data Comparison { left: List<Id>, right: List<Id>, last_line: Size }

// A line only compares types if one of its words starts like this.
const cue_stems: List<Text> = [
  "expect", "found", "actual", "have", "want", "required:", "convert", "conversion", "assign",
  "initializ", "bind", "operand", "conflicting", "incompatible", "mismatch", "cannot", "passing",
]

// One of these stands between the two sides.
const pivots: List<Text> = [
  "expected", "found", "actual", "got", "but", "to", "from", "as", "and", "with", "vs",
]

// A line that starts with one of these holds the second side of the line above.
const second_line_starts: List<Text> = [
  "expected", "found", "actual", "got", "but", "want", "required",
]

pub fn find(parsed: Message) -> List<Comparison> {
  var found = List<Comparison>()
  var unpaired = List<Id>()  // what the line above left without a second side
  for index, line in parsed.lines {
    above = replace(edit unpaired, [])
    if line.names.is_empty() { continue }

    gaps = words_between_names(parsed.tree, line)
    sides = split_at_pivots(line.names, gaps)
    if sides.size == 1 and not above.is_empty() and continues_line_above(gaps[0]) {
      found.push(Comparison { left: above, right: line.names, last_line: index })
    } else if gaps.any(words => words.any(is_cue)) {
      if sides.size == 1 { unpaired = line.names }
      for at in 1..sides.size {
        found.push(Comparison { left: sides[at - 1], right: sides[at], last_line: index })
      }
    }
  }

  found
}

type Words = List<List<u8>>

fn words_between_names(tree: Tree, line: Line) -> List<Words> {
  tree.gaps(line.span, line.names).map(gap => {
    tokens.without_colors(tree.slice(gap)).words().map(word => word.lower_ascii())
  })
}

fn split_at_pivots(names: [Id], gaps: [Words]) -> List<List<Id>> {
  var sides = List<List<Id>>(), start = 0
  for at in 1..names.size {
    if gaps[at].any(word => is_one_of(word, pivots)) {
      sides.push(names[start..at])
      start = at
    }
  }

  sides.push(names[start..])
  sides
}

fn continues_line_above(words: Words) -> Bool {
  words.first() is some(word) and is_one_of(word, second_line_starts)
}

const punctuation = ascii_set("(),:;.")

fn is_cue(word: List<u8>) -> Bool {
  cue_stems.any(stem => word.trim_start_chars(punctuation).starts_with(stem))
}

fn is_one_of(word: [u8], choices: [Text]) -> Bool {
  choices.any(choice => word.trim_chars(punctuation) == choice.bytes)
}
