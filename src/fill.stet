// Puts the values of GCC's `[with …]` clauses into their signatures. The error is then shortened as
// if the compiler had written it that way.
import ./changed
import ./clauses { Clause }
import ./defaults { Table }
import ./edits { Edit, apply }
import ./entries { Chosen }
import ./lines
import ./message
import ./quotes
import ./spans { Span }
import ./tokens

const max_growth = 10  // how many times as long filling may make a quoted text

pub fn error(text: [u8], known: Table) -> List<u8> {
  var edits = List<Edit>()
  for span in quoted_texts(text) {
    if quoted(text[span.start..span.end], known) is some(filled) {
      edits.push(Edit { span, text: filled })
    }
  }

  apply(text, edits)
}

pub fn would_change(text: [u8]) -> Bool { error(text, Table.new()) != text }

// Finds the quoted texts that may be filled, which are those where a type may be shortened.
fn quoted_texts(text: [u8]) -> List<Span> {
  var found = List<Span>()
  if not text.contains(clauses.opening) { return found }

  for line in message.read(text).lines {
    body = text[line.body.start..line.body.end]
    offset = lines.message_start(body, line.role) else continue
    shift = line.body.start + offset
    for span in quotes.in_line(body[offset..]) { found.push(span.moved(shift)) }
  }

  found
}

// Returns none if the text is left alone.
fn quoted(text: [u8], known: Table) -> List<u8>? {
  if text.has(tokens.escape) { return none }

  clause = try clauses.read(text)
  chosen = entries.to_fill(clause)
  staying = entries.staying(clause, chosen)

  // It's measured before it's made, since it could grow with the square of the text's size.
  size = clauses.written(clause.signature, staying.map(entry => entry.written(entry.left))).size
    + growth(clause.signature, clause, chosen)
    + staying.sum(entry => growth(entry.left, clause, chosen))
  if size > max_growth * text.size { return none }

  listed = staying.filter_map(entry => {
    left = filled_part(entry.left, clause, chosen, known)
    if left == entry.value { none } else { entry.written(left) }
  })

  clauses.written(filled_part(clause.signature, clause, chosen, known), listed)
}

// A use of a name that's filled in, and the value of that name.
type Use { span: Span, value: [u8], needs_space: Bool }

fn uses_in(text: [u8], clause: Clause, chosen: Chosen) -> List<Use> {
  proved require entries.is_unmixed(chosen, clause)

  // Only a chosen name is replaced, and by the value that the clause gives that very name.
  claim every use in result {
    use.span.end <= text.size
      and chosen.has(text[use.span.start..use.span.end])
      and every entry in clause.entries {
        if entry.name is some(name) and name == text[use.span.start..use.span.end] {
          use.value == entry.value
        }
      }
  }

  // None of its uses is left out.
  claim if entries.words(text) returns words {
    every word in words {
      if word.end <= text.size and chosen.has(text[word.start..word.end]) {
        any use in result { use.span == word }
      }
    }
  }

  var found = List<Use>()
  for span in entries.words(text) {
    index = chosen.get(text[span.start..span.end]) else continue
    value = clause.entries[index].value
    found.push(Use { span, value, needs_space: value.ends_with(">") and text.get(span.end) == '>' })
  }

  found
}

fn Use.gap(self) -> [u8] {
  if @needs_space { " " } else { "" }
}

fn Use.growth(self) -> Int { @value.size + @gap().size - @span.size() }

fn growth(text: [u8], clause: Clause, chosen: Chosen) -> Int {
  proved require entries.is_unmixed(chosen, clause)

  uses_in(text, clause, chosen).sum(use => use.growth())
}

// Fills a signature or a LEFT, and removes the defaults of the names that this changes.
fn filled_part(text: [u8], clause: Clause, chosen: Chosen, known: Table) -> List<u8> {
  proved require entries.is_unmixed(chosen, clause)

  found = uses_in(text, clause, chosen)
  changed.without_defaults(with_values(text, found), spans_once_filled(found), known)
}

fn with_values(text: [u8], found: [Use]) -> List<u8> {
  apply(text, found.map(use => Edit { span: use.span, text: concat([use.value, use.gap()]) }))
}

fn spans_once_filled(found: [Use]) -> List<Span> {
  var spans = List<Span>(), shift = 0
  for use in found {
    start = use.span.start + shift
    spans.push(Span { start, end: start + use.value.size })
    shift += use.growth()
  }

  spans
}
