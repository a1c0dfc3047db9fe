// Reads a quoted text of GCC's that goes `SIGNATURE [with LEFT = VALUE; LEFT = VALUE]`.
import ./brackets
import ./tokens

pub const opening = " [with "

// Each of these texts has balanced brackets.
pub data Clause { signature: [u8], entries: List<Entry> }
pub data Entry { left: [u8], name: [u8]?, value: [u8] }

// Returns none if there's no clause at the end, an entry is malformed or brackets are unbalanced.
pub fn read(quoted: [u8]) -> Clause? {
  if not quoted.ends_with("]") { return none }

  opener = try (try brackets.outline(quoted)).find_last('[')
  signature = try quoted[..opener].strip_suffix(" ")
  listed = try quoted[signature.size..quoted.size - 1].strip_prefix(opening)
  var entries = List<Entry>()
  for entry in try split_outside_brackets(listed, "; ") {
    [left, value] = (try split_outside_brackets(entry, " = ")) else return none
    if left.trim().is_empty() or value.trim().is_empty() { return none }
    entries.push(Entry { left, name: name_in(left), value })
  }

  Clause { signature, entries }
}

fn split_outside_brackets(text: [u8], separator: Str) -> List<[u8]>? {
  outline = try brackets.outline(text)
  var parts = List<[u8]>(), start = 0
  for part in outline.split_bytes(separator) {
    parts.push(text[start..start + part.size])
    start += part.size + separator.size
  }

  parts
}

fn name_in(left: [u8]) -> [u8]? {
  last = left[(left.find_last(' ') else -1) + 1..]
  if not last.is_empty() and last.all(tokens.is_word_byte) { last } else { none }
}

pub fn Entry.written(self, left: [u8]) -> List<u8> { concat([left, " = ", @value]) }

// Writes a signature, and its clause if that has any entries.
pub fn written(signature: [u8], entries: [List<u8>]) -> List<u8> {
  if entries.is_empty() { return signature }
  concat([signature, opening, entries.join("; ".bytes), "]"])
}
