// Decides which entries of a clause are filled in, and which stay.
import ./brackets { blank }
import ./clauses { Clause, Entry }
import ./file_names
import ./spans { Span }
import ./tokens

// The names that are filled in, each with the position of its entry.
pub type Chosen = Map<List<u8>, Size>

// Says whether the entry at `own` has this name, and no other does.
spec fn is_only(entries: [Entry], name: [u8], own: Size) -> Bool {
  own < entries.size and every index, entry in entries {
    (entry.name is some(other) and other == name) == (index == own)
  }
}

pub spec fn is_unmixed(chosen: Chosen, clause: Clause) -> Bool {
  every name, own in chosen { is_only(clause.entries, name, own) }
}

pub fn to_fill(clause: Clause) -> Chosen {
  claim is_unmixed(result, clause)

  // An entry only goes if its value will be seen in the signature.
  claim if words_of(clause.signature) returns used {
    every name, _ in result { used.has(name) }
  }

  var chosen = candidates(clause)
  needs_whole = clause.entries.map(entry => must_stand_whole(entry.value))

  // The LEFT of an entry that stays is filled too, so a use there may keep another entry.
  var waiting: List<[u8]> = [clause.signature]
  for entry in staying(clause, chosen) { waiting.push(entry.left) }
  while waiting.pop() is some(text) {
    changeable = changeable_part(text)
    for word in words(text) {
      name = text[word.start..word.end]
      index = chosen.get(name) else continue
      if changeable[word.start] == blank or (needs_whole[index] and not is_whole(text, word)) {
        waiting.push(clause.entries[index].left)
        _ = chosen.swap_remove(name)
      }
    }
  }

  chosen
}

pub fn staying(clause: Clause, chosen: Chosen) -> List<Entry> {
  from clause

  claim every entry in clause.entries {
    result.has(entry) != (entry.name is some(name) and chosen.has(name))
  }

  clause.entries.filter(entry => not (entry.name is some(name) and chosen.has(name)))
}

// Finds the entries that can be filled in if each of their uses allows it.
fn candidates(clause: Clause) -> Chosen {
  claim is_unmixed(result, clause)
  claim if words_of(clause.signature) returns used {
    every name, _ in result { used.has(name) }
  }

  names = owners(clause.entries)
  used = words_of(clause.signature)
  declared = words_of(template_heads(clause.signature))
  var chosen = Chosen()
  for name, owner in names {
    index = owner else continue
    value = clause.entries[index].value
    if not used.has(name) or declared.has(name) { continue }
    if is_pack(value) or words_of(value).any(word => names.has(word)) { continue }
    chosen[name] = index
  }

  chosen
}

// Gives each name the position of its entry, or none if it has several.
fn owners(entries: [Entry]) -> Map<List<u8>, Size?> {
  claim every name, owner in result {
    if owner is some(own) { is_only(entries, name, own) }
  }

  var found = Map<List<u8>, Size?>()
  for index, entry in entries {
    invariant every i in 0..index {
      if entries[i].name is some(name) { found.has(name) }
    }

    // A name only keeps its position until a second entry has it.
    invariant every name, owner in found {
      if owner is some(own) { is_only(entries[..index], name, own) }
    }

    name = entry.name else continue
    found[name] = if found.has(name) { none } else { index }
  }

  found
}

// Finds the words that would be uses if they were names: the whole ones that don't follow `::`.
pub fn words(text: [u8]) -> List<Span> {
  var found = List<Span>(), start = 0
  for end in 0..=text.size {
    if end < text.size and tokens.is_word_byte(text[end]) { continue }
    if start < end and not text[..start].ends_with("::") { found.push(Span { start, end }) }
    start = end + 1
  }

  found
}

fn words_of(text: [u8]) -> Set<List<u8>> {
  var found = Set<List<u8>>()
  for word in words(text) { found.add(text[word.start..word.end]) }
  found
}

// Returns the `template<…>` that a signature starts with. A member template may have several.
fn template_heads(signature: [u8]) -> [u8] {
  outline = balanced(brackets.outline(signature))
  var rest = outline[..]
  while rest.strip_prefix("template") is some(after) and after.trim_start() is ['<', ..] {
    rest = after[after.find_or_end('>') + 1..].trim_start()
  }

  signature[..signature.size - rest.size]
}

fn is_pack(value: [u8]) -> Bool {
  value is ['{', ..] and balanced(brackets.outline(value)).find('}') == value.size - 1
}

// With `T = int*`, `const T&` doesn't mean `const int*&`.
fn must_stand_whole(value: [u8]) -> Bool {
  outer = balanced(brackets.blank_inside(value, rest => rest[0] == '<'))
  outer.any(byte => byte is '*' | '&' | '(' | '[')
    or words_of(outer).any(word => word == "const".bytes or word == "volatile".bytes)
}

fn is_whole(text: [u8], word: Span) -> Bool {
  text[..word.start].trim_end().last() is some('<' | '(' | ',')
    and text[word.end..].trim_start().first() is some('>' | ')' | ',')
}

// Blanks out what filling has to leave alone: another clause, whose names are its own, and a file
// name.
fn changeable_part(text: [u8]) -> List<u8> {
  var shown = balanced(brackets.blank_inside(text, rest => rest.starts_with("[with ")))
  for path in file_names.with_line_numbers(text) {
    for edit each in shown[path.start..path.end] { each = blank }
  }

  shown
}

fn balanced(take blanked: List<u8>?) -> List<u8> {
  blanked else panic("each part of a clause has balanced brackets")
}
