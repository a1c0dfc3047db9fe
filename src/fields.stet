// Finds the fields of TypeScript's objects, which are paired by name.
import ./tokens
import ./tree { Id, Tree }

// What a field starts with. Its `size` runs up to the colon, or to a method's brackets.
pub data Label { name: List<u8>, size: Size }

// Reads the start of `readonly to?: A`, `"a-b": A`, `[key: string]: A`, `f<T>(): A` or `(): A`.
pub fn label_of(text: [u8]) -> Label? {
  start = text.trim_start().strip_prefix("readonly ") else text.trim_start()
  (name, after) = try cut_name(start)
  rest = after.strip_prefix("?") else after
  if rest is not [':' | '(' | '<', ..] or rest.starts_with("::") { return none }
  Label { name, size: text.size - rest.size }
}

fn cut_name(text: [u8]) -> ([u8], [u8])? {
  match text {
    ['"' | '\'', ..] => {
      size = if text[0] == '"' {
        try tokens.literal_size(text)
      } else {
        2 + try text[1..].find('\'')
      }

      (text[1..size - 1], text[size..])
    }
    ['[', ..] => {
      size = 2 + try text[1..].find_where(byte => byte is '[' | ']')

      // What `[key: string]` or `[K in Keys]` calls its key doesn't matter.
      start = text[..size].find(':') else text[..size].find_bytes(" in ") else 0
      (text[start..size], text[size..])
    }
    _ => {
      size = try text.find_where(byte => not tokens.is_word_byte(byte) and byte is not ' ' | '#')
      (text[..size].trim_end(), text[size..])
    }
  }
}

// With no space after the brace, `f(` starts one of Go's methods or a C++ expression.
pub fn starts_object(text: [u8]) -> Bool {
  inside = text.strip_prefix("\{") else return false
  label_of(inside) is some(label) and (inside[0] == ' ' or inside[label.size] == ':')
}

// The names and brackets in each field, in the order that the fields are written.
type Fields = Map<List<u8>, List<Id>>

// Returns none unless `items` are what's between an object's braces.
fn of(tree: Tree, items: [Id]) -> Fields? {
  first = tree.nodes[try items.first()]
  brace = tree.text[..first.span.start].trim_end().size - 1
  if first.kind is not :phrase or not starts_object(tree.text[brace..]) { return none }

  var found: Fields = Map(), name = List<u8>()
  for item in items {
    node = tree.nodes[item]
    parts: List<Id> = if node.kind is :phrase { node.children } else { [item] }
    for index, gap in tree.gaps(node.span, parts) {
      for start in field_starts(tree.slice(gap), is_first: index == 0) {
        label = label_of(tree.text[gap.start + start..node.span.end]) else continue
        name = label.name
        _ = found.get_or_insert(name, [])
      }

      if parts.get(index) is some(part) { found.get_or_insert(name, []).push(part) }
    }
  }

  found
}

fn field_starts(text: [u8], is_first: Bool) -> List<Size> {
  var starts: List<Size> = if is_first { [0] } else { [] }, at = 0
  while tokens.next_in_type(text, at) is some(token) {
    if text[token.start] == ';' { starts.push(token.end) }
    at = token.end
  }

  starts
}

// Says whether two nodes are objects that don't have the same fields in the same order.
pub fn are_out_of_step(tree: Tree, left: Id, right: Id) -> Bool {
  of(tree, tree.nodes[left].children) is some(lefts)
    and of(tree, tree.nodes[right].children) is some(rights)
    and lefts.keys() != rights.keys()
}

// Takes the insides of two objects, and returns what each field has on either side.
pub fn pairs(tree: Tree, left_items: [Id], right_items: [Id]) -> List<(List<Id>, List<Id>)>? {
  (lefts, rights) = (try of(tree, left_items), try of(tree, right_items))
  names = lefts.keys() + rights.keys().filter(name => not lefts.has(name))
  names.map(name => (parts_of(lefts, name), parts_of(rights, name)))
}

fn parts_of(found: Fields, name: [u8]) -> List<Id> { found.get(name) else return [] }

// In `f?(a: A)`, the `?` keeps the method's name out of the head that `f(a: A)` has.
pub fn are_optional_method(tree: Tree, left: Id, right: Id) -> Bool {
  [left, right].all(id => tree.head_of(id).ends_with("("))
    and [left, right].any(id => tree.text[..tree.nodes[id].head.end].ends_with("?("))
}
