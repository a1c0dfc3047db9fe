// rustc may write one trait object as `dyn A`, and as `(dyn A + 'static)` on the other side of a
// comparison. Here the parentheses and the lifetime are called its bound.
import ./tokens
import ./tree { Id, Tree }

const opening = "(dyn "

// Says whether the parenthesis at `at` is around a trait object, and not a function's parameters.
pub fn opens_at(text: [u8], at: Size) -> Bool {
  text[at..].starts_with(opening) and (at == 0 or not tokens.is_word_byte(text[at - 1]))
}

// Finds the start of the ` + 'static)` that `text` ends with.
fn closing_start(text: [u8]) -> Size? {
  inside = try text.strip_suffix(")")
  mark = try inside.find_last_where(byte => not tokens.is_word_byte(byte))
  (try inside[..mark + 1].strip_suffix(" + '")).size
}

// Puts spaces in place of the bounds.
pub fn blanked(text: [u8]) -> List<u8> {
  var shown = copy text
  for at, byte in text {
    if byte == '(' and opens_at(text, at) { shown[at] = ' ' }
    if byte == ')' and closing_start(text[..at + 1]) is some(start) {
      for edit each in shown[start..at + 1] { each = ' ' }
    }
  }

  shown
}

pub fn is_bounded(tree: Tree, id: Id) -> Bool {
  text = tree.text_of(id)
  text.starts_with(opening)
    and tree.nodes[id].children.size == 1
    and closing_start(text) is not none
}
