// rustc may write one trait object as `dyn A`, and as `(dyn A + 'static)` on the other side of a
// comparison. Here the parentheses and the lifetime are called its bound.
import ./tokens
import ./tree { Id, Tree }
import ./view { View }

const opening = "(dyn "

// Says whether the parenthesis at `at` is around a trait object, and not a function's parameters.
pub fn opens_at(text: [u8], at: Size) -> Bool {
  text[at..].starts_with(opening) and (at == 0 or not tokens.is_word_byte(text[at - 1]))
}

// Finds the start of the ` + 'static)` that `text` ends with.
fn closing_start(text: [u8]) -> Size? {
  inside = try text.strip_suffix(")")
  mark = try inside.find_last_where(byte => not tokens.is_word_byte(byte))
  (try inside[..mark + 1].strip_suffix(" + '")).size
}

// Puts spaces in place of the bounds.
pub fn blanked(text: [u8]) -> List<u8> {
  var shown = copy text
  for at, byte in text {
    if byte == '(' and opens_at(text, at) { shown[at] = ' ' }
    if byte == ')' and closing_start(text[..at + 1]) is some(start) {
      for edit each in shown[start..at + 1] { each = ' ' }
    }
  }

  shown
}

fn is_bounded(tree: Tree, id: Id) -> Bool {
  text = tree.text_of(id)
  text.starts_with(opening)
    and tree.nodes[id].children.size == 1
    and closing_start(text) is not none
}

// Keeps an argument's bounds in view, and returns the names and brackets in and beside them.
pub fn look_past(edit view: View, tree: Tree, argument: Id) -> List<Id> {
  var parts = List<Id>()
  tree.walk([argument], id => {
    enters = tree.nodes[id].kind is :phrase or is_bounded(tree, id)
    if enters { view.keep(tree, id) } else { parts.push(id) }
    enters
  })

  parts
}

// Says whether one of two arguments has a bound where the other has none.
pub fn is_one_sided(tree: Tree, left: Id, right: Id) -> Bool {
  has_extra(tree, left, right) or has_extra(tree, right, left)
}

fn has_extra(tree: Tree, id: Id, other: Id) -> Bool {
  if not has_within(tree, id, depth: if tree.nodes[id].kind is :phrase { 1 } else { 0 }) {
    return false
  }

  // The other's bound may be on a later object, as in `&dyn Fn() -> &(dyn A + 'a)`. Or it may be on
  // the same one, in a wrapper such as `&Box<…>`.
  plain_count(tree, other) > plain_count(tree, id) or not has_within(tree, other, depth: 2)
}

fn has_within(tree: Tree, id: Id, depth: Size) -> Bool {
  is_bounded(tree, id)
    or (depth > 0 and tree.nodes[id].children.any(child => has_within(tree, child, depth - 1)))
}

// Counts an argument's trait objects that are in no brackets.
fn plain_count(tree: Tree, id: Id) -> Int {
  node = tree.nodes[id]
  tree.gaps(node.span, node.children)
    .sum(gap => tokens.of_type(tree.slice(gap)).count(token => token == "dyn".bytes))
}
