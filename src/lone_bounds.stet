// A lone bound is one that just one side of a comparison has, as in `(dyn A + 'static)` against
// `dyn A`. It's seldom the real mismatch. So the sides are lined up as if it weren't there, and
// it's only named if nothing else differs. It always stays in view.
import ./bounds
import ./comparisons { Comparison }
import ./pairs { Pair }
import ./placeholders
import ./tokens
import ./tree { Id, Tree }
import ./view { View }

// The pairs with a lone bound that were met in one comparison, apart from those inside another.
pub type LoneBounds { outermost: List<Pair> = [] }

pub fn LoneBounds.new() -> LoneBounds { LoneBounds {} }

// Returns the pair as it is, unless it has a lone bound. Then it returns a phrase for each side,
// with the same text, and the children that it would have with no bounds. A pair has to come here
// before those that are inside it, and they before any other.
pub fn LoneBounds.set_aside(edit self, edit view: View, edit tree: Tree, pair: Pair) -> Pair {
  if not is_one_sided(tree, pair.left, pair.right) { return pair }

  lefts = look_past(edit view, tree, pair.left)
  rights = look_past(edit view, tree, pair.right)
  span = tree.nodes[pair.left].span
  plain = Pair {
    left: tree.add_phrase(span, lefts),
    right: tree.add_phrase(tree.nodes[pair.right].span, rights),
    place: pair.place,
  }

  is_inner = @outermost.last() is some(outer) and span.starts_in([tree.nodes[outer.left].span])
  if not is_inner { @outermost.push(plain) }
  plain
}

// Returns the pairs to name, if lining up the comparison found no difference.
pub fn LoneBounds.to_name(self, tree: Tree, comparison: Comparison) -> List<Pair> {
  // Any that are out of step part ways at a placeholder.
  found = @outermost.filter(pair => pair.is_in_step(tree))
  if found.is_empty() or differ_beyond_bounds(tree, comparison) { [] } else { found }
}

// This also sees a difference that no name is around, as in `fn(A<x>) -> u8` and `fn(A<x>) -> u16`.
fn differ_beyond_bounds(tree: Tree, comparison: Comparison) -> Bool {
  (left, right) = (tree.slice(comparison.texts.0), tree.slice(comparison.texts.1))
  tokens.of_type(bounds.blanked(left)) != tokens.of_type(bounds.blanked(right))
    and not placeholders.may_explain(left, right)
}

// Keeps an argument's bounds in view, and returns the names and brackets in and beside them.
pub fn look_past(edit view: View, tree: Tree, argument: Id) -> List<Id> {
  var parts = List<Id>()
  tree.walk([argument], id => {
    enters = tree.nodes[id].kind is :phrase or bounds.is_bounded(tree, id)
    if enters { view.keep(tree, id) } else { parts.push(id) }
    enters
  })

  parts
}

// Says whether one of two arguments has a bound where the other has none.
pub fn is_one_sided(tree: Tree, left: Id, right: Id) -> Bool {
  has_extra(tree, left, right) or has_extra(tree, right, left)
}

fn has_extra(tree: Tree, id: Id, other: Id) -> Bool {
  if not has_within(tree, id, depth: if tree.nodes[id].kind is :phrase { 1 } else { 0 }) {
    return false
  }

  // The other's bound may be on a later object, as in `&dyn Fn() -> &(dyn A + 'a)`. Or it may be on
  // the same one, in a wrapper such as `&Box<…>`.
  plain_count(tree, other) > plain_count(tree, id) or not has_within(tree, other, depth: 2)
}

fn has_within(tree: Tree, id: Id, depth: Size) -> Bool {
  bounds.is_bounded(tree, id)
    or (depth > 0 and tree.nodes[id].children.any(child => has_within(tree, child, depth - 1)))
}

// Counts an argument's trait objects that are in no brackets.
fn plain_count(tree: Tree, id: Id) -> Int {
  node = tree.nodes[id]
  tree.gaps(node.span, node.children)
    .sum(gap => tokens.of_type(tree.slice(gap)).count(token => token == "dyn".bytes))
}
