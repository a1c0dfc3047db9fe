// Keeps the mismatches in view between two lists of nodes that can't be lined up, as with `A<x>*`
// and `A<y>&`. There's no telling just where those are, so `keep_mismatches` looks in three ways:
// at the top, where the texts first part, and under each pair of nodes that seem to go together.
import ./bounds
import ./fields
import ./lone_bounds
import ./tokens
import ./tree { Id, Tree }
import ./view { View }

pub fn keep_mismatches(edit view: View, tree: Tree, lefts: [Id], rights: [Id]) {
  keep_outermost(edit view, tree, lefts, rights)
  keep_first_mismatch(edit view, tree, lefts, rights)
  keep_first_mismatch(edit view, tree, rights, lefts)
  keep_by_position(edit view, tree, lefts, rights)
}

// Shares what's on both sides, either whole or one level down, as X is in `X` and `Option<X>`, and
// keeps the rest in view.
pub fn keep_outermost(edit view: View, tree: Tree, lefts: [Id], rights: [Id]) {
  for (side, other) in [(lefts, rights), (rights, lefts)] {
    others = outer_shapes(tree, other)
    for id in side {
      if others.has(tree.nodes[id].shape) {
        view.share(tree, id)
        continue
      }

      view.keep(tree, id)
      for child in tree.nodes[id].children {
        if others.has(tree.nodes[child].shape) { view.share(tree, child) }
      }
    }
  }
}

// Keeps in view the first token where `side` departs from `other`, however deep it is, unless it's
// in a piece that they share. If that token is in a bound, the next mismatch stays in view too.
fn keep_first_mismatch(edit view: View, tree: Tree, side: [Id], other: [Id]) {
  if side.is_empty() { return }

  start = tree.span_of(side).start
  (text, other_text) = (tree.text_across(side), tree.text_across(other))
  places = [
    tokens.first_mismatch(text, other_text),
    tokens.first_mismatch(bounds.blanked(text), bounds.blanked(other_text)),
  ].filter_map(offset => start + try offset)

  others = outer_shapes(tree, other)
  tree.walk(side, id => {
    node = tree.nodes[id]
    is_around =
      places.any(at => node.span.start <= at < node.span.end) and not others.has(node.shape)
    if is_around { view.keep(tree, id) }
    is_around
  })
}

// An extra argument or a `*` mustn't hide the differences beside it. So this pairs the two sides by
// position, or fields by name, and goes on into each pair whose heads are the same. What both sides
// have may shrink.
pub fn keep_by_position(edit view: View, tree: Tree, left_side: [Id], right_side: [Id]) {
  var waiting: List<(List<Id>, List<Id>)> = [(left_side, right_side)]
  while waiting.pop() is some((lefts, rights)) {
    for id in unshared(tree, lefts, rights) + unshared(tree, rights, lefts) { view.keep(tree, id) }

    if fields.pairs(tree, lefts, rights) is some(by_name) {
      waiting.extend(by_name)
      continue
    }

    for index, left in lefts {
      right = rights.get(index) else break
      if tree.have_same_shape(left, right) { continue }

      if lone_bounds.is_one_sided(tree, left, right) {
        waiting.push(
          (
            lone_bounds.look_past(edit view, tree, left),
            lone_bounds.look_past(edit view, tree, right),
          )
        )
      } else if tree.head_of(left) == tree.head_of(right)
          or fields.are_optional_method(tree, left, right) {
        waiting.push((tree.nodes[left].children, tree.nodes[right].children))
      } else if tree.nodes[left].kind is :phrase {
        waiting.push((tree.nodes[left].children, [right]))
      } else if tree.nodes[right].kind is :phrase {
        waiting.push(([left], tree.nodes[right].children))
      }
    }
  }
}

fn unshared(tree: Tree, side: [Id], other: [Id]) -> List<Id> {
  others = outer_shapes(tree, other)
  side.filter(id => not others.has(tree.nodes[id].shape))
}

// Returns the shapes of these nodes and of their children.
fn outer_shapes(tree: Tree, ids: [Id]) -> Set<Id> {
  var shapes = Set<Id>()
  for id in ids {
    shapes.add(tree.nodes[id].shape)
    for child in tree.nodes[id].children { shapes.add(tree.nodes[child].shape) }
  }

  shapes
}
