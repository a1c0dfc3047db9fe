// Two nodes that stand in the same position, one on each side of a comparison.
import ./bounds
import ./fields
import ./tokens
import ./tree { Id, Tree }

// The innermost name that something is in, and which of its arguments, counting from 0.
pub data Place { name: Id, argument: Size }

pub data Pair { left: Id, right: Id, place: Place }

// Says whether each child of one node goes with the other's child in that position. It does if they
// have the same text around their children, bounds aside, and objects have the same fields.
pub fn Pair.is_in_step(self, tree: Tree) -> Bool {
  (lefts, rights) = (outline_without_bounds(tree, @left), outline_without_bounds(tree, @right))
  lefts.map(gap => tokens.of_type(gap)) == rights.map(gap => tokens.of_type(gap))
    and not fields.are_out_of_step(tree, @left, @right)
}

// Returns the text before, between and after a node's children. Only a phrase loses its bounds,
// since a bound's parentheses are otherwise the node's own brackets.
fn outline_without_bounds(tree: Tree, id: Id) -> List<List<u8>> {
  node = tree.nodes[id]
  tree.gaps(node.span, node.children).map(gap => {
    if node.kind is :phrase { bounds.blanked(tree.slice(gap)) } else { copy tree.slice(gap) }
  })
}
