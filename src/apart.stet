// Checks an error that has lost defaults or prefixes, by comparing its names before and after. It
// knows nothing of how the cuts were chosen, so it also covers a cut that changes how text parses.
import ./spans { Span }
import ./tree { Id, Tree }

// Says whether `after` has just the names that the cuts left, and those that differed still do.
// `removed` are the cuts that may take whole names with them, which a prefix never does.
pub fn holds(before: Tree, removed: [Span], after: Tree) -> Bool {
  stay_different(shapes_outside(before, removed), shapes_outside(after, []))
}

// Lists the shape of each name, at any depth, that isn't in one of `spans`. Those are in order.
fn shapes_outside(tree: Tree, spans: [Span]) -> List<Id> {
  var shapes = List<Id>()
  for node in tree.nodes {
    if node.kind is :name and not node.span.starts_in(spans) { shapes.push(node.shape) }
  }

  shapes
}

fn stay_different(before: [Id], after: [Id]) -> Bool {
  claim result
    == (before.size == after.size and every i in 0..before.size {
      every j in 0..before.size {
        if before[i] != before[j] { after[i] != after[j] }
      }
    })

  if before.size != after.size { return false }

  var firsts = Map<Id, Size>()
  for index, shape in after {
    invariant every seen, first in firsts { first < index and after[first] == seen }
    invariant every i in 0..index {
      firsts.get(after[i]) is some(first) and before[first] == before[i]
    }

    first = firsts.get_or_insert(shape, index)
    if before[first] != before[index] { return false }
  }

  true
}
