// Decides which pieces deserve an alias. This only affects how well an error reads.
import ./spans { Span }
import ./tokens
import ./tree { Id, Tree }

// A shorter piece is quicker to read than to look up.
const min_width = 20
const min_shared_width = 10  // for what both sides of a comparison have
const alias_width = 2

// Only the first node with each spelling has a meaningful entry.
pub type Choice { is_chosen: List<Bool> }

// `shown` lists the outermost pieces of the output, once for each time that they appear.
pub fn aliases_for(tree: Tree, shown: [Id], shared_spellings: Set<Id>) -> Choice {
  uses = count_uses(tree, shown)
  var is_chosen = List.filled(tree.nodes.size, false), widths = List.filled(tree.nodes.size, 0)
  for id, node in tree.nodes {
    if node.spelling != id { continue }

    // A piece is measured as it would be shown, with the aliases of its own parts.
    var width = node.span.size()
    for child in node.children {
      width += widths[tree.nodes[child].spelling] - tree.nodes[child].span.size()
    }

    limit = if shared_spellings.has(id) { min_shared_width } else { min_width }
    is_chosen[id] = uses[id] > 1 and width >= limit
    widths[id] = if is_chosen[id] { alias_width } else { width }
  }

  Choice { is_chosen }
}

// Counts how often each spelling would appear if every recurring piece were written out just once.
// So a part that only recurs inside a larger recurring piece gets no alias of its own.
fn count_uses(tree: Tree, shown: [Id]) -> List<Int> {
  var uses = List.filled(tree.nodes.size, 0)
  tree.walk(shown, id => {
    if touches_word(tree, id) { return true }

    spelling = tree.nodes[id].spelling
    uses[spelling] += 1
    uses[spelling] == 1
  })

  uses
}

// An alias here would run into the next word, as in `map[string]int` or `A<B>2`.
fn touches_word(tree: Tree, id: Id) -> Bool {
  after = tree.text[tree.nodes[id].span.end..]
  after is [first, ..] and tokens.is_word_byte(first) and tokens.quote_size(after) is none
}

// Lists the chosen pieces, each after those that are inside it.
pub fn Choice.pieces(self) -> List<Id> {
  var pieces = List<Id>()
  for id, is_chosen in @is_chosen {
    if is_chosen { pieces.push(id) }
  }

  pieces
}

// Finds the outermost chosen pieces at or below `roots`.
pub fn Choice.spans_in(self, tree: Tree, roots: [Id]) -> List<Span> {
  var spans = List<Span>()
  tree.walk(roots, id => {
    is_chosen = @is_chosen[tree.nodes[id].spelling] and not touches_word(tree, id)
    if is_chosen { spans.push(tree.nodes[id].span) }
    not is_chosen
  })

  spans
}
