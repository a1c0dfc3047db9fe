// Removes the defaults of the names that filling changed. GCC spells out every parameter in a
// signature, so such a name is one type with its short spelling, and needn't be kept apart from it.
import ./defaults { Table }
import ./omit
import ./parse
import ./spans { Span, first_past }
import ./tree { Id, Tree }

// `values` are the parts of the text that were filled in, in order.
pub fn without_defaults(take text: List<u8>, values: [Span], known: Table) -> List<u8> {
  if known.is_empty() or values.is_empty() { return text }

  is_changed = name_spans(text).map(name => was_changed(name, values))
  var part = Part { text, is_changed }

  // An argument may only match its default once the names in another have lost theirs.
  while part.shorter(known) is some(next) { part = next }

  part.text
}

// A name that's wholly inside a value is as the compiler wrote it.
fn was_changed(name: Span, values: [Span]) -> Bool {
  value = first_past(name.start, values) else return false
  value.start < name.end and (name.start < value.start or value.end < name.end)
}

// It has a flag for each of its names, in the order that they're parsed.
type Part { text: List<u8>, is_changed: List<Bool> }

// Returns none if there are no defaults to cut, or if cutting them would change how the text
// parses.
fn Part.shorter(self, known: Table) -> Part? {
  Names { tree, outermost, all } = names_in(@text)
  cut = try omit.without_defaults_of(tree, outermost, known, id => {
    tree.nodes[id].kind is :name and @is_changed[all.partition_point(name => name < id)]
  })

  var is_changed = List<Bool>()
  for index, id in all {
    if not tree.nodes[id].span.starts_in(cut.removed) { is_changed.push(@is_changed[index]) }
  }

  if name_spans(cut.text).size != is_changed.size { return none }
  Part { text: cut.text, is_changed }
}

type Names { tree: Tree, outermost: List<Id>, all: List<Id> }

fn names_in(text: [u8]) -> Names {
  var tree = Tree.new(text)
  outermost = parse.names_in(edit tree, Span { start: 0, end: text.size })
  var all = List<Id>()
  for id, node in tree.nodes {
    if node.kind is :name { all.push(id) }
  }

  Names { tree, outermost, all }
}

fn name_spans(text: [u8]) -> List<Span> {
  found = names_in(text)
  found.all.map(id => found.tree.nodes[id].span)
}
