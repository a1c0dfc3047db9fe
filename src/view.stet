// What an error's comparisons ask of its aliases. A node with a difference in it is kept in view,
// so that no alias replaces it, though one may replace a part of it. A node that both sides have is
// shared, and gets an alias more readily.
import ./tree { Id, Tree }

// Fewer shared arguments in a row are left apart, so that the reader can count positions.
const min_run = 4

pub type View {
  kept: Map<Id, List<Id>> = Map(),  // each with its parts
  pub readonly shared_spellings: Set<Id> = Set(),
}

// A range of a node's children that both sides have.
pub data Run { start: Size, end: Size }

pub fn View.new() -> View { View {} }

pub fn View.share(edit self, tree: Tree, id: Id) { @shared_spellings.add(tree.nodes[id].spelling) }

pub fn View.keep(edit self, tree: Tree, id: Id) { @kept[id] = tree.nodes[id].children }

// Keeps a node in view, and shares the children in `runs`. A long run becomes one piece, unless the
// node is in a second comparison, whose difference that piece might cover.
pub fn View.keep_and_share(edit self, edit tree: Tree, id: Id, runs: [Run]) {
  children = copy tree.nodes[id].children
  may_join = tree.nodes[id].kind is not :phrase and not @kept.has(id)
  var parts = List<Id>(), done = 0
  for run in runs {
    members = children[run.start..run.end]
    for member in members { @share(tree, member) }
    if may_join and members.size >= min_run {
      joined = tree.add_phrase(tree.span_of(members), members)
      @share(tree, joined)
      parts.extend(children[done..run.start])
      parts.push(joined)
      done = run.end
    }
  }

  parts.extend(children[done..])
  @kept[id] = parts
}

// Returns the outermost nodes at or below `roots` that an alias may replace.
pub fn View.replaceable(self, roots: [Id]) -> List<Id> {
  var found = List<Id>(), waiting = roots.reversed()
  while waiting.pop() is some(id) {
    match @kept.get(id) {
      some(parts) => waiting.append(parts.reversed())
      none => found.push(id)
    }
  }

  found
}
