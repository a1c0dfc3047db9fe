// Removes default arguments from an error, except where two types would end up looking alike.
//
// It's enough to keep names apart one level at a time. If different arguments stay different, then
// so do names with different heads or different lists of arguments.
import ./defaults { Table }
import ./edits { Shorter }
import ./message { Message }
import ./spans { Span }
import ./tree { Id, Tree }

// A name as it looks, apart from spacing: its head and the shapes of its arguments.
type BracketedForm { head: List<u8>, arguments: List<Id> }

// A name in the error, and what it would look like without its defaults.
type DefaultsRequest { whole: BracketedForm, short: BracketedForm }

spec fn shown(request: DefaultsRequest, is_granted: Bool) -> BracketedForm {
  if is_granted { request.short } else { request.whole }
}

// Says which names may take their short forms. The first name to ask for a form gets it, unless
// another name already looks like that.
fn grant(requests: [DefaultsRequest]) -> List<Bool> {
  claim result.size == requests.size

  // Names that looked different still do.
  claim every i in 0..requests.size {
    every j in 0..requests.size {
      if requests[i].whole != requests[j].whole {
        shown(requests[i], result[i]) != shown(requests[j], result[j])
      }
    }
  }

  // A name is only refused if a different name has or wants that form.
  claim every i in 0..requests.size {
    result[i] or any other in requests {
      other.whole != requests[i].whole
        and (other.whole == requests[i].short or other.short == requests[i].short)
    }
  }

  var owners = Map<BracketedForm, Size>()
  for index, request in requests {
    invariant every form, owner in owners { owner < index and requests[owner].whole == form }
    invariant every i in 0..index { owners.has(requests[i].whole) }

    owners[request.whole] = index
  }

  for index, request in requests {
    invariant every form, owner in owners {
      owner < requests.size and (requests[owner].whole == form or requests[owner].short == form)
    }

    invariant every other in requests {
      owners.get(other.whole) is some(owner) and requests[owner].whole == other.whole
    }

    if not owners.has(request.short) { owners[request.short] = index }
  }

  requests.map(request => requests[owners[request.short]].whole == request.whole)
}

// Returns the shapes of the names that may lose some arguments.
fn granted_shapes(tree: Tree, known: Table) -> Set<Id> {
  var shapes = List<Id>(), requests = List<DefaultsRequest>()
  for id, node in tree.nodes {
    if node.kind is not :name or node.shape != id { continue }

    head = tree.head_of(id)
    arguments = node.children.map(child => tree.nodes[child].shape)
    short = BracketedForm { head, arguments: arguments[..known.needed_count(tree, id)] }
    shapes.push(id)
    requests.push(DefaultsRequest { whole: BracketedForm { head, arguments }, short })
  }

  var granted = Set<Id>()
  for index, is_granted in grant(requests) {
    if is_granted and requests[index].short != requests[index].whole { granted.add(shapes[index]) }
  }

  granted
}

// Says whether `span` is what follows a name's first `count` arguments, up to its closing bracket
// or to a space in front of that.
spec fn is_after(tree: Tree, name: Id, count: Int, span: Span) -> Bool {
  tree.nodes.get(name) is some(node)
    and 0 <= count < node.children.size
    and (if count == 0 {
      span.start == node.head.end
    } else {
      tree.nodes.get(node.children[count - 1])?.span.end == span.start
    })
    and (span.end == node.span.end - 1
      or (span.end == node.span.end - 2 and tree.text.get(span.end) == ' '))
}

spec fn holds_defaults(tree: Tree, known: Table, span: Span) -> Bool {
  any name: Id {
    any count: Size {
      is_after(tree, name, count, span) and known.allows(tree, name, count)
    }
  }
}

// Says whether `shorter` is the error's text, less some arguments that the table calls defaults.
pub spec fn only_lacks_defaults(shorter: Shorter, tree: Tree, known: Table) -> Bool {
  shorter.text == edits.around(tree.text, shorter.removed)
    and every span in shorter.removed { holds_defaults(tree, known, span) }
}

// Returns none if there are no defaults to remove.
pub fn without_defaults(parsed: Message, known: Table) -> Shorter? {
  claim if result is some(shorter) { only_lacks_defaults(shorter, parsed.tree, known) }

  if known.is_empty() or parsed.has_colored_name() { return none }

  granted = granted_shapes(parsed.tree, known)
  without_defaults_of(
    parsed.tree,
    parsed.names(),
    known,
    id => granted.has(parsed.tree.nodes[id].shape),
  )
}

// The same, for just the names at or below `roots` that `is_picked` returns true for. It's up to
// the caller to keep different types apart.
pub fn without_defaults_of(
  tree: Tree,
  roots: [Id],
  known: Table,
  is_picked: fn(Id) -> Bool,
) -> Shorter? {
  claim if result is some(shorter) { only_lacks_defaults(shorter, tree, known) }

  removed = defaults_in(tree, roots, known, is_picked)
  if removed.is_empty() { return none }
  Shorter { text: edits.cut_out(tree.text, removed), removed }
}

// Finds the arguments to remove, in order.
fn defaults_in(tree: Tree, roots: [Id], known: Table, is_picked: fn(Id) -> Bool) -> List<Span> {
  claim every span in result { holds_defaults(tree, known, span) }

  var found = List<Span>(), waiting = copy roots
  while waiting.pop() is some(id) {
    arguments = tree.nodes[id].children
    may_shorten = is_picked(id) and not is_member(tree, id)
    count = if may_shorten { known.needed_count(tree, id) } else { arguments.size }
    if count < arguments.size { found.push(arguments_after(tree, id, count)) }
    waiting.extend(arguments[..count])
  }

  found.sort_by_int(span => span.start)
  found
}

// The `vector` in `Outer<T>::vector<…>` isn't the one that the table means.
fn is_member(tree: Tree, name: Id) -> Bool {
  tree.text[..tree.nodes[name].span.start].last() is some(':' | '.')
}

fn arguments_after(tree: Tree, name: Id, count: Size) -> Span {
  require name < tree.nodes.size, count < tree.nodes[name].children.size

  claim is_after(tree, name, count, result)

  node = tree.nodes[name]
  start = if count == 0 { node.head.end } else { tree.nodes[node.children[count - 1]].span.end }
  closer = node.span.end - 1

  // Keep to the compiler's style, if it puts a space in `> >`.
  keeps_space = tree.text[start - 1] == '>' and tree.text[closer - 1] == ' '
  Span { start, end: if keeps_space { closer - 1 } else { closer } }
}
