// Removes default arguments from an error, except where two types would end up looking alike.
//
// It's enough to keep names apart one level at a time. If different arguments stay different, then
// so do names with different heads or different lists of arguments.
import ./defaults { Table }
import ./message { Message }
import ./tokens { Span }
import ./tree { Id, Tree }

// A name as it looks, apart from spacing: its head and the shapes of its arguments.
data Form { head: List<u8>, arguments: List<Id> }

// A name in the error, and what it would look like without its defaults.
data Request { whole: Form, short: Form }

spec fn shown(request: Request, is_granted: Bool) -> Form {
  if is_granted { request.short } else { request.whole }
}

// Says which names may take their short forms. The first name to ask for a form gets it, unless
// another name already looks like that.
fn grant(requests: [Request]) -> List<Bool> {
  claim result.size == requests.size

  // Names that looked different still do.
  claim every i in 0..requests.size {
    every j in 0..requests.size {
      if requests[i].whole != requests[j].whole {
        shown(requests[i], result[i]) != shown(requests[j], result[j])
      }
    }
  }

  // A name is only refused if a different name has or wants that form.
  claim every i in 0..requests.size {
    result[i] or any other in requests {
      other.whole != requests[i].whole
        and (other.whole == requests[i].short or other.short == requests[i].short)
    }
  }

  var owners = Map<Form, Size>()
  for index, request in requests {
    invariant every form, owner in owners { owner < index and requests[owner].whole == form }
    invariant every i in 0..index { owners.has(requests[i].whole) }

    owners[request.whole] = index
  }

  for index, request in requests {
    invariant every form, owner in owners {
      owner < requests.size and (requests[owner].whole == form or requests[owner].short == form)
    }

    invariant every other in requests {
      owners.get(other.whole) is some(owner) and requests[owner].whole == other.whole
    }

    if not owners.has(request.short) { owners[request.short] = index }
  }

  requests.map(request => requests[owners[request.short]].whole == request.whole)
}

// Returns how many arguments to keep, for the shape of each name that loses some.
fn kept_counts(tree: Tree, known: Table) -> Map<Id, Size> {
  var shapes = List<Id>(), requests = List<Request>()
  for id, node in tree.nodes {
    if node.kind is not :name or node.shape != id { continue }

    head = tree.head_of(id)
    arguments = node.children.map(child => tree.nodes[child].shape)
    short = Form { head, arguments: arguments[..known.needed_count(tree, id)] }
    shapes.push(id)
    requests.push(Request { whole: Form { head, arguments }, short })
  }

  var counts = Map<Id, Size>()
  for index, is_granted in grant(requests) {
    request = requests[index]
    if is_granted and request.short != request.whole {
      counts[shapes[index]] = request.short.arguments.size
    }
  }

  counts
}

// Returns the error's text without its defaults, or none if there are none to remove.
pub fn without_defaults(parsed: Message, known: Table) -> List<u8>? {
  if known.is_empty() or has_colored_name(parsed) { return none }

  tree = parsed.tree
  counts = kept_counts(tree, known)
  var removed = List<Span>()
  tree.walk(parsed.names(), id => {
    if counts.get(tree.nodes[id].shape) is some(count) and not is_member(tree, id) {
      removed.push(arguments_after(tree, id, count))
    }

    true
  })

  if removed.is_empty() { return none }
  removed.sort_by_int(span => span.start)

  var text = List<u8>(), at = 0
  for span in removed {
    if span.start < at { continue }  // It's inside an argument that's gone.
    text.extend(tree.text[at..span.start])
    at = span.end
  }

  text.extend(tree.text[at..])
  text
}

// A name with a color code inside isn't parsed, so another could be shortened to look just like it.
fn has_colored_name(parsed: Message) -> Bool {
  plain_text = tokens.without_colors(parsed.tree.text)
  if plain_text.size == parsed.tree.text.size { return false }

  plain = message.read(plain_text)
  plain.names().map(id => plain.tree.text_of(id))
    != parsed.names().map(id => parsed.tree.text_of(id))
}

// The `vector` in `Outer<T>::vector<…>` isn't the one that the table means.
fn is_member(tree: Tree, name: Id) -> Bool {
  tree.text[..tree.nodes[name].span.start].last() is some(':' | '.')
}

fn arguments_after(tree: Tree, name: Id, count: Size) -> Span {
  node = tree.nodes[name]
  start = if count == 0 { node.head.end } else { tree.nodes[node.children[count - 1]].span.end }
  closer = node.span.end - 1

  // Keep to the compiler's style, if it puts a space in `> >`.
  keeps_space = tree.text[start - 1] == '>' and tree.text[closer - 1] == ' '
  Span { start, end: if keeps_space { closer - 1 } else { closer } }
}
