// Removes the given prefixes from an error's bracketed names, except where two types would end up
// looking alike. As with defaults, it's enough to keep names apart one level at a time.
import ./apart
import ./clashes
import ./lines
import ./message { Line, Message }
import ./omit { Form, Request, Shorter }
import ./prefixes
import ./qualified
import ./quotes
import ./sentence
import ./tokens { Span }
import ./tree { Id, Tree }
import ./wordings

spec fn is_prefix_at(text: [u8], span: Span, given: [Text]) -> Bool {
  span.end < text.size and any prefix in given { prefix.bytes == text[span.start..span.end] }
}

// Says whether `shorter` is `text`, less one or more of the given prefixes.
pub spec fn only_lacks_prefixes(shorter: Shorter, text: [u8], given: [Text]) -> Bool {
  shorter.text == omit.around(text, shorter.removed)
    and not shorter.removed.is_empty()
    and every span in shorter.removed { is_prefix_at(text, span, given) }
}

// Returns none if there's nothing to strip.
pub fn without_prefixes(parsed: Message, given: [Text]) -> Shorter? {
  claim if result is some(shorter) { only_lacks_prefixes(shorter, parsed.tree.text, given) }

  if given.is_empty() { return none }

  removed = prefixes_in(parsed, given)
  if removed.is_empty() { return none }
  Shorter { text: omit.cut_out(parsed.tree.text, removed), removed }
}

// Finds the prefixes to remove, in order.
fn prefixes_in(parsed: Message, given: [Text]) -> List<Span> {
  claim every span in result { is_prefix_at(parsed.tree.text, span, given) }

  var spans = List<Span>(), requests = List<Request>()
  for mention in mentions(parsed) {
    invariant every span in spans {
      span.size() == 0 or is_prefix_at(parsed.tree.text, span, given)
    }

    size = if mention.may_change {
      prefixes.longest(given, parsed.tree.slice(mention.span))
    } else {
      0
    }

    spans.push(Span { start: mention.span.start, end: mention.span.start + size })
    short = Form { head: mention.form.head[size..], arguments: mention.form.arguments }
    requests.push(Request { whole: mention.form, short })
  }

  if parsed.has_colored_name() { add_colored_names(edit requests, parsed.plain_text()) }

  contested = clashes.among(requests)
  var found = List<Span>()
  for index, span in spans {
    if span.size() > 0 and not contested.has(requests[index].short) { found.push(span) }
  }

  found
}

// These names are only found once the colors are gone. That's another tree, whose shapes can't be
// compared with the error's own, so names are then told apart by their heads alone.
fn add_colored_names(edit requests: List<Request>, plain_text: [u8]) {
  for mention in mentions(message.read(plain_text, has_stamps: false)) {
    requests.push(Request { whole: mention.form, short: mention.form })
  }

  for edit request in requests {
    request.whole.arguments.clear()
    request.short.arguments.clear()
  }
}

// A type that an error names. Even if it may not change, no other may come to look like it.
type Mention { span: Span, form: Form, may_change: Bool }

// Those that may change are in order.
fn mentions(parsed: Message) -> List<Mention> {
  tree = parsed.tree
  var unseen = Map<Size, Id>()  // the bracketed names, by where they start
  for id, node in tree.nodes {
    if node.kind is :name { unseen[node.span.start] = id }
  }

  bracketed = outermost(unseen.map((_, id) => tree.nodes[id].span))
  changeable = parsed.names().map(id => tree.nodes[id].span)
  var found = List<Mention>()
  for span in parsed.lines.flat_map(line => types_in(tree, line, bracketed)) {
    form = match unseen.swap_remove(span.start) {
      some(id) => form_of(tree, id)
      none => Form { head: tree.slice(span), arguments: [] }
    }

    found.push(Mention { span, form, may_change: apart.starts_in(span, changeable) })
  }

  // These are members, as in `A<B>::C<D>`, or are in a string or a file name.
  for _, id in unseen {
    found.push(Mention { span: tree.nodes[id].head, form: form_of(tree, id), may_change: false })
  }

  found
}

fn outermost(spans: [Span]) -> List<Span> {
  var found = List<Span>()
  for span in spans.sorted_by(each => each.start) {
    if found.last() is some(last) and span.end <= last.end { continue }
    found.push(span)
  }

  found
}

// Finds a line's qualified names that are in one of the `bracketed` names, or may be types anyway.
fn types_in(tree: Tree, line: Line, bracketed: [Span]) -> List<Span> {
  body = tree.slice(line.body)
  offset = lines.message_start(body, line.role) else return []
  names = line.names.map(id => tree.nodes[id].span.moved(-line.body.start))
  quoted = quotes.around_types(body, names)
  compared = compared_types(tree, line)
  qualified.in_line(body, names, quoted).filter_map(name => {
    span = name.moved(line.body.start)
    is_type = apart.starts_in(span, bracketed)
      or apart.starts_in(span, compared)
      or (name.start >= offset and may_be_type(body, name, quoted))
    if is_type { span } else { none }
  })
}

// Finds A and B, if the line has one of the listed wordings.
fn compared_types(tree: Tree, line: Line) -> List<Span> {
  plain = tokens.without_colors(tree.slice(line.body)).lower_ascii()
  if not plain.words().any(wordings.is_keyword) { return [] }

  said = sentence.of(tree, line)
  sides = wordings.sides_in(said) else return []
  [said.source_of(tree, sides.left), said.source_of(tree, sides.right)]
}

// Outside brackets, most words are the compiler's own. javac and Go don't quote their types.
fn may_be_type(line: [u8], name: Span, quoted: [Span]) -> Bool {
  if not quoted.is_empty() { return apart.starts_in(name, quoted) }
  line[name.start..name.end].any(byte => byte is not 'a'..='z')
}

fn form_of(tree: Tree, name: Id) -> Form {
  head = tree.head_of(name)

  // In an array, what's in front of the bracket is a type by itself.
  if head.ends_with("[") and tree.text_of(name)[head.size..].trim_start() is [']' | '0'..='9', ..] {
    return Form { head: head[..head.size - 1], arguments: [] }
  }

  Form { head, arguments: tree.nodes[name].children.map(child => tree.nodes[child].shape) }
}
