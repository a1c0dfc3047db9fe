// Removes the given prefixes from an error's bracketed names, except where two qualified names
// would end up looking alike.
import ./clashes { PrefixRequest, QualifiedForm }
import ./edits { Shorter }
import ./lines
import ./message { Line, Message }
import ./prefixes
import ./qualified
import ./quotes
import ./sentence
import ./spans { Span }
import ./tokens
import ./tree { Id, Tree }
import ./wordings

spec fn is_prefix_at(text: [u8], span: Span, given: [Text]) -> Bool {
  span.end < text.size and any prefix in given { prefix.bytes == text[span.start..span.end] }
}

// Says whether `shorter` is `text`, less one or more of the given prefixes.
pub spec fn only_lacks_prefixes(shorter: Shorter, text: [u8], given: [Text]) -> Bool {
  shorter.text == edits.around(text, shorter.removed)
    and not shorter.removed.is_empty()
    and every span in shorter.removed { is_prefix_at(text, span, given) }
}

// Returns none if there's nothing to strip.
pub fn without_prefixes(parsed: Message, given: [Text]) -> Shorter? {
  claim if result is some(shorter) { only_lacks_prefixes(shorter, parsed.tree.text, given) }

  if given.is_empty() { return none }

  removed = prefixes_in(parsed, given)
  if removed.is_empty() { return none }
  Shorter { text: edits.cut_out(parsed.tree.text, removed), removed }
}

// Finds the prefixes to remove, in order.
fn prefixes_in(parsed: Message, given: [Text]) -> List<Span> {
  claim every span in result { is_prefix_at(parsed.tree.text, span, given) }

  named = mentions(parsed) + colored_mentions(parsed)
  arrays = Set.of(named.filter(each => each.brackets is :array).map(each => copy each.last_word()))

  var spans = List<Span>(), requests = List<PrefixRequest>()
  for mention in named {
    invariant every span in spans {
      span.size() == 0 or is_prefix_at(parsed.tree.text, span, given)
    }

    prefix = match mention.changeable {
      some(span) => Span {
        start: span.start,
        end: span.start + prefixes.longest(given, parsed.tree.slice(span)),
      }
      none => Span { start: 0, end: 0 }
    }

    // `X[3]` is both a bracketed name and a use of the type X, so it makes all the Xs one kind.
    has_brackets = mention.brackets is :arguments and not arrays.has(mention.last_word())
    spans.push(prefix)
    requests.push(PrefixRequest {
      whole: QualifiedForm { name: mention.name, has_brackets },
      short: QualifiedForm { name: mention.name[prefix.size()..], has_brackets },
    })
  }

  contested = clashes.among(requests)
  var found = List<Span>()
  for index, span in spans {
    if span.size() > 0 and not contested.has(requests[index].short) { found.push(span) }
  }

  found
}

// A type that an error names. Even if it may not change, no other may come to look like it.
type Mention { name: List<u8>, brackets: Brackets, changeable: Span? = none }
type Brackets = absent | arguments | array

fn Mention.last_word(self) -> [u8] {
  @name[(@name.find_last_where(byte => byte is ':' | '.') else -1) + 1..]
}

// A name with a color code inside is only found once the colors are gone.
fn colored_mentions(parsed: Message) -> List<Mention> {
  if not parsed.has_colored_name() { return [] }

  text = parsed.plain_text()
  mentions(message.read(text, has_stamps: false)).map(each => Mention { ..each, changeable: none })
}

// Those that may change are in order.
fn mentions(parsed: Message) -> List<Mention> {
  tree = parsed.tree
  var unseen = Map<Size, Id>()  // the bracketed names, by where they start
  for id, node in tree.nodes {
    if node.kind is :name { unseen[node.span.start] = id }
  }

  bracketed = outermost(unseen.map((_, id) => tree.nodes[id].span))
  changeable = parsed.names().map(id => tree.nodes[id].span)
  var found = List<Mention>()
  for span in parsed.lines.flat_map(line => types_in(tree, line, bracketed)) {
    var mention = match unseen.swap_remove(span.start) {
      some(id) => mention_of(tree, id)
      none => Mention { name: tree.slice(span), brackets: :absent }
    }

    if span.starts_in(changeable) { mention.changeable = span }
    found.push(mention)
  }

  // These are members, as in `A<B>::C<D>`, or are in a string or a file name.
  for _, id in unseen { found.push(mention_of(tree, id)) }

  found
}

fn outermost(spans: [Span]) -> List<Span> {
  var found = List<Span>()
  for span in spans.sorted_by(each => each.start) {
    if found.last() is some(last) and span.end <= last.end { continue }
    found.push(span)
  }

  found
}

// Finds a line's qualified names that are in one of the `bracketed` names, or may be types anyway.
fn types_in(tree: Tree, line: Line, bracketed: [Span]) -> List<Span> {
  body = tree.slice(line.body)
  offset = lines.message_start(body, line.role) else return []
  names = line.names.map(id => tree.nodes[id].span.moved(-line.body.start))
  quoted = quotes.around_types(body, names)
  compared = compared_types(tree, line)
  qualified.in_line(body, names, quoted).filter_map(name => {
    span = name.moved(line.body.start)
    is_type = span.starts_in(bracketed)
      or span.starts_in(compared)
      or (name.start >= offset and may_be_type(body, name, quoted))
    if is_type { span } else { none }
  })
}

// Finds A and B, if the line has one of the listed wordings.
fn compared_types(tree: Tree, line: Line) -> List<Span> {
  plain = tokens.without_colors(tree.slice(line.body)).lower_ascii()
  if not plain.words().any(wordings.is_keyword) { return [] }

  said = sentence.of(tree, line)
  sides = wordings.sides_in(said) else return []
  [said.source_of(tree, sides.left), said.source_of(tree, sides.right)]
}

// Outside brackets, most words are the compiler's own. javac and Go don't quote their types.
fn may_be_type(line: [u8], name: Span, quoted: [Span]) -> Bool {
  if not quoted.is_empty() { return name.starts_in(quoted) }
  line[name.start..name.end].any(byte => byte is not 'a'..='z')
}

fn mention_of(tree: Tree, id: Id) -> Mention {
  head = tree.head_of(id)
  is_array =
    head.ends_with("[") and tree.text_of(id)[head.size..].trim_start() is [']' | '0'..='9', ..]
  Mention {
    name: head[..head.size - 1].trim_end_chars(":"),  // Rust has `Vec::<u8>`.
    brackets: if is_array { :array } else { :arguments },
  }
}
