// Finds the types that an error mentions, so that stripping can keep them apart.
import ./lines
import ./message { Line, Message }
import ./qualified
import ./quotes
import ./sentence
import ./spans { Span }
import ./tokens
import ./tree { Id, Tree }
import ./wordings

// A type that an error names. Even if it may not change, no other may come to look like it.
pub data Mention { name: List<u8>, brackets: Brackets, changeable: Span? = none }
pub type Brackets = absent | arguments | array

pub fn Mention.last_word(self) -> [u8] {
  @name[(@name.find_last_where(byte => byte is ':' | '.') else -1) + 1..]
}

// Those that may change are in order.
pub fn in_error(parsed: Message) -> List<Mention> { as_parsed(parsed) + behind_colors(parsed) }

// A name with a color code inside is only found once the colors are gone.
fn behind_colors(parsed: Message) -> List<Mention> {
  if not parsed.has_colored_name() { return [] }

  text = parsed.plain_text()
  as_parsed(message.read(text, has_stamps: false)).map(each => Mention { ..each, changeable: none })
}

fn as_parsed(parsed: Message) -> List<Mention> {
  tree = parsed.tree
  var unseen = Map<Size, Id>()  // the bracketed names, by where they start
  for id, node in tree.nodes {
    if node.kind is :name { unseen[node.span.start] = id }
  }

  bracketed = outermost(unseen.map((_, id) => tree.nodes[id].span))
  changeable = parsed.names().map(id => tree.nodes[id].span)
  var found = List<Mention>()
  for span in parsed.lines.flat_map(line => types_in(tree, line, bracketed)) {
    var mention = match unseen.swap_remove(span.start) {
      some(id) => mention_of(tree, id)
      none => Mention { name: tree.slice(span), brackets: :absent }
    }

    if span.starts_in(changeable) { mention.changeable = span }
    found.push(mention)
  }

  // These are members, as in `A<B>::C<D>`, or are in a string or a file name.
  for _, id in unseen { found.push(mention_of(tree, id)) }

  found
}

fn outermost(spans: [Span]) -> List<Span> {
  var found = List<Span>()
  for span in spans.sorted_by(each => each.start) {
    if found.last() is some(last) and span.end <= last.end { continue }
    found.push(span)
  }

  found
}

// Finds a line's qualified names that are in one of the `bracketed` names, or may be types anyway.
fn types_in(tree: Tree, line: Line, bracketed: [Span]) -> List<Span> {
  body = tree.slice(line.body)
  offset = lines.message_start(body, line.role) else return []
  names = line.names.map(id => tree.nodes[id].span.moved(-line.body.start))
  quoted = quotes.around_types(body, names)
  compared = compared_types(tree, line)
  qualified.in_line(body, names, quoted).filter_map(name => {
    span = name.moved(line.body.start)
    is_type = span.starts_in(bracketed)
      or span.starts_in(compared)
      or (name.start >= offset and may_be_type(body, name, quoted))
    if is_type { span } else { none }
  })
}

// Finds A and B, if the line has one of the listed wordings. Unlike comparisons.stet, this reads a
// line that has no bracketed name too, so it looks for a keyword in the whole line.
fn compared_types(tree: Tree, line: Line) -> List<Span> {
  plain = tokens.without_colors(tree.slice(line.body)).lower_ascii()
  if not plain.words().any(wordings.is_keyword) { return [] }

  (left, right) = wordings.find(tree, sentence.of(tree, line))?.extents else return []
  [left, right]
}

// Outside brackets, most words are the compiler's own. javac and Go don't quote their types.
fn may_be_type(line: [u8], name: Span, quoted: [Span]) -> Bool {
  if not quoted.is_empty() { return name.starts_in(quoted) }
  line[name.start..name.end].any(byte => byte is not 'a'..='z')
}

fn mention_of(tree: Tree, id: Id) -> Mention {
  head = tree.head_of(id)
  is_array =
    head.ends_with("[") and tree.text_of(id)[head.size..].trim_start() is [']' | '0'..='9', ..]
  Mention {
    name: head[..head.size - 1].trim_end_chars(":"),  // Rust has `Vec::<u8>`.
    brackets: if is_array { :array } else { :arguments },
  }
}
