// The type names of one error. Nodes are in a flat list, each after its children, so that nothing
// needs recursion and names can nest to any depth.
import ./spans { Span }
import ./tokens

// A position in `Tree.nodes`.
pub type Id = Size

pub type Kind =
  | name      // `vector<int>` or `list[int]`
  | brackets  // other brackets inside a name, such as `(A, B)`, `[u8; 3]` or `void(int)`
  | phrase    // an argument that isn't just one of those, such as `int` or `const A<B>&`

pub data Node {
  kind: Kind,
  span: Span,
  head: Span,          // up to and including the opening bracket, or empty for a phrase
  children: List<Id>,  // the arguments, or for a phrase, the names and brackets in it
  spelling: Id,        // the first node that has the same bytes
  shape: Id,           // the first node that's the same apart from spacing
}

pub type Tree {
  pub readonly text: [u8],
  pub readonly nodes: List<Node>,
  spellings: Map<List<u8>, Id>,
  shapes: Map<List<u8>, Id>,
}

pub fn Tree.new(text: [u8]) -> Tree { Tree { text, nodes: [], spellings: Map(), shapes: Map() } }

pub fn Tree.slice(self, span: Span) -> [u8] { @text[span.start..span.end] }

pub fn Tree.text_of(self, id: Id) -> [u8] { @slice(@nodes[id].span) }

pub fn Tree.head_of(self, id: Id) -> [u8] { @slice(@nodes[id].head) }

// Says whether two nodes are the same, apart from spacing.
pub fn Tree.have_same_shape(self, left: Id, right: Id) -> Bool {
  @nodes[left].shape == @nodes[right].shape
}

// What `slice` returns, for claims, which need a value for every span.
pub spec fn Tree.bytes_in(self, span: Span) -> [u8] {
  if span.end <= @text.size { @text[span.start..span.end] } else { [] }
}

// Returns the span from the first of these nodes to the last.
pub fn Tree.span_of(self, ids: [Id]) -> Span {
  require not ids.is_empty()

  Span { start: @nodes[ids[0]].span.start, end: @nodes[ids[ids.size - 1]].span.end }
}

// Returns the text from the first of these nodes to the last, which is empty if there are none.
pub fn Tree.text_across(self, ids: [Id]) -> [u8] {
  if ids.is_empty() { [] } else { @slice(@span_of(ids)) }
}

// Returns the parts of `span` before, between and after the given nodes.
pub fn Tree.gaps(self, span: Span, inner: [Id]) -> List<Span> {
  var gaps = List<Span>(), start = span.start
  for id in inner {
    gaps.push(Span { start, end: @nodes[id].span.start })
    start = @nodes[id].span.end
  }

  gaps.push(Span { start, end: span.end })
  gaps
}

pub fn Tree.add_group(
  edit self,
  kind: Kind,
  head: Span,
  end: Size,
  take arguments: List<Id>,
) -> Id {
  @add(kind, Span { start: head.start, end }, head, arguments)
}

pub fn Tree.add_phrase(edit self, span: Span, take inner: List<Id>) -> Id {
  @add(:phrase, span, Span { start: span.start, end: span.start }, inner)
}

// A key holds a child's id in place of its text, so each byte of a name is hashed once, however
// deep it is. No name has a line break, so that can set the parts of a key apart.
fn Tree.add(edit self, kind: Kind, span: Span, head: Span, take children: List<Id>) -> Id {
  var spelling_key = List<u8>(), shape_key = List<u8>()
  spelling_key.reserve(64)
  shape_key.reserve(64)
  for index, gap in @gaps(span, children) {
    text = @slice(gap)
    spelling_key.extend(text)
    var at = 0
    while tokens.next_in_type(text, at) is some(token) {
      shape_key.extend(text[token.start..token.end])
      shape_key.push('\n')
      at = token.end
    }

    if children.get(index) is some(child) {
      put_child(edit spelling_key, @nodes[child].spelling)
      put_child(edit shape_key, @nodes[child].shape)
    }
  }

  id = @nodes.size
  spelling = @spellings.get_or_insert(spelling_key, id)
  shape = @shapes.get_or_insert(shape_key, id)
  @nodes.push(Node { kind, span, head, children, spelling, shape })
  id
}

fn put_child(edit key: List<u8>, id: Id) {
  key.push('\n')
  key.put_le64(u64(id))
}

// Goes through the nodes at and below `roots` in reading order. It enters a node only if `visit`
// returns true for it.
pub fn Tree.walk(self, roots: [Id], visit: fn(Id) -> Bool) {
  var waiting = roots.reversed()
  while waiting.pop() is some(id) {
    if visit(id) {
      for child in reverse @nodes[id].children { waiting.push(child) }
    }
  }
}
