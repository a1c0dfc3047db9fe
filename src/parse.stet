// Finds the bracketed names in a line. It never fails: brackets that don't pair up are plain text,
// and any whole names between them are still found.
import ./file_names
import ./spans { Span }
import ./tokens
import ./tree { Id, Kind, Tree }

// A bracket that isn't closed yet. Its commas and groups are at the ends of the parser's lists.
type Frame { kind: Kind, head: Span, closer: u8, first_comma: Size, first_group: Size }

type Parser {
  line: Span,
  frames: List<Frame> = [],
  commas: List<Size> = [],
  groups: List<Id> = [],   // finished, but not yet part of anything larger
  path_end: Size? = none,  // the end of the last name that was part of a path
}

// Adds the names in `line` to the tree, and returns the outermost ones.
pub fn names_in(edit tree: Tree, line: Span) -> List<Id> {
  text = tree.text[..line.end]
  var parser = Parser { line }, at = line.start
  var head_start = at  // where the qualified name that ends at `at` begins
  while at < line.end {
    token = tokens.token_at(text, at, in_type: not parser.frames.is_empty())
    match token.kind {
      :opener => parser.open(text, Span { start: head_start, end: token.end })
      :closer => parser.close(edit tree, at)
      :comma => if not parser.frames.is_empty() { parser.commas.push(at) }
      :boundary => parser.abandon(keep: 0)
      :word | :joiner | :space | :other => {}
    }

    continues_head = token.kind is :word or (token.kind is :joiner and head_start < at)
    if not continues_head { head_start = token.end }
    at = token.end
  }

  var names = List<Id>()
  tree.walk(parser.groups, id => {
    is_name = tree.nodes[id].kind is :name
    if is_name { names.push(id) }
    not is_name
  })

  names
}

fn Parser.open(edit self, text: [u8], head: Span) {
  opener = text[head.end - 1]
  is_name = opener is '<' | '['
    and head.size() > 1
    and not text[head.start].is_digit()
    and text[head.start..head.end] != "template<".bytes  // It declares parameters.

  // Outside a name, brackets belong to the compiler's sentence.
  if not is_name and @frames.is_empty() { return }

  @frames.push(Frame {
    kind: if is_name { :name } else { :brackets },
    head,
    closer: tokens.closer_of(opener),
    first_comma: @commas.size,
    first_group: @groups.size,
  })
}

// Treats all but the outer `keep` open brackets as plain text.
fn Parser.abandon(edit self, keep: Size) {
  if @frames.get(keep) is some(frame) { @commas.truncate(frame.first_comma) }
  @frames.truncate(keep)
}

fn Parser.close(edit self, edit tree: Tree, at: Size) {
  closer = tree.text[at]

  // In `(a<b)` and `(a>b)`, the angle bracket is a comparison.
  while closer != '>' and @frames.last()?.closer == '>' { @abandon(keep: @frames.size - 1) }
  if closer == '>' and @frames.last()?.closer != '>' { return }

  frame = @frames.pop() else return
  commas = @commas.split_off(frame.first_comma)
  if frame.closer != closer { return @abandon(keep: 0) }

  // Even a name that's left as text goes in the tree, so that no other is shortened to look like
  // it.
  inside = Span { start: frame.head.end, end: at }
  arguments = add_arguments(edit tree, inside, commas, @groups[frame.first_group..])
  id = tree.add_group(frame.kind, frame.head, at + 1, arguments)
  @groups.truncate(frame.first_group)

  span = tree.nodes[id].span
  if frame.kind is :name and file_names.is_around(tree.text, @line, span, @path_end) {
    return @leave_path(tree, span)
  }

  @groups.push(id)
}

// Leaves a name as text, along with any that its file name began with, as in `a<b>-c<d>.h`.
fn Parser.leave_path(edit self, tree: Tree, name: Span) {
  @abandon(keep: 0)
  @path_end = name.end

  var start = name.start
  while @groups.last() is some(id)
      and tree.nodes[id].span.end == file_names.start_before(tree.text, @line, start) {
    start = tree.nodes[id].span.start
    @groups.truncate(@groups.size - 1)
  }
}

// Divides what's between a pair of brackets at its commas. `groups` are the nodes in there.
fn add_arguments(edit tree: Tree, inside: Span, commas: [Size], groups: [Id]) -> List<Id> {
  var arguments = List<Id>(), start = inside.start, rest = groups
  if trimmed(tree.text, inside).size() == 0 { return arguments }

  for index in 0..=commas.size {
    end = commas.get(index) else inside.end
    span = trimmed(tree.text, Span { start, end })
    count = rest.find_where(id => tree.nodes[id].span.start >= end) else rest.size
    is_one_group = count == 1 and tree.nodes[rest[0]].span == span
    arguments.push(if is_one_group { rest[0] } else { tree.add_phrase(span, rest[..count]) })
    rest = rest[count..]
    start = end + 1
  }

  arguments
}

fn trimmed(text: [u8], span: Span) -> Span {
  start = span.end - text[span.start..span.end].trim_start().size
  Span { start, end: start + text[start..span.end].trim_end().size }
}
