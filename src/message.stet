// One error, with its lines and the type names in them.
import ./lines { Role }
import ./parse
import ./spans { Span }
import ./stamps
import ./tokens
import ./tree { Id, Tree }

pub data Line {
  span: Span,  // includes the line break
  body: Span,  // what follows the stamp, and all that's read
  role: Role,
  names: List<Id>,  // the outermost ones
}

pub data Message { tree: Tree, lines: List<Line> }

pub spec fn end_of(found: [Line]) -> Int { found.last()?.span.end else 0 }

// Says whether the lines are all of the text, in order.
pub spec fn covers(found: [Line], size: Int) -> Bool {
  end_of(found) == size and every index, line in found {
    line.span.start == end_of(found[..index]) and line.span.end <= size
  }
}

pub fn read(text: [u8], has_stamps: Bool = true) -> Message {
  claim result.tree.text == text and covers(result.lines, text.size)

  var tree = Tree.new(text), found = List<Line>(), start = 0
  while start < text.size {
    line = first_line(text[start..])
    span = Span { start, end: start + line.size }
    next_line = first_line(text[span.end..])
    bare = if has_stamps { stamps.strip(line) } else { line }
    body = Span { start: span.end - bare.size, end: span.end }
    role = lines.role_before(bare, if has_stamps { stamps.strip(next_line) } else { next_line })
    names = match lines.message_start(bare, role) {
      some(offset) => names_from(edit tree, body, offset)
      none => []
    }

    found.push(Line { span, body, role, names })
    start = span.end
  }

  Message { tree, lines: found }
}

// Finds the names from `offset` on. Any before it stay as text, but they go in the tree too, so
// that no other is shortened to look like one of them.
fn names_from(edit tree: Tree, line: Span, offset: Size) -> List<Id> {
  skipped = tokens.without_colors(tree.slice(line)[..offset])
  if skipped.any(byte => byte is '<' | '[') { _ = parse.names_in(edit tree, line) }
  parse.names_in(edit tree, Span { start: line.start + offset, end: line.end })
}

fn first_line(text: [u8]) -> [u8] { text[..(text.find('\n') else return text) + 1] }

pub fn Message.names(self) -> List<Id> { @lines.flat_map(line => line.names) }

// The lines without their stamps or color codes. What looks like a stamp behind a color code isn't
// one, even once that code is gone, so read this without `has_stamps`.
pub fn Message.plain_text(self) -> List<u8> {
  @lines.flat_map(line => tokens.without_colors(@tree.slice(line.body)))
}

// A name with a color code inside isn't parsed, so another could be shortened to look just like it.
pub fn Message.has_colored_name(self) -> Bool {
  if tokens.without_colors(@tree.text).size == @tree.text.size { return false }

  text = @plain_text()
  plain = read(text, has_stamps: false)
  plain.names().map(id => plain.tree.text_of(id)) != @names().map(id => @tree.text_of(id))
}
