// One error, with its lines and the type names in them.
import ./lines { Role }
import ./parse
import ./tokens { Span }
import ./tree { Id, Tree }

pub data Line {
  span: Span,  // includes the line break
  role: Role,
  names: List<Id>,  // the outermost ones
}

pub data Message { tree: Tree, lines: List<Line> }

pub fn read(text: [u8]) -> Message {
  var tree = Tree.new(text), found = List<Line>(), start = 0
  raw_lines = text.split_inclusive('\n')
  for index, line in raw_lines {
    span = Span { start, end: start + line.size }
    role = lines.role_before(line, next_line: raw_lines.get(index + 1) else "")
    names = match lines.message_start(line, role) {
      some(offset) => parse.names_in(edit tree, Span { start: start + offset, end: span.end })
      none => []
    }

    found.push(Line { span, role, names })
    start = span.end
  }

  Message { tree, lines: found }
}

pub fn Message.names(self) -> List<Id> { @lines.flat_map(line => line.names) }
