// Rewrites one error: its aliases' definitions, then its lines, with a line for each difference.
import ./aliases { Aliases }
import ./choose
import ./comparisons
import ./contrast { Contrast, Difference }
import ./defaults { Table }
import ./message { Message }
import ./omit
import ./tokens { Span }
import ./tree { Id, Tree }

// The output is laid out before the aliases are chosen, since they depend on all that it shows.
type Segment =
  | copied(span: Span, pieces: List<Id>)  // the error's own text, and what in it may be replaced
  | added(List<u8>)

pub fn error(text: [u8], known: Table) -> List<u8> {
  parsed = message.read(text)
  shorter = omit.without_defaults(parsed, known) else return with_aliases(parsed)
  with_aliases(message.read(shorter))
}

fn with_aliases(take parsed: Message) -> List<u8> {
  compared = comparisons.find(parsed)
  marks = contrast.of(edit parsed.tree, compared)
  segments = lay_out(parsed, marks)

  tree = parsed.tree
  shown = segments.flat_map(segment => if segment is :copied(_, pieces) { pieces } else { [] })
  choice = choose.aliases_for(tree, shown, marks.shared_spellings)
  var defined = Aliases.new()
  for id in choice.pieces() {
    defined.define(tree.text, tree.nodes[id].span, choice.spans_in(tree, tree.nodes[id].children))
  }

  sigil = aliases.unused_sigil(tree.text)
  var out = List<u8>()
  defined.print_definitions(edit out, sigil, line_break_of(tree.text))
  for segment in segments {
    match segment {
      :copied(span, pieces) => aliases.print(
        edit out,
        defined.abbreviate(tree.text, span, choice.spans_in(tree, pieces)),
        sigil,
      )
      :added(text) => out.extend(text)
    }
  }

  out
}

fn lay_out(parsed: Message, marks: Contrast) -> List<Segment> {
  line_break = line_break_of(parsed.tree.text)
  var segments = List<Segment>(), waiting = marks.differences[..]
  for index, line in parsed.lines {
    segments.push(:copied(line.span, marks.replaceable(line.names)))

    // Nothing may come between a message and the source code that it points to.
    if parsed.lines.get(index + 1)?.role is some(:excerpt | :label) { continue }

    is_ended = parsed.tree.slice(line.span).ends_with("\n")
    while waiting is [difference, ..] and difference.line <= index {
      if not is_ended { segments.push(:added(line_break.bytes)) }
      describe(edit segments, parsed.tree, marks, difference)
      if is_ended { segments.push(:added(line_break.bytes)) }
      waiting = waiting[1..]
    }
  }

  segments
}

fn describe(edit segments: List<Segment>, tree: Tree, marks: Contrast, difference: Difference) {
  head = tree.head_of(difference.place.name)
  position = difference.place.argument + 1
  segments.push(:added(concat([
    "  differs in argument {position} of ",
    head[..head.size - 1],
    ": ",
  ])))
  segments.push(side(tree, marks, difference.left))
  segments.push(:added(" vs ".bytes))
  segments.push(side(tree, marks, difference.right))
}

fn side(tree: Tree, marks: Contrast, ids: [Id]) -> Segment {
  if ids.is_empty() { return :added("(nothing)".bytes) }
  :copied(tree.span_of(ids), marks.replaceable(ids))
}

fn line_break_of(text: [u8]) -> Str {
  if text[..text.find_or_end('\n')].ends_with("\r") { "\r\n" } else { "\n" }
}
