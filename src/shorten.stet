// Rewrites one error: its aliases' definitions, then its lines, with a line for each difference.
import ./aliases { Aliases }
import ./apart
import ./choose { Choice }
import ./comparisons
import ./contrast { Contrast, Difference }
import ./defaults { Table }
import ./edits { Shorter }
import ./message { Message }
import ./notation
import ./omit
import ./spans { Span }
import ./strip
import ./tree { Id, Tree }

// The output is laid out before the aliases are chosen, since they depend on all that it shows.
type Segment =
  | line(span: Span, pieces: List<Id>)    // a line of the error, and what in it may be replaced
  | quoted(span: Span, pieces: List<Id>)  // a part of one that a `differs` line repeats
  | added(List<u8>)

spec fn text_of(segment: Segment, source: [u8]) -> [u8] {
  match segment {
    :line(span, _) | :quoted(span, _) => if span.end <= source.size {
      source[span.start..span.end]
    } else {
      []
    }
    :added(text) => text
  }
}

spec fn in_full(segments: [Segment], source: [u8]) -> [u8] {
  segments.flat_map(segment => text_of(segment, source))
}

spec fn own_lines(segments: [Segment], source: [u8]) -> [u8] {
  segments.flat_map(segment => if segment is :line(_, _) { text_of(segment, source) } else { [] })
}

// Says whether `output` defines some aliases, and then expands to `source` with text added to it.
spec fn is_printing_of(output: [u8], source: [u8]) -> Bool {
  any segments: List<Segment> {
    own_lines(segments, source) == source and any defined: Aliases {
      defined.reads_back(output, in_full(segments, source), line_break_of(source))
    }
  }
}

// The same, for `source` as it is, or once it has lost some prefixes.
spec fn is_stripped_printing_of(output: [u8], source: [u8], given: [Text]) -> Bool {
  is_printing_of(output, source) or any shorter: Shorter {
    strip.only_lacks_prefixes(shorter, source, given) and is_printing_of(output, shorter.text)
  }
}

pub fn error(text: [u8], known: Table, given: [Text] = []) -> List<u8> {
  claim if known.is_empty() and given.is_empty() { is_printing_of(result, text) }
  claim if known.is_empty() { is_stripped_printing_of(result, text, given) }
  claim if message.read(text) returns original {
    is_stripped_printing_of(result, text, given) or any shorter: Shorter {
      omit.only_lacks_defaults(shorter, original.tree, known)
        and is_stripped_printing_of(result, shorter.text, given)
        and if message.read(shorter.text) returns reread {
          apart.holds(original.tree, shorter.removed, reread.tree)
        }
    }
  }

  parsed = message.read(text)
  shorter = omit.without_defaults(parsed, known) else return stripped(parsed, given)
  reread = message.read(shorter.text)
  stripped(
    if apart.holds(parsed.tree, shorter.removed, reread.tree) { reread } else { parsed },
    given,
  )
}

// Does all that comes after the removal of defaults.
fn stripped(take parsed: Message, given: [Text]) -> List<u8> {
  proved require message.covers(parsed.lines, parsed.tree.text.size)

  claim is_stripped_printing_of(result, (old parsed).tree.text, given)

  // Nothing is stripped without the check that different types stay apart.
  claim is_printing_of(result, (old parsed).tree.text) or any shorter: Shorter {
    strip.only_lacks_prefixes(shorter, (old parsed).tree.text, given)
      and is_printing_of(result, shorter.text)
      and if message.read(shorter.text) returns reread {
        apart.holds((old parsed).tree, [], reread.tree)
      }
  }

  shorter = strip.without_prefixes(parsed, given) else return with_aliases(parsed)
  reread = message.read(shorter.text)
  with_aliases(if apart.holds(parsed.tree, [], reread.tree) { reread } else { parsed })
}

fn with_aliases(take parsed: Message) -> List<u8> {
  proved require message.covers(parsed.lines, parsed.tree.text.size)

  claim is_printing_of(result, (old parsed).tree.text)

  compared = comparisons.find(parsed)
  marks = contrast.of(edit parsed.tree, compared)
  print(parsed.tree, lay_out(parsed, marks), marks, line_break_of(parsed.tree.text))
}

fn print(tree: Tree, segments: [Segment], marks: Contrast, line_break: Str) -> List<u8> {
  claim any defined: Aliases {
    defined.reads_back(result, in_full(segments, tree.text), line_break)
  }

  shown = segments.flat_map(segment => match segment {
    :line(_, pieces) | :quoted(_, pieces) => pieces
    :added(_) => []
  })

  choice = choose.aliases_for(tree, shown, marks.view.shared_spellings)
  Draft { text, parts } = draft(tree, segments, choice)

  dollars = max(notation.dollars_for(tree.text), notation.dollars_for(text))
  var defined = Aliases.new(dollars)
  for id in choice.pieces() {
    defined.define(tree.text, tree.nodes[id].span, choice.spans_in(tree, tree.nodes[id].children))
  }

  defined.print(text, parts, line_break)
}

// The output without aliases, and the parts of it that were chosen to have one.
type Draft { text: List<u8>, parts: List<Span> }

fn draft(tree: Tree, segments: [Segment], choice: Choice) -> Draft {
  claim result.text == in_full(segments, tree.text)

  var text = List<u8>(), parts = List<Span>()
  for segment in segments {
    match segment {
      :line(span, pieces) | :quoted(span, pieces) => {
        shift = text.size - span.start
        for part in choice.spans_in(tree, pieces) { parts.push(part.moved(shift)) }
        text.extend(tree.slice(span))
      }
      :added(bytes) => text.extend(bytes)
    }
  }

  Draft { text, parts }
}

fn lay_out(parsed: Message, marks: Contrast) -> List<Segment> {
  proved require message.covers(parsed.lines, parsed.tree.text.size)

  // No line is lost, repeated or moved.
  claim own_lines(result, parsed.tree.text) == parsed.tree.text

  line_break = line_break_of(parsed.tree.text)
  var segments = List<Segment>(), waiting = marks.differences[..]
  for index, line in parsed.lines {
    invariant own_lines(segments, parsed.tree.text)
      == parsed.tree.text[..message.end_of(parsed.lines[..index])]

    segments.push(:line(line.span, marks.view.replaceable(line.names)))

    // Nothing may come between a message and the source code that it points to.
    if parsed.lines.get(index + 1)?.role is some(:excerpt | :label) { continue }

    is_ended = parsed.tree.slice(line.span).ends_with("\n")
    while waiting is [difference, ..] and difference.line <= index {
      invariant own_lines(segments, parsed.tree.text) == parsed.tree.text[..line.span.end]

      if not is_ended { segments.push(:added(line_break.bytes)) }
      describe(edit segments, parsed.tree, marks, difference)
      if is_ended { segments.push(:added(line_break.bytes)) }
      waiting = waiting[1..]
    }
  }

  segments
}

fn describe(edit segments: List<Segment>, tree: Tree, marks: Contrast, difference: Difference) {
  claim own_lines(segments, tree.text) == own_lines(old segments, tree.text)

  head = tree.head_of(difference.place.name)
  position = difference.place.argument + 1
  segments.push(:added(concat([
    "  differs in argument {position} of ",
    head[..head.size - 1],
    ": ",
  ])))
  segments.push(side(tree, marks, difference.left))
  segments.push(:added(" vs ".bytes))
  segments.push(side(tree, marks, difference.right))
}

fn side(tree: Tree, marks: Contrast, ids: [Id]) -> Segment {
  if ids.is_empty() { return :added("(nothing)".bytes) }
  :quoted(tree.span_of(ids), marks.view.replaceable(ids))
}

fn line_break_of(text: [u8]) -> Str {
  if text[..text.find_or_end('\n')].ends_with("\r") { "\r\n" } else { "\n" }
}
