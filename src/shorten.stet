// Rewrites one error.
import ./aliases { Aliases }
import ./choose
import ./defaults { Table }
import ./message { Message }
import ./omit
import ./tokens { Span }

pub fn error(text: [u8], known: Table) -> List<u8> {
  parsed = message.read(text)
  shorter = omit.without_defaults(parsed, known) else return with_aliases(parsed)
  with_aliases(message.read(shorter))
}

fn with_aliases(parsed: Message) -> List<u8> {
  text = parsed.tree.text
  names = parsed.names()
  choice = choose.aliases_for(parsed.tree, names)

  var defined = Aliases.new()
  for id in choice.pieces() {
    node = parsed.tree.nodes[id]
    defined.define(text, node.span, choice.spans_in(parsed.tree, node.children))
  }

  sigil = aliases.unused_sigil(text)
  var out = List<u8>()
  defined.print_definitions(edit out, sigil, line_break_of(text))
  whole = Span { start: 0, end: text.size }
  aliases.print(
    edit out,
    defined.abbreviate(text, whole, choice.spans_in(parsed.tree, names)),
    sigil,
  )
  out
}

fn line_break_of(text: [u8]) -> Str {
  if text[..text.find_or_end('\n')].ends_with("\r") { "\r\n" } else { "\n" }
}
