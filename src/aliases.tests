fn span(start: Size, end: Size) -> Span { Span { start, end } }

test "a definition uses earlier aliases, and text without one stays" {
  text = "A<B<x>, B<y>>!"
  var aliases = Aliases.new(), out = List<u8>()
  aliases.define(text, span(2, 6), [])
  aliases.define(text, span(2, 6), [])
  aliases.define(text, span(0, 13), [span(2, 6), span(8, 12)])
  aliases.print_definitions(edit out, "$", "\n")
  print(edit out, aliases.abbreviate(text, span(0, 14), [span(0, 13)]), "$")
  expect out == "let $1 = B<x>\nlet $2 = A<$1, B<y>>\n$2!".bytes
}

expect unused_sigil("$_0 $$ 1") == "$"
expect unused_sigil("Outer$1") == "$$"
expect unused_sigil("$$2 $1") == "$$$"
