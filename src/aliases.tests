fn span(start: Size, end: Size) -> Span { Span { start, end } }

test "a definition uses earlier aliases, and text without one stays" {
  text = "A<B<x>, B<y>>!"
  var aliases = Aliases.new(1)
  aliases.define(text, span(2, 6), [])
  aliases.define(text, span(2, 6), [])
  aliases.define(text, span(0, 13), [span(2, 6), span(8, 12)])
  expect aliases.print(text, [span(0, 13)], "\n")
    == "let $1 = B<x>\nlet $2 = A<$1, B<y>>\n$2!".bytes
}

test "no alias goes in front of a digit, even if the caller suggests it" {
  text = "A<x>2 A<x>"
  var aliases = Aliases.new(2)
  aliases.define(text, span(0, 4), [])
  expect aliases.print(text, [span(0, 4), span(6, 10)], "\n") == "let $$1 = A<x>\nA<x>2 $$1".bytes
}
