fn quoted(line: Str) -> Text {
  in_line(line).map(span => line[span.start..span.end]).join("|")
}

test quoted {
  "‘void g(T)’ hides 'void f(T)' and ‘h’" => "void g(T)|void f(T)|h"
  "'f()' ('g()'), \u{1b}[1m'h()'"         => "f()|g()|h()"
  "‘puts(\"'f()'\")’"                     => "puts(\"'f()'\")"
  "\"f()\" `g()` “h()”"                   => ""
  "‘f()' and 'g()"                        => ""
  "'f()’"                                 => ""
}

test "an apostrophe or a stray mark doesn't hide the text after it" {
  for before in ["can't use", "the users'", "`g()' or", "&'a T or", "‘g() or", "’", "'(' or"] {
    expect quoted("{before} ‘f(T)’") == "f(T)"
    expect quoted("{before} 'f(T)'") == "f(T)"
  }

  expect quoted("'operator<' 'f(T)'") == "operator<|f(T)"
}

test "a character doesn't end the text that it's in" {
  character = each(`'a'`, `' '`, `'\''`, `'\\'`, `'\012'`, `'"'`)
  text = "f(Tag<{character}>) [with char C = {character}]"
  expect quoted("'{text}' or ‘{text}’") == "{text}|{text}"
}
