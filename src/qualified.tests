import ./message
import ./quotes

fn listed(line: Str) -> Text {
  parsed = message.read(line)
  bracketed = parsed.names().map(id => parsed.tree.nodes[id].span)
  quoted = quotes.around_types(line, bracketed)
  in_line(line, bracketed, quoted).map(span => line[span.start..span.end]).join(" ")
}

test "a qualified name runs from its first word to its last" {
  expect listed("a::B<const c::d::E*, F (*)(g.H&)>") == "a::B const c::d::E F g.H"
  expect listed("A<int b::C::*, d::<lambda()>, e.F..., ...g.H>") == "A int b::C d lambda e.F g.H"
  expect listed("A<&'a b::C, \{d:e.F}>") == "A b::C d e.F"
}

test "what follows `::` or a dot doesn't start one, even behind a color code" {
  expect listed("A<::b::C, D<E>::f::G<H>>.I.J") == "A D E H"
  expect listed("::\u{1b}[1mb::C<D>") == "D"
  expect listed("my\u{1b}[1mb::C<D>") == "my D"
}

test "a string has none, unless its marks are how the compiler quotes a type" {
  expect listed(`A<"b::C \" d::E", '"', f::G, "h">`) == "A f::G"
  expect listed(`‘A<L"b::C<D>">’ '"e.F<G>" | H<I>'`) == "A L H I"
  expect listed(`"a.B[c.D]"`) == "a.B c.D"
  expect listed(`‘"’ ‘a::B<"c">’`) == "a::B"
}

test "a file name has none" {
  file = each("app.cpp:3:5", "app.cpp(3,5)", "app.v1-x.h:3", "my-app.d/x", `C\app.h`, "a/b::c:3")
  expect listed("A<(at {file}), b.C>") == "A at b.C"
  expect listed("A<b.C, d::e/2, f::G(1)>") == "A b.C d::e f::G"
}
