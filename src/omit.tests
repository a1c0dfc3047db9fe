import ./helpers/samples { table_of }

fn omitted(text: Str) -> Text {
  known = table_of("vec<T, A = alloc<T>>\nvec<T, A = Global>\nless<T = void>\nstr<C, T = a, U = b>")
  (without_defaults(message.read(text), known)?.text else text.bytes).utf8_lossy()
}

test "defaults go at every level" {
  expect omitted("‘vec<vec<int, alloc<int> >, alloc<vec<int, alloc<int> > > >&’")
    == "‘vec<vec<int> >&’"
  expect omitted("f(set<x, less<void>>, vec<vec<u8, Global>, Global>)")
    == "f(set<x, less<>>, vec<vec<u8>>)"
  expect omitted("vec<int,alloc<int>> vec<int, alloc<int> >") == "vec<int> vec<int>"
}

test "a name keeps its defaults if another type already looks like that" {
  expect omitted("vec<int, Global>\nnote: A<vec<int >> vec<u8, Global>")
    == "vec<int, Global>\nnote: A<vec<int >> vec<u8>"
  expect omitted("vec<int, Global> const, vec<int>const") == "vec<int, Global> const, vec<int>const"
  expect omitted("less<void> less< >") == "less<void> less< >"
}

test "a twin counts even where it can't be shortened itself" {
  for text in [
    "  |  vec<int>   vec<int, Global>",
    "expected vec<int> at a.c:3: found vec<int, Global>",
  ] {
    expect omitted(text) == text
  }

  // Source code may spell the very same type without its defaults.
  expect omitted("vec<int, Global>\n 1 | vec<int> x;") == "vec<int>\n 1 | vec<int> x;"
}

test "only one of two types gets a short form that both could have" {
  expect omitted("vec<int, Global> vec<int, alloc<int>>") == "vec<int> vec<int, alloc<int>>"
  expect omitted("A<str<c, a, b>> A<str<c, a>>") == "A<str<c>> A<str<c, a>>"
}

test "members, file names and source code keep theirs" {
  text = "A<B>::vec<int, Global> vec<int, Global>.h\n 1 | vec<int, Global>"
  expect omitted(text) == text
}

test "color around a name doesn't matter, but color inside one could hide a twin" {
  expect omitted("\u{1b}[01mvec<int, Global>\u{1b}[m") == "\u{1b}[01mvec<int>\u{1b}[m"
  text = "vec<int, Global> vec<\u{1b}[32mint\u{1b}[m>"
  expect omitted(text) == text
}
