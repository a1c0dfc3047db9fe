fn compared(text: Str) -> List<Text> {
  parsed = message.read(text)
  find(parsed).map(found => "{side(parsed.tree, found.left)} | {side(parsed.tree, found.right)}")
}

fn side(tree: Tree, names: [Id]) -> Text {
  names.map(id => tree.text_of(id).utf8_lossy()).join(" ")
}

test "knows how compilers word a comparison" {
  for text in [
    "a.cpp:1:2: error: could not convert ‘w’ from ‘A<x>’ to ‘A<y>’",
    "a.cpp:1:2: error: invalid initialization of reference of type ‘A<x>&’ from expression of type ‘A<y>’",
    "a.cpp:1:2: error: no match for ‘operator=’ (operand types are ‘A<x>’ and ‘A<y>’)",
    "a.cpp:1:2: note: deduced conflicting types for parameter 'T' ('A<x>' vs. 'A<y>')",
    "a.cpp(1): error C2440: 'return': cannot convert from 'A<x>' to 'A<y>'",
    "D.java:2: error: incompatible types: A<x> cannot be converted to A<y>",
    "a.ts(1,2): error TS2322: Type 'A<x>' is not assignable to type 'A<y>'.",
    "  |   ---- ^ \u{1b}[1mexpected `A<x>`, found `A<y>`",
    "  = note: expected struct `A<x>`\n             found struct `A<y>`",
    "error: type mismatch;\n found   : A<x>\n required: A<y>",
    "Expected: A<x>\nActual: A<y>",
  ] {
    expect compared(text) == ["A<x> | A<y>"]
  }

  expect compared("./e.go:3:1: cannot use w (variable of type P[x]) as P[y] value")
    == ["P[x] | P[y]"]
}

test "an aka takes the place of just the type in front of it" {
  for text in [
    "no conversion from 'A<s>' (aka 'A<x>') to 'A<t>' (aka 'A<y>')",
    "no conversion from 'A<x>' to 'A<'t'>::B<t>' (aka 'A<y>')",
    "expected A<x>, found const A<t> & (aka A<y>)",
    "expected A<s> (aka A<x>), found Row (aka A<y>)",
    "expected 'A<s>' (aka 'A<x>')\nfound 'A<t>' (aka 'A<y>')",
  ] {
    expect compared(text) == ["A<x> | A<y>"]
  }

  expect compared("expected 'A<s>' (aka 'int')\nfound 'A<y>'") == [" | A<y>"]
  expect compared("convert 'A<x>' to 'A<s>' (aka 'int') and 'A<y>'") == ["A<x> | ", " | A<y>"]
  expect compared("convert 'A<x>' to 'Count' (aka 'int')") == ["A<x> | "]
  expect compared("cannot add to a value of type 'A<s>' (aka 'A<x>')") == []
  expect compared("passing ‘const Row’ \{aka ‘const A<x>’} as ‘this’ argument") == []
}

test "a known wording compares nothing but its two types" {
  for text in [
    "error: could not convert f(A<w>) from A<x> to A<y> in A<z>",
    `error: cannot convert "f(A<w>)" from "A<x>" to "A<y>" while calling "g<z>"`,
    "error: cannot convert ‘f<w>’ from type ‘A<x>’ to type ‘A<y>’",
    "error: could not convert '\{'a', A<w>()}' from 'A<x>' to 'A<y>' [with T = A<z>]",
    "error: cannot convert A<x> to A<y> for argument 1 to void f(A<z>, A<y>)",
    "error C2664: 'void `anonymous-namespace'::f(A<w>)': cannot convert argument 1 from "
      + "'`anonymous-namespace'::A<x>' to 'const `anonymous namespace'::A<y> &' [A<z>]",
  ] {
    expect compared(text) == ["A<x> | A<y>"]
  }

  expect compared("could not convert ‘f(A<w>)’ from ‘int’ to ‘long’") == [" | "]
}

test "any other wording is split at its words" {
  expect compared("cannot convert ‘f(A<w>)’ (type ‘A<x>’) to type ‘A<y>’") == ["A<w> A<x> | A<y>"]
  expect compared("cannot convert ‘A<x>’ to ‘int’ in assignment") == []
  expect compared("cannot use 1 (untyped int constant) as P[y] value") == []
  expect compared(`f("cannot convert a from b to c") (mismatched types P[x] and P[y])`)
    == ["P[x] | P[y]"]
}

test "other lines compare nothing" {
  expect compared("a.cpp:1:2:   required from ‘void f(A<x>) [with T = A<y>]’") == []
  expect compared("note: candidate: ‘std::expected<x> f(A<x>)’ and A<y>") == []
  expect compared("expected A<x>\nnote: see A<y>\nfound A<z>") == []
}
