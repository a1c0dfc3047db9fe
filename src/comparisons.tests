// Akas, and the wordings that are only known by their words. The listed ones are in wordings.tests.
import ./helpers/mismatches { Aka, Mismatch, Quotes, Typedef, compared }
import ./helpers/reader { shortened }

test "knows how compilers word a comparison" {
  for text in [
    "a.cpp:1:2: error: could not convert ‘w’ from ‘A<x>’ to ‘A<y>’",
    "a.cpp:1:2: error: invalid initialization of reference of type ‘A<x>&’ from expression of type ‘A<y>’",
    "a.cpp:1:2: error: no match for ‘operator=’ (operand types are ‘A<x>’ and ‘A<y>’)",
    "a.cpp:1:2: note: deduced conflicting types for parameter 'T' ('A<x>' vs. 'A<y>')",
    "a.cpp(1): error C2440: 'return': cannot convert from 'A<x>' to 'A<y>'",
    "D.java:2: error: incompatible types: A<x> cannot be converted to A<y>",
    "a.ts(1,2): error TS2322: Type 'A<x>' is not assignable to type 'A<y>'.",
    "  |   ---- ^ \u{1b}[1mexpected `A<x>`, found `A<y>`",
    "  = note: expected struct `A<x>`\n             found struct `A<y>`",
    "error: type mismatch;\n found   : A<x>\n required: A<y>",
    "Expected: A<x>\nActual: A<y>",
  ] {
    expect compared(text) == ["A<x> | A<y>"]
  }

  expect compared("./e.go:3:1: cannot use w (variable of type P[x]) as P[y] value")
    == ["P[x] | P[y]"]
}

test "an aka takes the place of just the type in front of it" {
  for text in [
    "no conversion from 'A<s>' (aka 'A<x>') to 'A<t>' (aka 'A<y>')",
    "no conversion from 'A<x>' to 'A<'t'>::B<t>' (aka 'A<y>')",
    "expected A<x>, found const A<t> & (aka A<y>)",
    "expected A<s> (aka A<x>), found Row (aka A<y>)",
    "expected 'A<s>' (aka 'A<x>')\nfound 'A<t>' (aka 'A<y>')",
  ] {
    expect compared(text) == ["A<x> | A<y>"]
  }

  expect compared("expected 'A<s>' (aka 'int')\nfound 'A<y>'") == [" | A<y>"]
  expect compared("convert 'A<x>' to 'A<s>' (aka 'int') and 'A<y>'") == ["A<x> | ", " | A<y>"]
  expect compared("convert 'A<x>' to 'Count' (aka 'int')") == ["A<x> | "]
  expect compared("cannot add to a value of type 'A<s>' (aka 'A<x>')") == []
  expect compared("passing ‘const Row’ \{aka ‘const A<x>’} as ‘this’ argument") == []
}

test "the type inside an aka is compared, and not the name in front of it" {
  row = """
    stl_vector.h:1276:35: note:   no known conversion for argument 1 from ‘std::vector<long int>’ to ‘const std::vector<std::vector<int> >::value_type&’ \{aka ‘const std::vector<int>&’}
    """
  expect shortened(row) == row + "\n  differs in argument 1 of std::vector: long int vs int"

  long_row = """
    stl_vector.h:1276:35: note:   no known conversion for argument 1 from ‘std::vector<std::map<std::__cxx11::basic_string<char>, std::vector<long int> > >’ to ‘const std::vector<std::vector<std::map<std::__cxx11::basic_string<char>, std::vector<int> > > >::value_type&’ \{aka ‘const std::vector<std::map<std::__cxx11::basic_string<char>, std::vector<int> > >&’}
    """
  expect shortened(long_row) == """
    let $1 = std::__cxx11::basic_string<char>
    stl_vector.h:1276:35: note:   no known conversion for argument 1 from ‘std::vector<std::map<$1, std::vector<long int> > >’ to ‘const std::vector<std::vector<std::map<$1, std::vector<int> > > >::value_type&’ \{aka ‘const std::vector<std::map<$1, std::vector<int> > >&’}
      differs in argument 1 of std::vector: long int vs int
    """

  element = """
    a.cpp:9:105: error: no match for ‘operator=’ (operand types are ‘std::map<int, std::map<int, char> >::mapped_type’ \{aka ‘std::map<int, char>’} and ‘std::map<int, long int>’)
    """
  expect shortened(element) == element + "\n  differs in argument 2 of std::map: char vs long int"

  both = """
    a.cpp:3:5: error: no viable conversion from 'Row<Small>' (aka 'vector<int>') to 'Row<Large>' (aka 'vector<long>')
    """
  expect shortened(both) == both + "\n  differs in argument 1 of vector: int vs long"

  plain = """
    a.cpp:4:9: error: cannot convert ‘std::vector<long int>’ to ‘std::vector<int>::value_type’ \{aka ‘int’}
    """
  expect shortened(plain) == plain
}

test "only what an aka stands for is compared" (
  mismatch: Mismatch,
  typedefs: (Typedef, Typedef),
  aka: Aka,
  quotes: Quotes,
) {
  left = mismatch.explained(mismatch.left(), typedefs.0, aka, quotes)
  right = mismatch.explained(mismatch.right(), typedefs.1, aka, quotes)
  for (a, b) in [
    (left, right),
    (left, quotes.around(mismatch.right())),
    (quotes.around(mismatch.left()), right),
  ] {
    mismatch.expect_found_in("a.cpp:1:2: note: no known conversion from {a} to {b}")
    mismatch.expect_found_in("a.cpp:1:2: error: no match (operand types are {a} and {b})")
  }
}

test "any other wording is split at its words" {
  expect compared("cannot convert ‘f(A<w>)’ (type ‘A<x>’) to type ‘A<y>’") == ["A<w> A<x> | A<y>"]
  expect compared("cannot convert ‘A<x>’ to ‘int’ in assignment") == []
  expect compared("cannot use 1 (untyped int constant) as P[y] value") == []
  expect compared(`f("cannot convert a from b to c") (mismatched types P[x] and P[y])`)
    == ["P[x] | P[y]"]
}

test "other lines compare nothing" {
  expect compared("a.cpp:1:2:   required from ‘void f(A<x>) [with T = A<y>]’") == []
  expect compared("note: candidate: ‘std::expected<x> f(A<x>)’ and A<y>") == []
  expect compared("expected A<x>\nnote: see A<y>\nfound A<z>") == []
}
