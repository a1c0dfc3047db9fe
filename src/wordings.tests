// The wordings that README.md lists: first as the compilers write them, and then with generated
// types and lures. Any others are in comparisons.tests.
import server/scenarios
import ./helpers/command { filtered }
import ./helpers/mismatches { Aka, Mismatch, Quotes, Typedef, compared }
import ./helpers/reader { named_in, shortened }
import ./helpers/samples { pick }

test "rustc's \"can't compare\" and javac's \"incomparable types\" are comparisons" with scenarios {
  log = """
    error[E0277]: can't compare `HashMap<Vec<String>, Option<u64>>` with `HashMap<Vec<String>, Option<u32>>`
     --> a.rs:6:10
    I.java:3: error: incomparable types: Map<Set<String>,List<Long>> and Map<Set<String>,List<Integer>>
      boolean x = a == b;
                    ^

    """
  expect filtered(log) == """
    let $1 = Vec<String>
    error[E0277]: can't compare `HashMap<$1, Option<u64>>` with `HashMap<$1, Option<u32>>`
     --> a.rs:6:10
      differs in argument 1 of Option: u64 vs u32
    let $1 = Set<String>
    I.java:3: error: incomparable types: Map<$1,List<Long>> and Map<$1,List<Integer>>
      boolean x = a == b;
                    ^
      differs in argument 1 of List: Long vs Integer

    """
}

test "GCC's distinct pointer types and invalid casts are comparisons" with scenarios {
  log = """
    a.cpp: In function ‘void f(std::map<std::basic_string<char>, std::vector<long int> >*, std::map<std::basic_string<char>, std::vector<int> >*)’:
    a.cpp:7:9: error: comparison between distinct pointer types ‘std::map<std::basic_string<char>, std::vector<long int> >*’ and ‘std::map<std::basic_string<char>, std::vector<int> >*’ lacks a cast
        7 |   if (a == b) \{}
          |       ~~^~~~
    a.cpp:8:12: error: invalid ‘static_cast’ from type ‘std::map<std::basic_string<char>, std::vector<long int> >*’ to type ‘std::map<std::basic_string<char>, std::vector<int> >*’
    a.cpp:9:12: error: invalid cast from type ‘std::map<std::basic_string<char>, std::vector<long int> >’ to type ‘std::map<std::basic_string<char>, std::vector<int> >’
    a.cpp:10:3: error: invalid ‘const_cast’ from type ‘Box<long int>*’ to type ‘int*’

    """
  expect filtered(log) == """
    let $1 = std::basic_string<char>
    a.cpp: In function ‘void f(std::map<$1, std::vector<long int> >*, std::map<$1, std::vector<int> >*)’:
    a.cpp:7:9: error: comparison between distinct pointer types ‘std::map<$1, std::vector<long int> >*’ and ‘std::map<$1, std::vector<int> >*’ lacks a cast
        7 |   if (a == b) \{}
          |       ~~^~~~
      differs in argument 1 of std::vector: long int vs int
    let $1 = std::basic_string<char>
    a.cpp:8:12: error: invalid ‘static_cast’ from type ‘std::map<$1, std::vector<long int> >*’ to type ‘std::map<$1, std::vector<int> >*’
      differs in argument 1 of std::vector: long int vs int
    let $1 = std::basic_string<char>
    a.cpp:9:12: error: invalid cast from type ‘std::map<$1, std::vector<long int> >’ to type ‘std::map<$1, std::vector<int> >’
      differs in argument 1 of std::vector: long int vs int
    a.cpp:10:3: error: invalid ‘const_cast’ from type ‘Box<long int>*’ to type ‘int*’

    """
}

test "a TypeScript type isn't split at a field or a parameter named `to`" with scenarios {
  log = """
    a.ts(3,7): error TS2322: Type '\{ from: Box<string>; to: Box<number>; }' is not assignable to type '\{ from: Box<string>; to: Box<boolean>; }'.
    a.ts(8,5): error TS2345: Argument of type '(from: Box<string>, to: Box<number>) => void' is not assignable to parameter of type '(from: Box<string>, to: Box<boolean>) => void'.

    """
  expect filtered(log) == """
    let $1 = Box<string>
    a.ts(3,7): error TS2322: Type '\{ from: $1; to: Box<number>; }' is not assignable to type '\{ from: $1; to: Box<boolean>; }'.
      differs in argument 1 of Box: number vs boolean
    let $1 = Box<string>
    a.ts(8,5): error TS2345: Argument of type '(from: $1, to: Box<number>) => void' is not assignable to parameter of type '(from: $1, to: Box<boolean>) => void'.
      differs in argument 1 of Box: number vs boolean

    """
}

test "an expression that the message quotes isn't compared" {
  gcc = """
    h.cpp:7:36: error: could not convert ‘wrap((b, Box<W>()))’ from ‘Box<long int>’ to ‘Box<int>’
    """
  expect shortened(gcc) == gcc + "\n  differs in argument 1 of Box: long int vs int"

  go = """
    ./g.go:7:22: cannot use mk[Set[uint]](Box[int]\{}) (value of struct type Box[Set[uint]]) as Box[Set[int]] value in argument to two
    """
  expect shortened(go) == go + "\n  differs in argument 1 of Set: uint vs int"

  plain = """
    a.cpp:5:9: error: could not convert ‘count((b, Box<W>()))’ from ‘int’ to ‘Box<int>’
    """
  expect shortened(plain) == plain
}

test "a signature that the message quotes isn't compared" {
  table_text = "std::vector<T, A = std::allocator<T>>\n"
  input = """
    a.cpp(12,5): error C2664: 'void f(const std::vector<int,std::allocator<int>> &,const std::vector<char,std::allocator<char>> &)': cannot convert argument 2 from 'std::vector<long,std::allocator<long>>' to 'const std::vector<char,std::allocator<char>> &'
    """
  expect shortened(input, table_text) == """
    a.cpp(12,5): error C2664: 'void f(const std::vector<int> &,const std::vector<char> &)': cannot convert argument 2 from 'std::vector<long>' to 'const std::vector<char> &'
      differs in argument 1 of std::vector: long vs char
    """
}

test "a known wording compares nothing but its two types" {
  for text in [
    "error: could not convert f(A<w>) from A<x> to A<y> in A<z>",
    `error: cannot convert "f(A<w>)" from "A<x>" to "A<y>" while calling "g<z>"`,
    "error: cannot convert ‘f<w>’ from type ‘A<x>’ to type ‘A<y>’",
    "error: could not convert '\{'a', A<w>()}' from 'A<x>' to 'A<y>' [with T = A<z>]",
    "error: cannot convert A<x> to A<y> for argument 1 to void f(A<z>, A<y>)",
    "error C2664: 'void `anonymous-namespace'::f(A<w>)': cannot convert argument 1 from "
      + "'`anonymous-namespace'::A<x>' to 'const `anonymous namespace'::A<y> &' [A<z>]",
  ] {
    expect compared(text) == ["A<x> | A<y>"]
  }

  expect compared("could not convert ‘f(A<w>)’ from ‘int’ to ‘long’") == [" | "]
}

// Text that an expression may hold, and that looks like the compiler's own words.
const cpp_lures: List<Text> = [
  "x",
  "(from + to + as)",
  "'a'",
  `'"'`,
  `'\''`,
  "'('",
  `(const char*)"it\'s \" from \'a\' to \'b\' for argument (aka "`,
  `"cannot use x (value of type y) as z"`,
]

const go_lures: List<Text> = [
  "x",
  "from + to + as + of",
  `'"'`,
  "')'",
  "x.(func(value, in int))",
  "`(value of type x) as y`",
  `"\" (value of type x) as y"`,
  `"cannot convert x from 'a' to 'b'"`,
]

// Puts the decoy before, between and after the chosen lures.
fn Mismatch.arguments(self, lures: [Text], choices: [u8]) -> Text {
  @decoy() + choices.map(choice => ", {pick(lures, choice)}, {@decoy()}").join("")
}

test "a conversion compares its two types, whatever else it quotes" (
  mismatch: Mismatch,
  choices: List<u8>,
  typedef: (Typedef, Aka)?,
  quotes: Quotes,
) {
  [a, b] = [mismatch.left(), mismatch.right()].map(meaning => match typedef {
    some((front, aka)) => mismatch.explained(meaning, front, aka, quotes)
    none => quotes.around(meaning)
  }) else panic("there are two")

  call = quotes.around("f({mismatch.arguments(cpp_lures, choices)})")
  signature = quotes.around("{mismatch.decoy()} f({mismatch.decoy()}, const from &, const to &)")
  for wording in [
    "could not convert {call} from {a} to {b}",
    "cannot convert {call} from {a} to {b} in {signature}",
    "{signature}: cannot convert argument 2 from {a} to {b}",
    "cannot convert {a} to {b} for argument {quotes.around("1")} to {signature}",
  ] {
    mismatch.expect_found_in("a.cpp:1:2: error: {wording}")
  }
}

test "Go's \"cannot use\" compares its two types, whatever else it quotes" (
  mismatch: Mismatch,
  choices: List<u8>,
) {
  call = "f({mismatch.arguments(go_lures, choices)})"
  (a, b, decoy) = (mismatch.left(), mismatch.right(), mismatch.decoy())
  for wording in [
    "{call} (value of type {a}) as {b} value in argument to {decoy}",
    "{call} (map index expression of struct type {a}) as {b} value: {decoy} has no method",
    "{call} (variable of type {a} constrained by {decoy}) as type {b} in argument to {decoy}",
    "{call} (value of type func(of, value {a})) as func(in, value {b}) value in {decoy} literal",
    "c (constant \":) as {decoy} of type \" of string type {a}) as {b} value in assignment",
  ] {
    mismatch.expect_found_in("./g.go:7:22: cannot use {wording}")
  }
}

test "GCC's casts and pointer comparisons compare their two types, and nothing beside them" (
  mismatch: Mismatch,
  typedef: (Typedef, Aka)?,
  quotes: Quotes,
) {
  [a, b] = [mismatch.left(), mismatch.right()].map(meaning => match typedef {
    some((front, aka)) => mismatch.explained("{meaning}*", front, aka, quotes)
    none => quotes.around("{meaning}*")
  }) else panic("there are two")

  casts: List<Text> = ["cast"]
    + ["static", "const", "reinterpret", "dynamic"].map(kind => quotes.around("{kind}_cast"))
  wordings = casts.map(cast => "invalid {cast} from type {a} to type {b}")
    + ["comparison between distinct pointer types {a} and {b} lacks a cast"]
  decoy = quotes.around(mismatch.decoy())
  for wording in wordings {
    mismatch.expect_found_in("a.cpp:1:2: error: {wording}")
    mismatch.expect_found_in("a.cpp:1:2: error: in {decoy}: {wording} with {decoy}")
  }
}

// Each is a Rust type around ITEM, with words or quotation marks of its own.
const rust_forms: List<Text> = [
  "ITEM",
  "&'a mut ITEM",
  "&'_ ITEM",
  "&[ITEM; 3]",
  "(with, ITEM)",
  "extern \"C\" fn(with) -> ITEM",
  "for<'a> fn(&'a u8) -> ITEM \{with}",
]

test "rustc's and javac's comparisons of values compare their two types, and nothing beside them" (
  mismatch: Mismatch,
) {
  (left, right, decoy) = (mismatch.left(), mismatch.right(), mismatch.decoy())
  for form in rust_forms {
    (a, b) = (form.replace("ITEM", left), form.replace("ITEM", right))
    mismatch.expect_found_in("error[E0277]: can't compare `{a}` with `{b}`")
    mismatch.expect_found_in("error: `{decoy}`: can't compare `{a}` with `{b}` as `{decoy}`")
  }

  mismatch.expect_found_in("I.java:3: error: incomparable types: {left} and {right}")
  mismatch.expect_found_in("error: {decoy}: incomparable types: {left}[] and {right}[] in {decoy}")
}

// A TypeScript type can hold any of these, as a name or in a string.
const typescript_words: List<Text> = [
  "to",
  "from",
  "and",
  "with",
  "as",
  "expected",
  "found",
  "type",
  "aka",
  "\"a to b\"",
  "\"it's \\\" (\"",
  "\"x' is not assignable to type 'y\"",
  "\"Argument of type 'x' is not assignable to parameter of type 'y'\"",
  "'a to b'",
  "`x' is not assignable to type '$\{string}`",
  "`cannot convert x from 'a' to 'b'`",
  "`cannot use x (value of type y) as z`",
  "`can't compare a with b`",
]

// In each of these, WORD is one of those, and ONE and TWO are types.
const typescript_forms: List<Text> = [
  "\{ WORD: ONE; to: TWO; }",
  "(from: ONE, WORD: TWO) => void",
  "[WORD: ONE, and: TWO]",
  "WORD | ONE | WORD | TWO",
  "(x: WORD | ONE) => x is TWO",
  "T extends WORD ? ONE : TWO",
]

const typescript_wordings: List<Text> = [
  "Type 'LEFT' is not assignable to type 'RIGHT'.",
  "Argument of type 'LEFT' is not assignable to parameter of type 'RIGHT'.",
  "Type 'LEFT' is not assignable to type 'RIGHT'. Did you mean 'Box<decoy>'?",
  "Type 'LEFT' is not assignable to type 'RIGHT' with 'exactOptionalPropertyTypes: true'.",
  "Type error: in type 'Box<decoy>': Type 'LEFT' is not assignable to type 'RIGHT'.",
]

// Each layer is a form and a word. It puts a Box beside the layers before it.
fn expect_only_boxes_compared(layers: [(u8, u8)]) {
  var layout = "Box<SIDE0>"
  for index, (form, word) in layers {
    layout = pick(typescript_forms, form)
      .replace("WORD", pick(typescript_words, word))
      .replace("TWO", "Box<SIDE{index + 1}>")
      .replace("ONE", layout)
  }

  for wording in typescript_wordings {
    message = wording
      .replace("LEFT", layout.replace("SIDE", "l"))
      .replace("RIGHT", layout.replace("SIDE", "r"))
    expect named_in("a.ts(1,2): error TS2322: {message}\n")
      == List.filled_by(layers.size + 1, number => "1 of Box: l{number} vs r{number}")
  }
}

test "TypeScript's two types are compared, whatever words they hold" (layers: List<(u8, u8)>) {
  expect_only_boxes_compared(layers)
}

test "each form of a TypeScript type may hold each word" {
  expect_only_boxes_compared([
    (u8(each(0..typescript_forms.size)), u8(each(0..typescript_words.size))),
  ])
}

test "a type that TypeScript cut short in a bracket or a string still ends there" {
  ending = each("; n: \{ a...", "; n: \"a...", "; n: `a...")
  (left, right) = ("\{ from: Box<a>; to: Box<b>{ending}", "\{ from: Box<a>; to: Box<c>{ending}")
  expect named_in("error TS2322: Type '{left}' is not assignable to type '{right}'.\n")
    == ["1 of Box: b vs c"]
}
