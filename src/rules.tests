// Tries the wordings of comparisons on generated errors.
import ./helpers/reader { headline_of, read_back, shortened }
import ./helpers/samples { Type, listing, pick, spelled }

table Quotes | open: Str             | close: Str {
  curly      | "‘"                   | "’"
  straight   | "'"                   | "'"
  colored    | "‘\u{1b}[01m\u{1b}[K" | "\u{1b}[m\u{1b}[K’"
}

fn Quotes.around(self, text: Str) -> Text { "{@open}{text}{@close}" }

// Two types that a compiler compares, and a name that it only mentions.
type Mismatch { common: Type, brackets: Brackets, mentioned: Type }
type Brackets = both | only_left | only_right

fn Mismatch.left(self) -> Text {
  if @brackets is :only_right { "int" } else { "outer<{spelled(@common)}, a_long_template<ONE>>" }
}

fn Mismatch.right(self) -> Text {
  if @brackets is :only_left { "int" } else { "outer<{spelled(@common)}, a_long_template<TWO>>" }
}

// It has the same head as the compared types, so it would line up with either.
fn Mismatch.decoy(self) -> Text { "outer<Decoy, Lure, Bait, {spelled(@mentioned)}>" }

// Checks an error that starts with `line`, and goes on to make every name in it worth an alias.
fn Mismatch.expect_found_in(self, line: Str) {
  text = "{line}\n" + listing([@left(), @left(), @right(), @right(), @decoy(), @decoy()])
  output = shortened(text)
  expect read_back(output) == text

  shown = headline_of(output)
  differences = output.lines().filter(each => each.starts_with("  differs"))
  expect not shown.contains("Decoy")
  if @brackets is :both {
    expect differences == ["  differs in argument 1 of a_long_template: ONE vs TWO"]
    expect shown.contains("ONE") and shown.contains("TWO")
  } else {
    expect differences == []
    expect shown.contains("outer<")
  }
}

type Typedef = plain | member | nested | pointer_to_function | call
type Aka = gcc | old_gcc | clang

fn Mismatch.explained(self, meaning: Str, typedef: Typedef, aka: Aka, quotes: Quotes) -> Text {
  front = match typedef {
    :plain => "Row"
    :member => "const {@decoy()}::value_type&"
    :nested => "{@decoy()}::{@decoy()}"
    :pointer_to_function => "{@decoy()} (*)({@decoy()}, Row)"
    :call => "decltype (f({@decoy()}(), 'a'))"
  }

  match aka {
    :gcc => "{quotes.around(front)} \{aka {quotes.around(meaning)}}"
    :old_gcc => quotes.around("{front} \{aka {meaning}}")
    :clang => "{quotes.around(front)} (aka {quotes.around(meaning)})"
  }
}

test "only what an aka stands for is compared" (
  mismatch: Mismatch,
  typedefs: (Typedef, Typedef),
  aka: Aka,
  quotes: Quotes,
) {
  left = mismatch.explained(mismatch.left(), typedefs.0, aka, quotes)
  right = mismatch.explained(mismatch.right(), typedefs.1, aka, quotes)
  for (a, b) in [
    (left, right),
    (left, quotes.around(mismatch.right())),
    (quotes.around(mismatch.left()), right),
  ] {
    mismatch.expect_found_in("a.cpp:1:2: note: no known conversion from {a} to {b}")
    mismatch.expect_found_in("a.cpp:1:2: error: no match (operand types are {a} and {b})")
  }
}

// Text that an expression may hold, and that looks like the compiler's own words.
const cpp_lures: List<Text> = [
  "x",
  "(from + to + as)",
  "'a'",
  `'"'`,
  `'\''`,
  "'('",
  `(const char*)"it\'s \" from \'a\' to \'b\' for argument (aka "`,
  `"cannot use x (value of type y) as z"`,
]

const go_lures: List<Text> = [
  "x",
  "from + to + as + of",
  `'"'`,
  "')'",
  "x.(func(value, in int))",
  "`(value of type x) as y`",
  `"\" (value of type x) as y"`,
  `"cannot convert x from 'a' to 'b'"`,
]

// Puts the decoy before, between and after the chosen lures.
fn Mismatch.arguments(self, lures: [Text], choices: [u8]) -> Text {
  @decoy() + choices.map(choice => ", {pick(lures, choice)}, {@decoy()}").join("")
}

test "a conversion compares its two types, whatever else it quotes" (
  mismatch: Mismatch,
  choices: List<u8>,
  typedef: (Typedef, Aka)?,
  quotes: Quotes,
) {
  [a, b] = [mismatch.left(), mismatch.right()].map(meaning => match typedef {
    some((front, aka)) => mismatch.explained(meaning, front, aka, quotes)
    none => quotes.around(meaning)
  }) else panic("there are two")

  call = quotes.around("f({mismatch.arguments(cpp_lures, choices)})")
  signature = quotes.around("{mismatch.decoy()} f({mismatch.decoy()}, const from &, const to &)")
  for wording in [
    "could not convert {call} from {a} to {b}",
    "cannot convert {call} from {a} to {b} in {signature}",
    "{signature}: cannot convert argument 2 from {a} to {b}",
    "cannot convert {a} to {b} for argument {quotes.around("1")} to {signature}",
  ] {
    mismatch.expect_found_in("a.cpp:1:2: error: {wording}")
  }
}

test "Go's \"cannot use\" compares its two types, whatever else it quotes" (
  mismatch: Mismatch,
  choices: List<u8>,
) {
  call = "f({mismatch.arguments(go_lures, choices)})"
  (a, b, decoy) = (mismatch.left(), mismatch.right(), mismatch.decoy())
  for wording in [
    "{call} (value of type {a}) as {b} value in argument to {decoy}",
    "{call} (map index expression of struct type {a}) as {b} value: {decoy} has no method",
    "{call} (variable of type {a} constrained by {decoy}) as type {b} in argument to {decoy}",
    "{call} (value of type func(of, value {a})) as func(in, value {b}) value in {decoy} literal",
    "c (constant \":) as {decoy} of type \" of string type {a}) as {b} value in assignment",
  ] {
    mismatch.expect_found_in("./g.go:7:22: cannot use {wording}")
  }
}

test "GCC's casts and pointer comparisons compare their two types, and nothing beside them" (
  mismatch: Mismatch,
  typedef: (Typedef, Aka)?,
  quotes: Quotes,
) {
  [a, b] = [mismatch.left(), mismatch.right()].map(meaning => match typedef {
    some((front, aka)) => mismatch.explained("{meaning}*", front, aka, quotes)
    none => quotes.around("{meaning}*")
  }) else panic("there are two")

  casts: List<Text> = ["cast"]
    + ["static", "const", "reinterpret", "dynamic"].map(kind => quotes.around("{kind}_cast"))
  wordings = casts.map(cast => "invalid {cast} from type {a} to type {b}")
    + ["comparison between distinct pointer types {a} and {b} lacks a cast"]
  decoy = quotes.around(mismatch.decoy())
  for wording in wordings {
    mismatch.expect_found_in("a.cpp:1:2: error: {wording}")
    mismatch.expect_found_in("a.cpp:1:2: error: in {decoy}: {wording} with {decoy}")
  }
}

// Each is a Rust type around ITEM, with words or quotation marks of its own.
const rust_forms: List<Text> = [
  "ITEM",
  "&'a mut ITEM",
  "&'_ ITEM",
  "&[ITEM; 3]",
  "(with, ITEM)",
  "extern \"C\" fn(with) -> ITEM",
  "for<'a> fn(&'a u8) -> ITEM \{with}",
]

test "rustc's and javac's comparisons of values compare their two types, and nothing beside them" (
  mismatch: Mismatch,
) {
  (left, right, decoy) = (mismatch.left(), mismatch.right(), mismatch.decoy())
  for form in rust_forms {
    (a, b) = (form.replace("ITEM", left), form.replace("ITEM", right))
    mismatch.expect_found_in("error[E0277]: can't compare `{a}` with `{b}`")
    mismatch.expect_found_in("error: `{decoy}`: can't compare `{a}` with `{b}` as `{decoy}`")
  }

  mismatch.expect_found_in("I.java:3: error: incomparable types: {left} and {right}")
  mismatch.expect_found_in("error: {decoy}: incomparable types: {left}[] and {right}[] in {decoy}")
}
