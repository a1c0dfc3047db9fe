// Tries the rules in NOTES.md on generated errors. It reads the output back as a person would, and
// shares no code with the program.
import ./defaults { Table }
import ./shorten

fn shortened(text: Str, table_text: Str = "") -> Text {
  var known = Table.new()
  known.add_lines(table_text)
  shorten.error(text, known).into_text() else panic("the output of text is text")
}

// Undoes the aliases, and drops the lines that were added. It fails the test if an alias is defined
// twice, used before it's defined, or never used.
fn read_back(output: Str) -> Text {
  var meanings = List<Text>(), sigil = "", restored = ""
  for line in output.split_inclusive('\n') {
    if line.strip_prefix("let ") is some(definition) {
      expect restored == ""
      (alias, some(body)) = definition.trim_suffix("\n").cut_text(" = ") else panic("no body")
      sigil = "$".repeat(alias.count("$"))
      expect alias == "{sigil}{meanings.size + 1}" and output.count(alias) > 1
      meaning = expand(body, sigil, meanings)
      expect not meanings.has(meaning)
      meanings.push(meaning)
    } else if not line.starts_with("  differs in ") {
      restored += expand(line, sigil, meanings)
    }
  }

  restored
}

fn expand(text: Str, sigil: Str, meanings: [Text]) -> Text {
  if sigil == "" { return text }

  var expanded = "", rest = text
  while not rest.is_empty() {
    digits = (rest.strip_prefix(sigil) else "").span(ascii_set("0123456789"))
    if digits.to_int() is some(number) {
      expect 1 <= number <= meanings.size
      expanded += meanings[number - 1]
      rest = rest[sigil.size + digits.size..]
    } else {
      (_, size) = rest.bytes.decode_char(0) else panic("text is UTF-8")
      expanded += rest[..size]
      rest = rest[size..]
    }
  }

  expanded
}

const scraps: List<Text> = [
  "a_rather_long_name<",
  "a_rather_long_name<x>",
  "B[",
  "(",
  "<",
  ">",
  ">",
  ">",
  "]",
  ")",
  ", ",
  " ",
  "x",
  "7",
  "$",
  "$1",
  "'",
  "\"",
  "::",
  ".h",
  "/",
  "\n",
  " expected ",
  " found ",
  "a.c:1: ",
  " | ",
  "^",
  "\u{1b}[1m",
  "x, x, x, x, ",
]

test "any jumble reads back to itself" (choices: List<u8>) {
  jumble = choices.map(choice => scraps[Int(choice) % scraps.size]).join("")
  text = "expected {jumble} found {jumble.replace_first("x", "y")}\n{jumble}\n"
  expect read_back(shortened(text)) == text
}

test "any bytes without a bracket pass through" (bytes: List<u8>) {
  text = bytes.filter(byte => byte is not '<' | '[')
  expect shorten.error(text + text, Table.new()) == text + text
}

type Allocator = unwritten | standard | global | pool

type Type =
  | int
  | widget
  | pointer(Type)
  | function(Type, Type)
  | vector(Type, Allocator)
  | tuple(List<Type>)

const vector_table = "vector<T, A = allocator<T>>\nvector<T, A = Global>"

// With `is_bare`, it leaves out the arguments that the table calls defaults.
fn spelled(value: Type, is_bare: Bool = false) -> Text {
  match value {
    :int => "int"
    :widget => "company::product::Widget"
    :pointer(to) => "{spelled(to, is_bare)}*"
    :function(result, parameter) =>
      "fn({spelled(parameter, is_bare)}) -> {spelled(result, is_bare)}"
    :tuple(items) => "tuple<{items.map(item => spelled(item, is_bare)).join(", ")}>"
    :vector(item, allocator) => {
      inner = spelled(item, is_bare)
      match allocator {
        :standard if not is_bare => "vector<{inner}, allocator<{inner}>>"
        :global if not is_bare => "vector<{inner}, Global>"
        :pool => "vector<{inner}, pool<{inner}>>"
        _ => "vector<{inner}>"
      }
    }
  }
}

fn listing(texts: [Text]) -> Text {
  texts.map(text => "a.cpp:1:2: note: 'Box<{text}>'\n").join("")
}

test "different types never shorten to the same text" (types: List<Type>, item: Type) {
  // These are the types that come closest to each other.
  all_types = types + Allocator.all.map(allocator => Type.vector(item, allocator))
  texts = all_types.map(value => spelled(value))
  output = shortened(listing(texts), vector_table)
  count = Set.of(texts).size
  expect Set.of(output.lines().filter(line => line.starts_with("a.cpp:1:2: "))).size == count
  expect Set.of(read_back(output).lines()).size == count
}

// Makes every vector spell its default the same way, so that no two can be mistaken.
fn standardized(value: Type) -> Type {
  match value {
    :int | :widget => value
    :pointer(to) => :pointer(standardized(to))
    :function(result, parameter) => :function(standardized(result), standardized(parameter))
    :tuple(items) => :tuple(items.map(standardized))
    :vector(item, allocator) =>
      :vector(standardized(item), if allocator is :pool { :pool } else { :standard })
  }
}

test "every default goes, and nothing else" (types: List<Type>) {
  written = types.map(standardized)
  output = shortened(listing(written.map(value => spelled(value))), vector_table)
  expect read_back(output) == listing(written.map(value => spelled(value, is_bare: true)))
}

type Layer { before: List<Type>, after: List<Type> }

fn wrapped(core: Str, layers: [Layer]) -> Text {
  var whole: Text = core
  for layer in layers {
    items =
      layer.before.map(item => spelled(item)) + [whole] + layer.after.map(item => spelled(item))
    whole = "tuple<{items.join(", ")}>"
  }

  whole
}

test "a difference stays in view, and what's around it shrinks" (layers: List<Layer>) {
  left = wrapped("outer<company::product::Widget, ONE>", layers)

  // Both types recur, which mustn't turn them into aliases where they're compared.
  right = left.replace("ONE", "TWO")
  text = "error: expected `{left}`, found `{right}`\n" + listing([left, left, right, right])
  output = shortened(text)
  comparison = output.lines().first_where(line => line.starts_with("error: ")) else panic("lost")
  expect comparison.contains("ONE") and comparison.contains("TWO")
  expect not comparison.contains("Widget")
  expect output.lines().filter(line => line.starts_with("  differs"))
    == ["  differs in argument 2 of outer: ONE vs TWO"]
  expect read_back(output) == text
}

test "the first difference stays in view, whatever else differs after it" (
  layers: List<Layer>,
  extra: Type,
) {
  left = wrapped("a_long_template_name<ONE>", layers)
  right = left.replace("ONE", "TWO")
  endings: List<Text> = ["", "*", " const&", "::Inner<{spelled(extra)}>", ", {spelled(extra)}"]
  for left_ending in endings {
    for right_ending in endings {
      text = "cannot convert 'w' from 'Box<{left}{left_ending}>' to 'Box<{right}{right_ending}>'\n"
      output = shortened(text + listing([left, left, right, right]))
      expect output.lines().any(line => {
        line.starts_with("cannot convert") and line.contains("<ONE>") and line.contains("<TWO>")
      })
    }
  }
}

test "any comparison reads back to itself" (first: Type, second: Type, third: Type) {
  text = "cannot convert A<{spelled(first)}> to A<{spelled(second)}> and A<{spelled(third)}>\n"
  expect read_back(shortened(text)) == text
}

table Quotes | open: Str             | close: Str {
  curly      | "‘"                   | "’"
  straight   | "'"                   | "'"
  colored    | "‘\u{1b}[01m\u{1b}[K" | "\u{1b}[m\u{1b}[K’"
}

fn Quotes.around(self, text: Str) -> Text { "{@open}{text}{@close}" }

// Two types that a compiler compares, and a name that it only mentions.
type Mismatch { common: Type, brackets: Brackets, mentioned: Type }
type Brackets = both | only_left | only_right

fn Mismatch.left(self) -> Text {
  if @brackets is :only_right { "int" } else { "outer<{spelled(@common)}, a_long_template<ONE>>" }
}

fn Mismatch.right(self) -> Text {
  if @brackets is :only_left { "int" } else { "outer<{spelled(@common)}, a_long_template<TWO>>" }
}

// It has the same head as the compared types, so it would line up with either.
fn Mismatch.decoy(self) -> Text { "outer<Decoy, Lure, Bait, {spelled(@mentioned)}>" }

// Checks an error that starts with `line`, and goes on to make every name in it worth an alias.
fn Mismatch.expect_found_in(self, line: Str) {
  text = "{line}\n" + listing([@left(), @left(), @right(), @right(), @decoy(), @decoy()])
  output = shortened(text)
  expect read_back(output) == text

  shown = output.lines().first_where(each => not each.starts_with("let ")) else panic("lost")
  differences = output.lines().filter(each => each.starts_with("  differs"))
  expect not shown.contains("Decoy")
  if @brackets is :both {
    expect differences == ["  differs in argument 1 of a_long_template: ONE vs TWO"]
    expect shown.contains("ONE") and shown.contains("TWO")
  } else {
    expect differences == []
    expect shown.contains("outer<")
  }
}

type Typedef = plain | member | nested | pointer_to_function | call
type Aka = gcc | old_gcc | clang

fn Mismatch.explained(self, meaning: Str, typedef: Typedef, aka: Aka, quotes: Quotes) -> Text {
  front = match typedef {
    :plain => "Row"
    :member => "const {@decoy()}::value_type&"
    :nested => "{@decoy()}::{@decoy()}"
    :pointer_to_function => "{@decoy()} (*)({@decoy()}, Row)"
    :call => "decltype (f({@decoy()}(), 'a'))"
  }

  match aka {
    :gcc => "{quotes.around(front)} \{aka {quotes.around(meaning)}}"
    :old_gcc => quotes.around("{front} \{aka {meaning}}")
    :clang => "{quotes.around(front)} (aka {quotes.around(meaning)})"
  }
}

test "only what an aka stands for is compared" (
  mismatch: Mismatch,
  typedefs: (Typedef, Typedef),
  aka: Aka,
  quotes: Quotes,
) {
  left = mismatch.explained(mismatch.left(), typedefs.0, aka, quotes)
  right = mismatch.explained(mismatch.right(), typedefs.1, aka, quotes)
  for (a, b) in [
    (left, right),
    (left, quotes.around(mismatch.right())),
    (quotes.around(mismatch.left()), right),
  ] {
    mismatch.expect_found_in("a.cpp:1:2: note: no known conversion from {a} to {b}")
    mismatch.expect_found_in("a.cpp:1:2: error: no match (operand types are {a} and {b})")
  }
}

// Text that an expression may hold, and that looks like the compiler's own words.
const cpp_lures: List<Text> = [
  "x",
  "(from + to + as)",
  "'a'",
  `'"'`,
  `'\''`,
  "'('",
  `(const char*)"it\'s \" from \'a\' to \'b\' for argument (aka "`,
  `"cannot use x (value of type y) as z"`,
]

const go_lures: List<Text> = [
  "x",
  "from + to + as + of",
  `'"'`,
  "')'",
  "x.(func(value, in int))",
  "`(value of type x) as y`",
  `"\" (value of type x) as y"`,
  `"cannot convert x from 'a' to 'b'"`,
]

// Puts the decoy before, between and after the chosen lures.
fn Mismatch.arguments(self, lures: [Text], choices: [u8]) -> Text {
  @decoy() + choices.map(choice => ", {lures[Int(choice) % lures.size]}, {@decoy()}").join("")
}

test "a conversion compares its two types, whatever else it quotes" (
  mismatch: Mismatch,
  choices: List<u8>,
  typedef: (Typedef, Aka)?,
  quotes: Quotes,
) {
  [a, b] = [mismatch.left(), mismatch.right()].map(meaning => match typedef {
    some((front, aka)) => mismatch.explained(meaning, front, aka, quotes)
    none => quotes.around(meaning)
  }) else panic("there are two")

  call = quotes.around("f({mismatch.arguments(cpp_lures, choices)})")
  signature = quotes.around("{mismatch.decoy()} f({mismatch.decoy()}, const from &, const to &)")
  for wording in [
    "could not convert {call} from {a} to {b}",
    "cannot convert {call} from {a} to {b} in {signature}",
    "{signature}: cannot convert argument 2 from {a} to {b}",
    "cannot convert {a} to {b} for argument {quotes.around("1")} to {signature}",
  ] {
    mismatch.expect_found_in("a.cpp:1:2: error: {wording}")
  }
}

test "Go's \"cannot use\" compares its two types, whatever else it quotes" (
  mismatch: Mismatch,
  choices: List<u8>,
) {
  call = "f({mismatch.arguments(go_lures, choices)})"
  (a, b, decoy) = (mismatch.left(), mismatch.right(), mismatch.decoy())
  for wording in [
    "{call} (value of type {a}) as {b} value in argument to {decoy}",
    "{call} (map index expression of struct type {a}) as {b} value: {decoy} has no method",
    "{call} (variable of type {a} constrained by {decoy}) as type {b} in argument to {decoy}",
    "{call} (value of type func(of, value {a})) as func(in, value {b}) value in {decoy} literal",
    "c (constant \":) as {decoy} of type \" of string type {a}) as {b} value in assignment",
  ] {
    mismatch.expect_found_in("./g.go:7:22: cannot use {wording}")
  }
}
