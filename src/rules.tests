// Tries the rules in NOTES.md on generated errors. It reads the output back as a person would, and
// shares no code with the program.
import ./defaults { Table }
import ./shorten

fn shortened(text: Str, table_text: Str = "") -> Text {
  var known = Table.new()
  known.add_lines(table_text)
  shorten.error(text, known).into_text() else panic("the output of text is text")
}

// Undoes the aliases, and drops the lines that were added. It fails the test if an alias is defined
// twice, used before it's defined, or never used.
fn read_back(output: Str) -> Text {
  var meanings = List<Text>(), sigil = "", restored = ""
  for line in output.split_inclusive('\n') {
    if line.strip_prefix("let ") is some(definition) {
      expect restored == ""
      (alias, some(body)) = definition.trim_suffix("\n").cut_text(" = ") else panic("no body")
      sigil = "$".repeat(alias.count("$"))
      expect alias == "{sigil}{meanings.size + 1}" and output.count(alias) > 1
      meaning = expand(body, sigil, meanings)
      expect not meanings.has(meaning)
      meanings.push(meaning)
    } else if not line.starts_with("  differs in ") {
      restored += expand(line, sigil, meanings)
    }
  }

  restored
}

fn expand(text: Str, sigil: Str, meanings: [Text]) -> Text {
  if sigil == "" { return text }

  var expanded = "", rest = text
  while not rest.is_empty() {
    digits = (rest.strip_prefix(sigil) else "").span(ascii_set("0123456789"))
    if digits.to_int() is some(number) {
      expect 1 <= number <= meanings.size
      expanded += meanings[number - 1]
      rest = rest[sigil.size + digits.size..]
    } else {
      expanded += rest[..1]
      rest = rest[1..]
    }
  }

  expanded
}

const scraps: List<Text> = [
  "a_rather_long_name<",
  "a_rather_long_name<x>",
  "B[",
  "(",
  "<",
  ">",
  ">",
  ">",
  "]",
  ")",
  ", ",
  " ",
  "x",
  "7",
  "$",
  "$1",
  "'",
  "\"",
  "::",
  ".h",
  "/",
  "\n",
  " expected ",
  " found ",
  "a.c:1: ",
  " | ",
  "^",
  "\u{1b}[1m",
  "x, x, x, x, ",
]

test "any jumble reads back to itself" (choices: List<u8>) {
  jumble = choices.map(choice => scraps[Int(choice) % scraps.size]).join("")
  text = "expected {jumble} found {jumble.replace_first("x", "y")}\n{jumble}\n"
  expect read_back(shortened(text)) == text
}

test "any bytes without a bracket pass through" (bytes: List<u8>) {
  text = bytes.filter(byte => byte is not '<' | '[')
  expect shorten.error(text + text, Table.new()) == text + text
}

type Allocator = unwritten | standard | global | pool

type Type =
  | int
  | widget
  | pointer(Type)
  | function(Type, Type)
  | vector(Type, Allocator)
  | tuple(List<Type>)

const vector_table = "vector<T, A = allocator<T>>\nvector<T, A = Global>"

// With `is_bare`, it leaves out the arguments that the table calls defaults.
fn spelled(value: Type, is_bare: Bool = false) -> Text {
  match value {
    :int => "int"
    :widget => "company::product::Widget"
    :pointer(to) => "{spelled(to, is_bare)}*"
    :function(result, parameter) =>
      "fn({spelled(parameter, is_bare)}) -> {spelled(result, is_bare)}"
    :tuple(items) => "tuple<{items.map(item => spelled(item, is_bare)).join(", ")}>"
    :vector(item, allocator) => {
      inner = spelled(item, is_bare)
      match allocator {
        :standard if not is_bare => "vector<{inner}, allocator<{inner}>>"
        :global if not is_bare => "vector<{inner}, Global>"
        :pool => "vector<{inner}, pool<{inner}>>"
        _ => "vector<{inner}>"
      }
    }
  }
}

fn listing(texts: [Text]) -> Text {
  texts.map(text => "a.cpp:1:2: note: 'Box<{text}>'\n").join("")
}

test "different types never shorten to the same text" (types: List<Type>, item: Type) {
  // These are the types that come closest to each other.
  all_types = types + Allocator.all.map(allocator => Type.vector(item, allocator))
  texts = all_types.map(value => spelled(value))
  output = shortened(listing(texts), vector_table)
  count = Set.of(texts).size
  expect Set.of(output.lines().filter(line => line.starts_with("a.cpp:1:2: "))).size == count
  expect Set.of(read_back(output).lines()).size == count
}

// Makes every vector spell its default the same way, so that no two can be mistaken.
fn standardized(value: Type) -> Type {
  match value {
    :int | :widget => value
    :pointer(to) => :pointer(standardized(to))
    :function(result, parameter) => :function(standardized(result), standardized(parameter))
    :tuple(items) => :tuple(items.map(standardized))
    :vector(item, allocator) =>
      :vector(standardized(item), if allocator is :pool { :pool } else { :standard })
  }
}

test "every default goes, and nothing else" (types: List<Type>) {
  written = types.map(standardized)
  output = shortened(listing(written.map(value => spelled(value))), vector_table)
  expect read_back(output) == listing(written.map(value => spelled(value, is_bare: true)))
}

type Layer { before: List<Type>, after: List<Type> }

test "a difference stays in view, and what's around it shrinks" (layers: List<Layer>) {
  var left = "outer<company::product::Widget, ONE>"
  for layer in layers {
    items =
      layer.before.map(item => spelled(item)) + [left] + layer.after.map(item => spelled(item))
    left = "tuple<{items.join(", ")}>"
  }

  // Both types recur, which mustn't turn them into aliases where they're compared.
  right = left.replace("ONE", "TWO")
  text = "error: expected `{left}`, found `{right}`\n" + listing([left, left, right, right])
  output = shortened(text)
  comparison = output.lines().first_where(line => line.starts_with("error: ")) else panic("lost")
  expect comparison.contains("ONE") and comparison.contains("TWO")
  expect not comparison.contains("Widget")
  expect output.lines().filter(line => line.starts_with("  differs"))
    == ["  differs in argument 2 of outer: ONE vs TWO"]
  expect read_back(output) == text
}

test "any comparison reads back to itself" (first: Type, second: Type, third: Type) {
  text = "cannot convert A<{spelled(first)}> to A<{spelled(second)}> and A<{spelled(third)}>\n"
  expect read_back(shortened(text)) == text
}
