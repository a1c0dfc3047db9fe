// Compares stripping with a model that parses nothing, and tries the rules on generated errors.
import server/scenarios
import ../helpers/command { filtered }
import ../helpers/reader { read_back, shortened }
import ../helpers/samples { jumble_of }

table Scope | text: Str {
  global    | ""
  a         | "a::"
  b         | "b::"
  a_a       | "a::a::"
  a_b       | "a::b::"
  ba        | "ba::"
  rooted    | "::a::"
  dotted    | "a."
}

// There are few names, so that they often clash.
type Type = plain(Scope) | string | function(Type) | box(Scope, Type) | pair(Scope, Type, Type)
type Types = List<Type> where it.size <= 5

fn prefixes_of(scopes: [Scope]) -> List<Text> {
  scopes.filter(scope => scope is not :global | :rooted).map(scope => "{scope.text}")
}

// With `is_unique`, a name ends with its scope's number, so that it can't clash.
fn Scope.qualify(self, word: Str, given: [Text], is_unique: Bool) -> Text {
  lost = given.filter(prefix => @text.starts_with(prefix)).map(prefix => prefix.size).max() else 0
  "{@text[lost..]}{word}" + if is_unique { "{Int(self)}" } else { "" }
}

fn Type.spelled(self, given: [Text] = [], is_unique: Bool = false) -> Text {
  inside = @parts().map(part => part.spelled(given, is_unique)).join(", ")
  match self {
    :plain(scope) => scope.qualify("Widget", given, is_unique)
    :string => `Tag<"a::Widget, a.Box<b::Widget>">`
    :function(_) => "void (*)(const {inside}&)"
    :box(scope, _) | :pair(scope, _, _) => "{scope.qualify("Box", given, is_unique)}<{inside}>"
  }
}

fn Type.parts(self) -> List<Type> {
  match self {
    :plain(_) | :string => []
    :function(inner) | :box(_, inner) => [inner]
    :pair(_, first, second) => [first, second]
  }
}

fn Type.with_all_parts(self) -> List<Type> {
  @parts().flat_map(part => part.with_all_parts()) + [self]
}

fn mismatch(left: Type, right: Type, given: [Text]) -> Text {
  (a, b) = (left.spelled(given, is_unique: true), right.spelled(given, is_unique: true))
  """
    [ 1s] a.cpp:1:2: error: cannot convert ‘Of<{a}, {a}>’ to ‘Of<{a}, {b}>’ in ‘a::f()’
    [ 1s]  1 | {left.spelled()} x;
    a.h:3:4: note: see Of<{b}>

    """
}

test "a stripped error is shortened as if the compiler had written it that way" (
  left: Type,
  right: Type,
  scopes: List<Scope>,
) with scenarios {
  given = prefixes_of(scopes)
  expect filtered(mismatch(left, right, []), options: given.map(prefix => "-s {prefix}").join(" "))
    == filtered(mismatch(left, right, given))
}

// Gives each type a line, in a name that can always be stripped.
fn in_strippable_names(types: [Type]) -> Text {
  types.map(each => "note: ‘c::Of<{each.spelled()}>’\n").join("")
}

test "different types never strip to the same text, at any depth" (
  types: Types,
  scopes: List<Scope>,
) {
  text = in_strippable_names(types.flat_map(each => each.with_all_parts()))
  output = read_back(shortened(text, given: prefixes_of(scopes) + ["c::"]))
  expect not output.contains("c::")

  (before, after) = (text.lines(), output.lines())
  for index, line in after { expect after.find(line) == before.find(before[index]) }
}

table Arguments | text: Str {
  nothing       | "<>"
  one           | "<int>"
  two           | "<long, c::Row>"
  square        | "[string]"
  array         | "[3]"
}

type Boxes = List<(Scope, Arguments)> where it.size <= 6

test "bracketed names from different namespaces never look as if they were from one" (
  boxes: Boxes,
  scopes: List<Scope>,
) {
  text = boxes.map(((scope, arguments)) => "‘c::Of<{scope.text}Box{arguments.text}>’\n").join("")
  output = read_back(shortened(text, given: prefixes_of(scopes) + ["c::"]))
  expect not output.contains("c::")

  before = boxes.map(box => box.0)
  after = output.lines().map(line => line.cut_text("Box").0)
  for index, namespace in after { expect after.find(namespace) == before.find(before[index]) }
}

test "the order of the prefixes doesn't matter" (types: Types, scopes: List<Scope>) {
  given = prefixes_of(scopes)
  output = shortened(in_strippable_names(types), given: given)
  expect shortened(in_strippable_names(types), given: given.reversed()) == output
  expect shortened(in_strippable_names(types), given: given.sorted() + given) == output
}

const scraps: List<Text> = [
  "a::",
  "a::",
  "a.",
  "b::",
  "X",
  "Y<",
  "Y[",
  "(",
  ">",
  "]",
  ")",
  ", ",
  " ",
  "::",
  ".",
  "...",
  "7",
  "$1",
  "'",
  "\"",
  "‘",
  "’",
  "/",
  ":3",
  "operator",
  "template",
  "\n",
  "\u{1b}[1m",
]

test "any jumble loses nothing but the given prefixes" (choices: List<u8>) {
  jumble = jumble_of(scraps, choices)
  text = "expected Y<{jumble}> found ‘Y[{jumble}]’\n{jumble}\n"
  output = read_back(shortened(text, given: ["a::", "a."]))
  expect output.size <= text.size
  expect output.replace("a::", "").replace("a.", "") == text.replace("a::", "").replace("a.", "")
}
