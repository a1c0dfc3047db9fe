// Generates two types that differ in several places, and compares them with and without a table.
import ../helpers/reader { headline_of, read_back, shortened }
import ../helpers/samples { Allocator, Side, Type, listing, spelled, standardized, vector_table }

// Both sides of a comparison at once.
type Both =
  | same(Type)
  | different
  | pair(Both, Both)
  | function(Both, Both)
  | pointer(Both, Side?)  // on both sides, or just on one
  | vector(Both, Allocator, Allocator)

// Spells one side. Each place where the sides differ has a number, as in `left_1_` and `right_1_`.
type Speller { side: Side, is_even: Bool, count: Int = 0, pieces: List<Text> = [] }

// With `is_even`, the sides differ only in the numbered places.
fn Speller.spell(edit self, both: Both) -> Text {
  text = match both {
    :same(value) => spelled(standardized(value))
    :different => {
      @count += 1
      "a_long_template<{@side.name}_{@count}_>"
    }
    :pair(first, second) => "pair<{@spell(first)}, {@spell(second)}>"
    :function(parameter, result) => "fn({@spell(parameter)}) -> Box<{@spell(result)}>"
    :pointer(to, only) => @spell(to)
      + if @is_even or only is none or only == @side { "*" } else { "" }
    :vector(item, on_left, on_right) => {
      inner = @spell(item)
      match if @is_even or @side is :left { on_left } else { on_right } {
        :unwritten if not @is_even => "vector<{inner}>"
        :unwritten | :global | :standard => "vector<{inner}, Global>"
        :pool => "vector<{inner}, company::product::Pool>"
      }
    }
  }

  @pieces.push(text)
  text
}

type Compared { text: Text, count: Int }

// Every piece of each side recurs in the notes, so any of them is worth an alias.
fn compared(
  parts: [Both],
  is_even: Bool,
  wording: Str = "expected `outer<LEFT>`, found `outer<RIGHT>`",
) -> Compared {
  var left = Speller { side: :left, is_even }, right = Speller { side: :right, is_even }
  a = parts.map(part => left.spell(part)).join(", ")
  b = parts.map(part => right.spell(part)).join(", ")
  headline = "error: {wording}\n"
    .replace("LEFT", "company::Shared, {a}")
    .replace("RIGHT", "company::Shared, {b}")
  pieces = left.pieces + right.pieces
  Compared { text: headline + listing(pieces + pieces), count: left.count }
}

fn expect_in_view(output: Str, count: Int) {
  shown = headline_of(output)
  expect shown.starts_with("error: ")
  for number in 1..=count {
    expect shown.contains("<left_{number}_>") and shown.contains("<right_{number}_>")
  }

  expect not shown.contains("Shared")
}

fn Both.size(self) -> Int {
  1 + match self {
    :same(_) | :different => 0
    :pair(first, second) | :function(first, second) => first.size() + second.size()
    :pointer(inner, _) | :vector(inner, _, _) => inner.size()
  }
}

// The notes repeat every piece, so an error grows much faster than its types do.
type Part = Both where it.size() <= 40
type Parts = List<Part> where it.size <= 4

test "every difference stays in view, and is named" (parts: Parts, first: Part) {
  Compared { text, count } = compared([Both.pair(first, :different)] + parts, is_even: true)
  named = List.filled_by(count, at => {
    "  differs in argument 1 of a_long_template: left_{at + 1}_ vs right_{at + 1}_"
  })

  for table_text in ["", vector_table] {
    output = shortened(text, table_text)
    expect_in_view(output, count)
    expect output.lines().filter(line => line.starts_with("  differs")).join("\n")
      == named.join("\n")
    if table_text == "" { expect read_back(output) == text }
  }
}

test "every difference stays in view, even if one side has more arguments or a pointer" (
  parts: Parts,
  first: Part,
) {
  Compared { text, count } = compared([Both.pair(first, :different)] + parts, is_even: false)
  for table_text in ["", vector_table] { expect_in_view(shortened(text, table_text), count) }
}

// In each of these, no two names can be said to differ in a certain argument.
const loose_wordings: List<Text> = [
  "incompatible types: HashMap<LEFT> cannot be converted to Map<RIGHT>",
  "expected `(HashMap<LEFT>, Set<a>)`, found `(Map<RIGHT>, TreeSet<a>)`",
  "expected `(outer<LEFT>, int)`, found `(int, outer<RIGHT>)`",
  "cannot convert outer<x>() + outer<y>() (value of type outer<LEFT>) to type outer<RIGHT>",
  "cannot convert other<x>() (value of type HashMap<LEFT>) to type Map<RIGHT>",
  "expected outer<LEFT>, found outer<RIGHT> in outer<x>",
]

test "every difference stays in view, even if the sides' outer names don't line up" (
  parts: Parts,
  first: Part,
  is_even: Bool,
) {
  for wording in loose_wordings {
    Compared { text, count } = compared([Both.pair(first, :different)] + parts, is_even, wording)
    output = shortened(text)
    expect_in_view(output, count)
    expect not output.contains("  differs") and read_back(output) == text
  }
}

test "a piece that both sides have doesn't put the rest out of step" {
  widget = Both.same(:widget)
  item = Both.pair(:pointer(widget, :left), :pair(:different, widget))
  Compared { text, count } =
    compared([:vector(:pair(:different, item), :unwritten, :pool)], is_even: false)
  expect_in_view(shortened(text), count)
}

test "a difference stays in view under different outer names" {
  javac = """
    F.java:5: error: method t in class F cannot be applied to given types;
      required: Map<String,List<Set<CustomerAccount>>>
      found:    HashMap<String,List<Set<SupplierAccount>>>
      reason: argument mismatch; HashMap<String,List<Set<SupplierAccount>>> cannot be converted to Map<String,List<Set<CustomerAccount>>>
    """
  expect shortened(javac) == javac
}

test "a difference stays in view after an expression that has one of the types" {
  (wanted, actual) = ("Box[Pair[Customer, int]]", "Box[Pair[Customer, uint]]")
  for types in [
    "(mismatched types {actual} and {wanted})",
    "(value of type {actual}) to type {wanted}",
  ] {
    expect shortened("./g.go:6:30: cannot convert {wanted}\{}.up() {types}").ends_with(types)
  }
}

type Layer { before: List<Type>, after: List<Type> }

fn wrapped(core: Str, layers: [Layer]) -> Text {
  var whole: Text = core
  for layer in layers {
    items =
      layer.before.map(item => spelled(item)) + [whole] + layer.after.map(item => spelled(item))
    whole = "tuple<{items.join(", ")}>"
  }

  whole
}

test "a difference stays in view, and what's around it shrinks" (layers: List<Layer>) {
  left = wrapped("outer<company::product::Widget, ONE>", layers)

  // Both types recur, which mustn't turn them into aliases where they're compared.
  right = left.replace("ONE", "TWO")
  text = "error: expected `{left}`, found `{right}`\n" + listing([left, left, right, right])
  output = shortened(text)
  comparison = headline_of(output)
  expect comparison.starts_with("error: ")
  expect comparison.contains("ONE") and comparison.contains("TWO")
  expect not comparison.contains("Widget")
  expect output.lines().filter(line => line.starts_with("  differs"))
    == ["  differs in argument 2 of outer: ONE vs TWO"]
  expect read_back(output) == text
}

test "the first difference stays in view, whatever else differs after it" (
  layers: List<Layer>,
  extra: Type,
) {
  left = wrapped("a_long_template_name<ONE>", layers)
  right = left.replace("ONE", "TWO")
  endings: List<Text> = ["", "*", " const&", "::Inner<{spelled(extra)}>", ", {spelled(extra)}"]
  for left_ending in endings {
    for right_ending in endings {
      text = "cannot convert 'w' from 'Box<{left}{left_ending}>' to 'Box<{right}{right_ending}>'\n"
      output = shortened(text + listing([left, left, right, right]))
      expect output.lines().any(line => {
        line.starts_with("cannot convert") and line.contains("<ONE>") and line.contains("<TWO>")
      })
    }
  }
}

test "any comparison reads back to itself" (first: Type, second: Type, third: Type) {
  text = "cannot convert A<{spelled(first)}> to A<{spelled(second)}> and A<{spelled(third)}>\n"
  expect read_back(shortened(text)) == text
}
