// A `differs` line is what a reader acts on, so it has to be true. No line is better than a false
// one.
import ../helpers/reader { named_in }
import ../helpers/samples { Side, pick }

test "a name is only set against the one in the same position" {
  expect named_in("  | ^ expected `(u8, Vec<u32>)`, found `(Vec<u8>, Vec<u16>)`\n")
    == ["1 of Vec: u32 vs u16"]
  expect named_in(
    "a.cpp:30:85: error: invalid conversion from ‘void (*)(int, std::vector<char>)’ to "
      + "‘void (*)(std::vector<int>, std::vector<long int>)’ [-fpermissive]\n"
  ) == ["1 of std::vector: char vs long int"]
  expect named_in(
    "./g.go:16:38: cannot use f (value of type func(int, Box[bool])) as "
      + "func(Box[int], Box[string]) value in variable declaration\n"
  ) == ["1 of Box: bool vs string"]
  expect named_in(
    "error[E0277]: a value of type `Vec<u8>` cannot be built from an iterator over elements of "
      + "type `(String, Vec<u32>)`\n"
  ) == []

  // Colors break up the outer name, and leave the ones inside it.
  (on, off) = ("\u{1b}[01;32m\u{1b}[K", "\u{1b}[m\u{1b}[K")
  expect named_in(
    "k.cpp:4:39: error: could not convert ‘p’ from ‘P<{on}std::vector<char>{off},{on}int{off}>’ to "
      + "‘P<{on}int{off},{on}std::vector<long int>{off}>’\n"
  ) == []
}

// Two types at once, whose outermost brackets aren't a name's.
type Outer =
  | boxes  // a Box on each side
  | box_on(Side)
  | plain
  | tuple(Outer, Outer)
  | tuple_on(Side, Outer)  // The other side has a Box in its place.
  | function(Outer, Outer)

// Gives each Box a number, which it shares only with the Box in its position on the other side.
type Writer { function: Str, count: Int = 0, matched: List<Int> = [] }

fn Writer.write(edit self, outer: Outer) -> (Text, Text) {
  @count += 1
  number = @count
  (left, right) = ("Box[l{number}]", "Box[r{number}]")
  match outer {
    :boxes => {
      @matched.push(number)
      (left, right)
    }
    :box_on(side) => if side is :left { (left, "int") } else { ("int", right) }
    :plain => ("int", "int")
    :tuple(first, second) => @write_two("(ONE, TWO)", first, second)
    :tuple_on(side, item) => {
      before = @matched.size
      (a, b) = @write(item)
      @matched.truncate(before)
      if side is :left { ("({a}, int)", right) } else { (left, "({b}, int)") }
    }
    :function(parameter, result) => @write_two(@function, parameter, result)
  }
}

fn Writer.write_two(edit self, layout: Str, first: Outer, second: Outer) -> (Text, Text) {
  (a, b) = @write(first)
  (c, d) = @write(second)
  (layout.replace("ONE", a).replace("TWO", c), layout.replace("ONE", b).replace("TWO", d))
}

table Compiler | function: Str               | wording: Str {
  gcc          | "void (*)(ONE, TWO)"        | "a.cpp:1:2: error: could not convert ‘f(1, 2)’ from ‘LEFT’ to ‘RIGHT’"
  gcc_aka      | "void (*)(ONE, TWO)"        | "a.cpp:1:2: error: no match (operand types are ‘F’ \{aka ‘LEFT’} and ‘RIGHT’)"
  msvc         | "void (__cdecl *)(ONE,TWO)" | "a.cpp(1,2): error C2664: 'f(A,B)': cannot convert argument 2 from 'LEFT' to 'RIGHT'"
  rustc        | "fn(&'a u8, ONE) -> [TWO]"  | "  | ^ expected `LEFT`, found `RIGHT`"
  rustc_note   | "fn(ONE) -> (TWO,)"         | "  = note: expected `LEFT`\n             found `RIGHT`"
  javac        | "(ONE,TWO)"                 | "  required: int,LEFT\n  found:    long,RIGHT"
  go           | "func(ONE) (TWO, error)"    | "./a.go:1:2: cannot use f(1, 2) (value of type LEFT) as RIGHT value in assignment"
  typescript   | "\{ a: ONE; b: TWO; }"      | "a.ts(1,2): error TS2322: Type 'LEFT' is not assignable to type 'RIGHT'."
}

test "the names in one position are set against each other, and no others are" (outer: Outer) {
  for compiler in Compiler.all {
    var writer = Writer { function: compiler.function }
    (left, right) = writer.write(outer)
    expect named_in(compiler.wording.replace("LEFT", left).replace("RIGHT", right) + "\n")
      == writer.matched.map(number => "1 of Box: l{number} vs r{number}")
  }
}

test "what the compiler left out, or doesn't know yet, isn't a difference" {
  expect named_in(
    "  | ^ expected `Triple<Vec<Option<...>>, ..., ...>`, found `Triple<u8, String, Vec<u8>>`\n"
  ) == ["1 of Triple: Vec<Option<...>> vs u8"]
  expect named_in("  | ^ expected `Pair<_, Option<u8>>`, found `Pair<u8, Vec<u8>>`\n")
    == ["2 of Pair: Option<u8> vs Vec<u8>"]
  expect named_in("  | ^ expected `Pair<u8, char>`, found `Pair<\{integer}, String>`\n")
    == ["2 of Pair: char vs String"]
}

test "what only looks left out is still a difference" {
  for (left, right) in [
    ("String", "\{integer}"),
    ("u8", "\{float}"),
    ("&_", "u8"),
    ("_Tp", "int"),
    ("Item...", "Item[]"),
    ("func(_ int)", "func(a string)"),
  ] {
    expect named_in("expected `Box<{left}>`, found `Box<{right}>`\n").size == 1
  }

  expect named_in("cannot convert 'F<void(int, ...)>' to 'F<void(int)>'\n")
    == ["1 of F: ... vs (nothing)"]
}

// A Rust type, with the parts marked that one side's message doesn't spell out.
type Vague =
  | number(Side?)  // as `{integer}`
  | float(Side?)
  | hidden(Vague, Side, Placeholder)
  | reference(Vague)
  | pair(Vague, Vague)
  | tuple(Vague, Vague)
  | array(Vague)
  | iterator(Vague)

type Placeholder = dots | underscore

fn Vague.on(self, side: Side) -> Text {
  match self {
    :number(vague_on) => if vague_on == side { "\{integer}" } else { "usize" }
    :float(vague_on) => if vague_on == side { "\{float}" } else { "f32" }
    :hidden(_, on, :dots) if on == side => "..."
    :hidden(_, on, :underscore) if on == side => "_"
    :hidden(inner, _, _) => inner.on(side)
    :reference(to) => "&{to.on(side)}"
    :pair(first, second) => "Pair<{first.on(side)}, {second.on(side)}>"
    :tuple(first, second) => "({first.on(side)}, {second.on(side)})"
    :array(item) => "[{item.on(side)}; 3]"
    :iterator(item) => "impl Iterator<Item = {item.on(side)}>"
  }
}

test "only the real difference is named, however much of the rest is left out" (same: Vague) {
  text = "  | ^ expected `Both<{same.on(:left)}, ONE>`, found `Both<{same.on(:right)}, TWO>`\n"
  expect named_in(text) == ["2 of Both: ONE vs TWO"]
}

test "the arrow of a Go channel isn't a bracket" {
  for channel in ["chan<- int", "<-chan int"] {
    expect named_in(
      "./h.go:4:77: cannot use a (variable of struct type Pair[{channel}, string]) as "
        + "Pair[{channel}, bool] value in variable declaration\n"
    ) == ["2 of Pair: string vs bool"]
  }
}

// Each of these is one argument, in which ITEM is another. None of its `<`, `>` or `,` counts.
const go_forms: List<Text> = [
  "chan<- ITEM",
  "<-chan ITEM",
  "chan (ITEM)",
  "func(ITEM, int) (int, error)",
  "map[string]ITEM",
  "[]ITEM",
  "Pair[ITEM, int]",
  "struct\{a ITEM \"json:a,<b\"}",
]

const cpp_forms: List<Text> = [
  "I<-1, ITEM>",
  "I<(a < b), ITEM>",
  "I<(a<b), (a>b), ITEM>",
  "I<(1 << 2), '<', ',', ITEM>",
  "I<&X::operator<, ITEM>",
  "auto (*)(ITEM, int) -> int",
]

fn nested(forms: [Text], choices: [u8]) -> Text {
  var text = "int"
  for choice in choices { text = pick(forms, choice).replace("ITEM", text) }
  text
}

test "an argument counts as one, whatever signs it has" (arguments: List<List<u8>>) {
  for (forms, layout) in [(go_forms, "All[ITEMS]"), (cpp_forms, "All<ITEMS>")] {
    before = arguments.map(choices => nested(forms, choices) + ", ").join("")
    left = layout.replace("ITEMS", "{before}ONE")
    expect named_in("expected {left}, found {left.replace("ONE", "TWO")}\n")
      == ["{arguments.size + 1} of All: ONE vs TWO"]
  }
}
