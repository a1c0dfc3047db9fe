// Compares filling with a model that parses nothing. Its texts are built from parts, and a table
// says what the rules make of each part.
import server/scenarios
import ../defaults { Table }
import ../fill
import ../helpers/command { filtered }
import ../helpers/samples { Type, pick, spelled, standardized, table_of, vector_table }

table Name | text: Str {
  t        | "T"
  t1       | "T1"
  u        | "_U"
}

// In these tables, `@` is a use of a name, and `#` is its spelling where that isn't a use.
table Place | form: Str          | is_whole: Bool {
  parameter | "@"                | true
  argument  | "Box<@>"           | true
  spaced    | "Pair< @ , fn(@)>" | true
  reference | "const @&"         | false
  scope     | "typename @::key"  | false
  returned  | "fn() -> @"        | false
  unused    | "lib::# x# #x"     | true
}

table Value | form: Str         | needs_whole: Bool {
  plain     | "long int"        | false
  bracketed | "Id<const W*>"    | false
  anonymous | "\{anonymous}::#" | false
  pointer   | "Id<W>*"          | true
  constant  | "const Id<W>"     | true
  array     | "char [4]"        | true
  pack      | "\{int, char}"    | false
  dependent | "Id<@>"           | false
}

type Left = named | typed(Name) | unnamed(Place)
type Entry { left: Left, name: Name, value: Value, inner: Name }
type Use { place: Place, name: Name }
type Entries = List<Entry> where 1 <= it.size <= 4
type Sample { declared: Name?, parameters: List<Use>, entries: Entries }

fn spell(form: Str, name: Name, value: Str) -> Text {
  spaced = if value.ends_with(">") { form.replace("@>", "@ >") } else { "{form}" }
  spaced.replace("#", name.text).replace("@", value)
}

fn Entry.value_text(self) -> Text { spell(@value.form, @inner, @inner.text) }

fn Sample.entries_of(self, name: Name) -> List<Entry> {
  @entries.filter(entry => entry.name == name and entry.left is not :unnamed(_))
}

// Says whether an entry stays, given some that do.
fn Sample.stays(self, entry: Entry, others: [Entry]) -> Bool {
  own = @parameters.filter(use => use.name == entry.name and use.place is not :unused)
  has_partial_use = own.any(use => not use.place.is_whole) or others.any(other => match other.left {
    :named => false
    :typed(name) => name == entry.name
    :unnamed(place) => other.name == entry.name and not place.is_whole
  })

  entry.left is :unnamed(_)
    or @entries_of(entry.name).size > 1
    or own.is_empty()
    or @declared == entry.name
    or entry.value is :pack
    or (entry.value is :dependent and not @entries_of(entry.inner).is_empty())
    or (entry.value.needs_whole and has_partial_use)
}

// Writes the text with just these entries, and the values of the others in place of their names.
fn Sample.written(self, kept: [Entry], drops_same: Bool) -> Text {
  meanings = Name.all.map(name => match @entries_of(name) {
    [entry] if not kept.has(entry) => entry.value_text()
    _ => "{name.text}"
  })

  listed = kept.filter_map(entry => {
    left = match entry.left {
      :named => "{entry.name.text}"
      :typed(name) => "{meanings[Int(name)]} {entry.name.text}"
      :unnamed(place) => spell("Of<{place.form}>", entry.name, meanings[Int(entry.name)])
    }

    if drops_same and left == entry.value_text() { none } else { "{left} = {entry.value_text()}" }
  })

  head = @declared.map(name => "template<class {name.text}> ") else ""
  shown = @parameters.map(use => spell(use.place.form, use.name, meanings[Int(use.name)]))
  clause = if listed.is_empty() { "" } else { " [with {listed.join("; ")}]" }
  "{head}bool operator<({shown.join(", ")}){clause}"
}

fn Sample.expect_to_agree(self) {
  var kept = List<Entry>()
  for _ in @entries { kept = @entries.filter(entry => @stays(entry, kept)) }

  (before, after) = (@written(@entries, drops_same: false), @written(kept, drops_same: true))
  expect fill.error("T.h:1: note: T ‘{before}’ can't be '{before}'\n 1 | ‘{before}’\n", Table.new())
      .utf8_lossy()
    == "T.h:1: note: T ‘{after}’ can't be '{after}'\n 1 | ‘{before}’\n"
}

test "each name keeps its entry and all its uses, or has its own value at every use" (
  sample: Sample,
) {
  sample.expect_to_agree()
}

test "the same holds for every value and place, beside every other kind of entry" {
  lefts: List<Left> = [:named, :typed(:t)] + Place.all.map(place => Left.unnamed(place))
  first = Entry { left: :named, name: :t, value: each(Value.all), inner: :u }
  for left in lefts {
    for name in Name.all {
      for value in Value.all {
        for place in Place.all {
          entries: Entries = [first, Entry { left, name, value, inner: :t1 }]
          parameters: List<Use> = [Use { place: :argument, name: :t }, Use { place, name }]
          Sample { declared: none, parameters, entries }.expect_to_agree()
        }
      }
    }
  }
}

test "a filled error is shortened as if the compiler had written it that way" (item: Type)
    with scenarios {
  value = "Box<{spelled(standardized(item), is_bare: true)}>"
  log = "a.h: In instantiation of ‘SIGNATURE’:\na.h:1:2: error: cannot convert ‘vector<{value} >’ to ‘vector<long>’\n"
  signature = "vector<T, A>::f(const T&) [with T = {value}; A = allocator<{value} >]"
  expect filtered(log.replace("SIGNATURE", signature), vector_table, options: "-f")
    == filtered(log.replace("SIGNATURE", "vector<{value} >::f(const {value}&)"), vector_table)
}

const scraps: List<Text> = [
  "T",
  "U",
  " ",
  "A<T, U>",
  "(T)",
  "\{T}",
  "[T]",
  "::",
  "*",
  "-",
  "->",
  "operator",
  "operator<",
  "template",
  "template<T>",
  "; U = ",
  " [with T = a]",
  "a.h:1",
  "/",
  "'",
  "\"",
  "<",
  ">",
]

test "filling any jumble changes nothing outside its quotes" (choices: [(u8, u8); 4]) {
  [a, b, c, d] =
    choices.map(((x, y)) => pick(scraps, x) + pick(scraps, y)) else panic("there are four")
  known = table_of("A<X, Y = x>")
  output = fill.error("T ‘{a}(T){b} [with T = {c}; {d} U = x]’ T\nT", known).utf8_lossy()
  expect output.starts_with("T ‘") and output.ends_with("’ T\nT") and output.count("\n") == 1
}
