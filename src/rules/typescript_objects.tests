// Compares TypeScript's objects, whose fields go by name.
import server/scenarios
import ../helpers/command { filtered }
import ../helpers/reader { headline_of, named_in, shortened }
import ../helpers/samples { Side, listing }

test "a field is compared with the one that has its name, or with none" with scenarios {
  log = """
    a.ts(1,7): error TS2322: Type '\{ to: Box<x>; }' is not assignable to type '\{ from: Box<y>; to: Box<z>; }'.
    a.ts(2,7): error TS2322: Type '\{ a: Box<x>; b: Box<y>; }' is not assignable to type '\{ b: Box<y>; readonly a?: Box<z>; }'.
    a.ts(3,7): error TS2322: Type '\{ a: Box<x>; }' is not assignable to type '\{ b: Box<y>; }'.

    """
  expect filtered(log) == """
    a.ts(1,7): error TS2322: Type '\{ to: Box<x>; }' is not assignable to type '\{ from: Box<y>; to: Box<z>; }'.
      differs in argument 1 of Box: x vs z
    a.ts(2,7): error TS2322: Type '\{ a: Box<x>; b: Box<y>; }' is not assignable to type '\{ b: Box<y>; readonly a?: Box<z>; }'.
      differs in argument 1 of Box: x vs z
    a.ts(3,7): error TS2322: Type '\{ a: Box<x>; }' is not assignable to type '\{ b: Box<y>; }'.

    """
}

// N is a number that no other field has, `?` is there if it's optional, and TYPE is its type.
table Form       | text: Str {
  plain          | "fN?: TYPE"
  number         | "N?: TYPE"
  string         | "\"a; N: (b\"?: TYPE"
  single_quotes  | "'content-N'?: TYPE"
  symbol         | "[Symbol.sN]?: TYPE"
  index          | "[key: KN]: TYPE"
  method         | "mN?(a: number, b: TYPE): void"
  generic_method | "mN<T>(a: T): TYPE"
  getter         | "get gN(): TYPE"
  template       | "fN?: `a$\{string}` | TYPE"
}

// Where a field is on one side, and how it's marked there.
type Showing { rank: u8, is_readonly: Bool, is_optional: Bool }

// A field of both sides at once. Its type is a Box, or an object if it has fields of its own.
type Field { form: Form, left: Showing?, right: Showing?, inner: List<Field> }

fn Field.on(self, side: Side) -> Showing? {
  if side is :left { @left } else { @right }
}

fn Field.size(self) -> Int { 1 + @inner.sum(field => field.size()) }

type Fields = List<Field> where it.sum(field => field.size()) <= 40

fn boxed(side: Side, number: Str) -> Text { "Box<VeryLongTemplateName<{side.name}{number}>>" }

fn object(fields: [Field], side: Side, separator: Str, path: Str = "") -> Text {
  var items = List<(u8, Text)>()
  for index, field in fields {
    showing = field.on(side) else continue
    number = "{path}{index + 10}"
    value = if field.inner.is_empty() {
      boxed(side, number)
    } else {
      object(field.inner, side, separator, number)
    }

    item = field.form.text
      .replace("N", number)
      .replace("?", if showing.is_optional { "?" } else { "" })
      .replace("TYPE", value)
    items.push((showing.rank, if showing.is_readonly { "readonly {item}" } else { item }))
  }

  "\{ {items.sorted().map(item => item.1).join(separator)} }"
}

// Lists the numbers of the Boxes that both sides have.
fn partnered(fields: [Field], path: Str = "") -> List<Text> {
  var numbers = List<Text>()
  for index, field in fields {
    if field.left is none or field.right is none { continue }

    number = "{path}{index + 10}"
    if field.inner.is_empty() {
      numbers.push(number)
    } else {
      numbers.append(partnered(field.inner, number))
    }
  }

  numbers
}

fn mismatch(left: Str, right: Str) -> Text {
  "a.ts(1,2): error TS2322: Type '{left}' is not assignable to type '{right}'.\n"
}

test "just the fields with the same name are compared, in any order" (fields: Fields) {
  for separator in ["; ", ", "] {
    named = named_in(mismatch(object(fields, :left, separator), object(fields, :right, separator)))
    expect named.sorted()
      == partnered(fields).map(number => "1 of VeryLongTemplateName: left{number} vs right{number}")
  }
}

test "each field's mismatch stays in view where the object is an argument" (fields: Fields) {
  boxes = partnered(fields).flat_map(number => Side.all.map(side => boxed(side, number)))
  for separator in ["; ", ", "] {
    (left, right) = (object(fields, :left, separator), object(fields, :right, separator))
    text = mismatch("Of<{left}>", "Of<{right}>") + listing(boxes + boxes)
    shown = headline_of(shortened(text))
    for box in boxes { expect shown.contains(box) }
  }
}

fn named(left: Str, right: Str) -> Text { named_in(mismatch(left, right)).join(" / ") }

test "a function's parameters go by position, and an index signature by its key's type" {
  expect named("(a: A<x>, b: A<y>) => void", "(b: A<x>, a: A<z>) => void") == "1 of A: y vs z"
  expect named(`{ f(a: A<x>, b: A<y>): R; }`, `{ g: R; f(b: A<x>, a: A<z>): R; }`)
    == "1 of A: y vs z"
  expect named(`{ [a: string]: A<y>; }`, `{ [a: number]: A<x>; [b: string]: A<z>; }`)
    == "1 of A: y vs z"
  expect named(`{ [K in Keys]: A<y>; }`, `{ [P in Keys]?: A<z>; }`) == "1 of A: y vs z"
}

test "fields go by name in a type that TypeScript cut short" {
  ending = each("; n...", `; n: { a: b...`, `; n: "a...`)
  expect named("\{ to: A<x>; from: A<y>{ending}", "\{ k: \"v\"; from: A<y>; to: A<z>{ending}")
    == "1 of A: x vs z"
}

test "an argument whose fields don't line up is quoted whole" {
  for (left, right) in [
    ("a: A<x>; b: A<y>;", "b: A<y>; a: A<z>;"),
    ("a: A<x>, b: A<y>", "b: A<y>, a: A<z>"),
    ("a: A<x>, b: A<y>", "a: A<x>, c: A<z>"),
    ("a: LongerName<x>; b: LongerName<y>;", "b: LongerName<x>; a: LongerName<y>;"),
  ] {
    expect named("Of<\{ {left} }>", "Of<\{ {right} }>") == "1 of Of: {left} vs {right}"
  }
}

test "the items in other braces still go by position" {
  for text in [
    `cannot use s (value of type struct{a A[x]}) as struct{b A[y]} value`,
    `cannot convert ‘{f(A[x])}’ to ‘{g(A[y])}’`,
    `{ "message": "expected A[x], found A[y]" }`,
  ] {
    expect named_in("{text}\n") == ["1 of A: x vs y"]
  }
}

test "objects go by name, index signatures by key, and parameters by position" with scenarios {
  log = """
    a.ts(1,7): error TS2322: Type 'Promise<\{ a: Box<x>; b: Box<y>; }>' is not assignable to type 'Promise<\{ b: Box<y>; a: Box<z>; }>'.
    a.ts(2,7): error TS2322: Type '\{ [k: string]: Box<y>; }' is not assignable to type '\{ [k: number]: Box<x>; [key: string]: Box<z>; }'.
    a.ts(3,7): error TS2322: Type '\{ 'content-type': Box<x>; }' is not assignable to type '\{ id: Box<y>; "content-type": Box<z>; }'.
    a.ts(4,7): error TS2322: Type '(a: Box<x>, b: Box<y>) => void' is not assignable to type '(b: Box<x>, a: Box<z>) => void'.

    """
  expect filtered(log) == """
    a.ts(1,7): error TS2322: Type 'Promise<\{ a: Box<x>; b: Box<y>; }>' is not assignable to type 'Promise<\{ b: Box<y>; a: Box<z>; }>'.
      differs in argument 1 of Promise: a: Box<x>; b: Box<y>; vs b: Box<y>; a: Box<z>;
    a.ts(2,7): error TS2322: Type '\{ [k: string]: Box<y>; }' is not assignable to type '\{ [k: number]: Box<x>; [key: string]: Box<z>; }'.
      differs in argument 1 of Box: y vs z
    a.ts(3,7): error TS2322: Type '\{ 'content-type': Box<x>; }' is not assignable to type '\{ id: Box<y>; "content-type": Box<z>; }'.
      differs in argument 1 of Box: x vs z
    a.ts(4,7): error TS2322: Type '(a: Box<x>, b: Box<y>) => void' is not assignable to type '(b: Box<x>, a: Box<z>) => void'.
      differs in argument 1 of Box: y vs z

    """
}
