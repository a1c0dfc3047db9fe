// What counts as a type outside brackets, as shown by the prefix that its twin keeps.
import ./helpers/reader { read_back, shortened }
import ./helpers/samples { jumble_of }

// Expects `a.NAME` to keep its prefix in the error just if the line has NAME as a type.
fn expect_twin(line: Str, name: Str, is_twin: Bool = true) {
  text = "{line}\nnote: see a.List[a.{name}, a.Row]\n"
  kept = if is_twin { "a.{name}" } else { "{name}" }
  expect read_back(shortened(text, given: ["a."])) == "{line}\nnote: see List[{kept}, Row]\n"
}

// Text with marks that aren't the compiler's way to quote a type.
const asides: List<Text> = [
  "`&'static str`",
  "`(&'a u8, &'_ u8)`",
  "`&\u{1b}[1m'a\u{1b}[0m u8`",
  "`Ref<'a, 'b>`",
  "`for<'a> fn(&'a u8)`",
  "`dyn Any + 'static`",
  "`'a: 'b`",
  "doesn't",
  `f("name = 'bob'")`,
  `f("'")`,
  `f('"', "\" 'bob' \\")`,
]

test "lifetimes and the marks in strings don't change what counts as a type" (
  choices: (List<u8>, List<u8>),
) {
  before = jumble_of(asides, choices.0, separator: " ")
  after = jumble_of(asides, choices.1, separator: " ")
  for mention in ["Key", "`Key`", "‘Key’", "'Key'", `'"it's" | Key'`, "'(Key, &'a Ref<'a, 'b>)'"] {
    line = "error: {before} {mention} {after}"
    expect_twin(line, "Key")
    expect_twin(line, "bob", is_twin: false)
  }
}

// The wordings that README.md lists. In none of them is `other` a type.
const listed_wordings: List<Text> = [
  "could not convert other from LEFT to RIGHT",
  "other(): cannot convert argument 1 from LEFT to RIGHT",
  "cannot convert LEFT to RIGHT for argument 1 to other()",
  "cannot use other (variable of struct type LEFT) as RIGHT value in argument to other",
  "cannot use f[X]('é', “x”, other) (value of type LEFT) as RIGHT value in other literal",
  "can't compare LEFT with RIGHT in other",
  "comparison between distinct pointer types LEFT and RIGHT",
  "invalid ‘static_cast’ from type LEFT to type RIGHT",
  "invalid cast from type LEFT to type RIGHT",
  "other: incomparable types: LEFT and RIGHT",
  "Type LEFT is not assignable to type RIGHT",
  "Argument of type LEFT is not assignable to parameter of type RIGHT",
]

test "the two types of a listed wording count even in small letters, and its other words don't" {
  wording = listed_wordings[each(0..listed_wordings.size)]
  small = each("user", "*user", "\u{1b}[1muser\u{1b}[m", "func(Set[int]) user")
  mark = each("", "`")
  for partner in ["int", "Set[int]"] {
    for (left, right) in [(small, partner), (partner, small)] {
      (a, b) = ("{mark}{left}{mark}", "{mark}{right}{mark}")
      line = "a.go:1:2: {wording.replace("LEFT", a).replace("RIGHT", b)}"
      expect_twin(line, "user")
      expect_twin(line, "other", is_twin: false)
    }
  }
}
