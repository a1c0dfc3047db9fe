// Compares rustc's `(dyn A + 'static)` with a plain `dyn A`.
import server/scenarios
import ../helpers/command { filtered }
import ../helpers/reader { headline_of, named_in, shortened }
import ../helpers/samples { listing }

test "a closure's parameter isn't compared with its result" with scenarios {
  log = """
    error[E0308]: mismatched types
      = note: expected reference `&dyn Fn(Vec<i32>) -> Vec<String>`
                 found reference `&(dyn Fn(Vec<u8>) -> Vec<String> + 'static)`

    """
  expect filtered(log) == """
    let $1 = Vec<String>
    error[E0308]: mismatched types
      = note: expected reference `&dyn Fn(Vec<i32>) -> $1`
                 found reference `&(dyn Fn(Vec<u8>) -> $1 + 'static)`
      differs in argument 1 of Vec: i32 vs u8

    """
}

test "the mismatch between two boxed closures stays in view" with scenarios {
  log = """
    error[E0308]: mismatched types
      = note: expected struct `Box<(dyn Fn(Vec<String>) -> Result<String, i32> + 'static)>`
                 found struct `Box<dyn Fn(Vec<String>) -> Result<String, u8>>`

    """
  expect filtered(log) == """
    let $1 = Fn(Vec<String>)
    error[E0308]: mismatched types
      = note: expected struct `Box<(dyn $1 -> Result<String, i32> + 'static)>`
                 found struct `Box<dyn $1 -> Result<String, u8>>`
      differs in argument 2 of Result: i32 vs u8

    """
}

// Each is a type around ITEM. Where rustc may put the parentheses, it has `«` and `»`.
table Form | text: Str {
  boxed    | "Box<«dyn Fn(ITEM) -> Vec<u8>»>"
  result   | "&«dyn Fn(Vec<u8>) -> ITEM»"
  pointer  | "*const «dyn Iterator<Item = ITEM> + Send»"
  binder   | "&mut «dyn for<'a> Fn(&'a u8, ITEM)»"
  beside   | "(Box<«dyn Any»>, ITEM)"
  function | "fn(&«dyn Any», ITEM) -> Vec<u8>"
  vector   | "Vec<ITEM>"
}

table Lifetime | text: Str {
  forever      | "'static"
  named        | "'a"
  elided       | "'_"
}

type Layer { form: Form, lifetime: Lifetime, on_left: Bool, on_right: Bool }
type Layers = List<Layer> where it.size <= 8

fn around(core: Str, layers: [Layer], is_bounded: fn(Layer) -> Bool) -> Text {
  var text: Text = core
  for layer in layers {
    (open, close): (Text, Text) = if is_bounded(layer) {
      ("(", " + {layer.lifetime.text})")
    } else {
      ("", "")
    }

    text = layer.form.text.replace("«", open).replace("»", close).replace("ITEM", text)
  }

  text
}

// The notes make both cores worth an alias.
fn mismatch(
  left: Text,
  right: Text,
  layers: [Layer],
  wording: Str = "`LEFT`, found `RIGHT`",
) -> Text {
  "error: expected {wording}\n"
      .replace("LEFT", around(left, layers, layer => layer.on_left))
      .replace("RIGHT", around(right, layers, layer => layer.on_right))
    + listing([left, left, right, right])
}

const one: Text = "Vec<VeryLongTemplateName<ONE>>"
const two: Text = "Vec<VeryLongTemplateName<TWO>>"

test "just the real mismatch is named, whichever sides have parentheses" (layers: Layers) {
  expect named_in(mismatch(one, two, layers)) == ["1 of VeryLongTemplateName: ONE vs TWO"]
}

test "the real mismatch stays in view, even if the types around it don't line up" (layers: Layers) {
  for wording in [
    "`LEFT`, found `RIGHT`",
    "`Arc<LEFT>`, found `Rc<RIGHT>`",
    "`Rc<LEFT, Pool>`, found `Rc<RIGHT>`",
    "`Rc<&mut LEFT>`, found `Rc<&RIGHT>`",
  ] {
    shown = headline_of(shortened(mismatch(one, two, layers, wording)))
    expect shown.contains("ONE") and shown.contains("TWO")
  }
}

fn named_between(left: Str, right: Str) -> List<Text> {
  named_in("expected `Of<{left}>`, found `Of<{right}>`\n")
}

test "the parentheses and the lifetime are named if nothing else differs" {
  expect named_between("(dyn Any + 'a)", "dyn Any") == ["1 of Of: (dyn Any + 'a) vs dyn Any"]
  expect named_between("&dyn Display, _", "&(dyn Display + 'static), u8")
    == ["1 of Of: &dyn Display vs &(dyn Display + 'static)"]
  expect named_between("(dyn A<(dyn B + 'a)> + 'a)", "dyn A<dyn B>")
    == ["1 of Of: (dyn A<(dyn B + 'a)> + 'a) vs dyn A<dyn B>"]
  expect named_between("(dyn Any + 'a)", "(dyn Any + 'b)")
    == ["1 of Of: dyn Any + 'a vs dyn Any + 'b"]
}

test "a mismatch outside the trait's brackets is quoted as it came" {
  left = "(dyn Fn(u8) -> String + 'static)"
  right = each("dyn Fn(u8) -> char", "impl Fn(u8) -> String", "Handler")
  expect named_between(left, right) == ["1 of Of: {left} vs {right}"]
  expect named_between(left, "dyn FnMut(u8) -> String") == ["1 of Of: Fn(u8) vs FnMut(u8)"]
  expect named_between("{left}, a", "dyn Fn(u8) -> _, b") == ["2 of Of: a vs b"]
  expect named_between("(dyn Fn() -> _ + 'a), a", "dyn Fn() -> u8, b") == ["2 of Of: a vs b"]
}

test "the lifetime isn't blamed for a mismatch that no name is around" {
  text = "expected `fn(Box<(dyn Any + 'a)>) -> u8`, found `fn(Box<dyn Any>) -> RESULT`\n"
  expect named_in(text.replace("RESULT", each("u16", "Vec<u8>"))) == []
  expect named_in(text.replace("RESULT", each("u8", "_")))
    == ["1 of Box: (dyn Any + 'a) vs dyn Any"]
}

test "a lone lifetime is named with what's shared shrunk, and a placeholder isn't" with scenarios {
  log = """
    error[E0308]: mismatched types
      = note: expected struct `Box<(dyn Fn(Vec<String>) -> Result<String, i32> + 'static)>`
                 found struct `Box<dyn Fn(Vec<String>) -> Result<String, i32>>`
    error[E0308]: expected `Triple<u8, _, char>`, found `Triple<\{integer}, bool, String>`

    """
  expect filtered(log) == """
    let $1 = Fn(Vec<String>)
    let $2 = Result<String, i32>
    error[E0308]: mismatched types
      = note: expected struct `Box<(dyn $1 -> $2 + 'static)>`
                 found struct `Box<dyn $1 -> $2>`
      differs in argument 1 of Box: (dyn $1 -> $2 + 'static) vs dyn $1 -> $2
    error[E0308]: expected `Triple<u8, _, char>`, found `Triple<\{integer}, bool, String>`
      differs in argument 3 of Triple: char vs String

    """
}
