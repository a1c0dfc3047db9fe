// Gives std::map arguments that are its defaults, or nearly, and works out by hand which may go.
import ../helpers/reader { read_back, shortened }
import ../helpers/samples { Type, cpp_table, listing, spelled, standardized, vector_table }

table Order | text: Str             | is_default: Bool {
  less      | "std::less<KEY>"      | true
  greater   | "std::greater<KEY>"   | false
  of_value  | "std::less<VALUE>"    | false
  of_more   | "std::less<KEY, KEY>" | false
  pointer   | "std::less<KEY>*"     | false
  foreign   | "my::std::less<KEY>"  | false
  unapplied | "std::less"           | false
}

table Entry   | text: Str {
  const_first | "const KEY, VALUE"
  const_last  | "KEY const, VALUE"
  not_const   | "KEY, VALUE"
  swapped     | "const VALUE, KEY"
}

table Key          | text: Str        | has_declarator: Bool {
  plain            | "Key"            | false
  name             | "Key<TYPE>"      | false
  member           | "Key<TYPE>::Id"  | false
  pointer          | "Key<TYPE>*"     | true
  reference        | "Key<TYPE>&"     | true
  function         | "void(TYPE)"     | true
  function_pointer | "void (*)(TYPE)" | true
}

fn Entry.is_default(self, key: Key) -> Bool {
  self is :const_last or (self is :const_first and not key.has_declarator)
}

type Style = spaced | tight | microsoft

fn Style.write(self, arguments: [Text]) -> Text {
  name = "std::map<{arguments.join(", ")}>"
  match self {
    :spaced => name
    :tight => name.replace(", ", ",")
    :microsoft => name.replace("<std::", "<struct std::").replace(", std::", ",class std::")
  }
}

test "only the defaults at the end of a name go" (inner: Type, key: Key, style: Style) {
  key_text = key.text.replace("TYPE", spelled(inner))
  for order in Order.all {
    for entry in Entry.all {
      forms: List<Text> = ["KEY", "VALUE", order.text, "std::allocator<std::pair<{entry.text}>>"]
      arguments = forms.map(form => form.replace("KEY", key_text).replace("VALUE", "Value"))
      kept = if not entry.is_default(key) { 4 } else if order.is_default { 2 } else { 3 }
      expect read_back(shortened("note: '{style.write(arguments)}'", cpp_table))
        == "note: '{style.write(arguments[..kept])}'"
    }
  }
}

test "a name that isn't in the table keeps all its arguments" (inner: Type) {
  item = spelled(inner)
  for head in ["my::std::vector", "std::vector2", "std::Vector", "Box<int>::std::vector"] {
    text = "note: '{head}<{item}, std::allocator<{item}>>'"
    expect read_back(shortened(text, cpp_table)) == text
  }
}

test "every default goes, and nothing else" (types: List<Type>) {
  written = types.map(standardized)
  output = shortened(listing(written.map(value => spelled(value))), vector_table)
  expect read_back(output) == listing(written.map(value => spelled(value, is_bare: true)))
}
