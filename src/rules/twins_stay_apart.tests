// Puts types that could shorten to the same text in different parts of one error.
import ../helpers/reader { read_back, shortened }
import ../helpers/samples { Allocator, Type, listing, spelled, vector_table }

// Each has a TYPE between two `@`, which is how the test finds it again.
const places: List<Text> = [
  "a.cpp:1:2: note: see ‘@TYPE@’",
  "a.cpp:1:2: note: cannot convert ‘Box<int>’ to ‘Box<void (*)(@TYPE@)>’",
  "a.cpp: In instantiation of ‘void f(T) [with T = @TYPE@]’:",
  "      |   @TYPE@    Box<int>",
  "      |   Box<int>    @TYPE@",
  "  with @TYPE@ declared at a.cpp:1:2: here",
  "  with Box<[closure a.rs:1:2: 3:4], @TYPE@>",
  "note: Outer<int>::@TYPE@",
  "note: Box<(@TYPE@, unclosed",
  "note: \u{1b}[1m@TYPE@\u{1b}[m",
]

fn marked(text: Str) -> List<Text> {
  text.lines().filter_map(line => line.split('@').get(1).map(part => "{part}"))
}

test "twins stay apart, wherever each is" (item: Type, allocators: (Allocator, Allocator)) {
  first = spelled(:vector(item, allocators.0))
  second = spelled(:vector(item, allocators.1))
  for above in places {
    for below in places {
      text = "{above.replace("TYPE", first)}\n{below.replace("TYPE", second)}\n"
      [a, b] = marked(read_back(shortened(text, vector_table))) else panic("a type was lost")
      if first != second { expect a != b }
    }
  }
}

test "an error keeps its defaults if cutting them would change how it reads" {
  for text in [
    // What's in the parentheses has the same tokens as `less<>`, but isn't a name.
    "A<(less < >)> less<> less<void>",
    // Here `->` would take the place of the closing bracket.
    "vector<x-, Global>",
  ] {
    expect shortened(text, "less<T = void>\n{vector_table}") == text
  }
}

test "different types never shorten to the same text" (types: List<Type>, item: Type) {
  // These are the types that come closest to each other.
  all_types = types + Allocator.all.map(allocator => Type.vector(item, allocator))
  texts = all_types.map(value => spelled(value))
  output = shortened(listing(texts), vector_table)
  count = Set.of(texts).size
  expect Set.of(output.lines().filter(line => line.starts_with("a.cpp:1:2: "))).size == count
  expect Set.of(read_back(output).lines()).size == count
}
