// What tests build their inputs from: choices of text, tables of defaults, and types to generate,
// with how a compiler would spell them.
import ../defaults { Table }

pub fn pick(texts: [Text], choice: u8) -> Text { texts[Int(choice) % texts.size] }

pub fn jumble_of(scraps: [Text], choices: [u8], separator: Str = "") -> Text {
  choices.map(choice => pick(scraps, choice)).join(separator)
}

// One side of a comparison.
pub type Side = left | right

pub const cpp_table: Str = embed "../../tables/cpp.txt"
pub const vector_table = "vector<T, A = allocator<T>>\nvector<T, A = Global>"

pub fn table_of(text: Str) -> Table {
  var known = Table.new()
  known.add_lines(text)
  known
}

pub type Allocator = unwritten | standard | global | pool

pub type Type =
  | int
  | widget
  | pointer(Type)
  | function(Type, Type)
  | vector(Type, Allocator)
  | tuple(List<Type>)

// With `is_bare`, it leaves out the arguments that the table calls defaults.
pub fn spelled(value: Type, is_bare: Bool = false) -> Text {
  match value {
    :int => "int"
    :widget => "company::product::Widget"
    :pointer(to) => "{spelled(to, is_bare)}*"
    :function(result, parameter) =>
      "fn({spelled(parameter, is_bare)}) -> {spelled(result, is_bare)}"
    :tuple(items) => "tuple<{items.map(item => spelled(item, is_bare)).join(", ")}>"
    :vector(item, allocator) => {
      inner = spelled(item, is_bare)
      match allocator {
        :standard if not is_bare => "vector<{inner}, allocator<{inner}>>"
        :global if not is_bare => "vector<{inner}, Global>"
        :pool => "vector<{inner}, pool<{inner}>>"
        _ => "vector<{inner}>"
      }
    }
  }
}

pub fn listing(texts: [Text]) -> Text {
  texts.map(text => "a.cpp:1:2: note: 'Box<{text}>'\n").join("")
}

// Makes every vector spell its default the same way, so that no two can be mistaken.
pub fn standardized(value: Type) -> Type {
  match value {
    :int | :widget => value
    :pointer(to) => :pointer(standardized(to))
    :function(result, parameter) => :function(standardized(result), standardized(parameter))
    :tuple(items) => :tuple(items.map(standardized))
    :vector(item, allocator) =>
      :vector(standardized(item), if allocator is :pool { :pool } else { :standard })
  }
}
