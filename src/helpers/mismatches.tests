// What the tests of wordings share: two types to put in one, and ways to see what was compared.
import ../comparisons
import ../message
import ../tree { Id, Tree }
import ./reader { headline_of, read_back, shortened }
import ./samples { Type, listing, spelled }

// Lists the names on the two sides of each comparison, as `LEFT | RIGHT`.
pub fn compared(text: Str) -> List<Text> {
  parsed = message.read(text)
  comparisons.find(parsed)
    .map(found => "{side(parsed.tree, found.left)} | {side(parsed.tree, found.right)}")
}

fn side(tree: Tree, names: [Id]) -> Text {
  names.map(id => tree.text_of(id).utf8_lossy()).join(" ")
}

pub table Quotes | open: Str             | close: Str {
  curly          | "‘"                   | "’"
  straight       | "'"                   | "'"
  colored        | "‘\u{1b}[01m\u{1b}[K" | "\u{1b}[m\u{1b}[K’"
}

pub fn Quotes.around(self, text: Str) -> Text { "{@open}{text}{@close}" }

// Two types that a compiler compares, and a name that it only mentions.
pub data Mismatch { common: Type, brackets: Brackets, mentioned: Type }
pub type Brackets = both | only_left | only_right

pub fn Mismatch.left(self) -> Text {
  if @brackets is :only_right { "int" } else { "outer<{spelled(@common)}, a_long_template<ONE>>" }
}

pub fn Mismatch.right(self) -> Text {
  if @brackets is :only_left { "int" } else { "outer<{spelled(@common)}, a_long_template<TWO>>" }
}

// It has the same head as the compared types, so it would line up with either.
pub fn Mismatch.decoy(self) -> Text { "outer<Decoy, Lure, Bait, {spelled(@mentioned)}>" }

// Checks an error that starts with `line`, and goes on to make every name in it worth an alias.
pub fn Mismatch.expect_found_in(self, line: Str) {
  text = "{line}\n" + listing([@left(), @left(), @right(), @right(), @decoy(), @decoy()])
  output = shortened(text)
  expect read_back(output) == text

  shown = headline_of(output)
  differences = output.lines().filter(each => each.starts_with("  differs"))
  expect not shown.contains("Decoy")
  if @brackets is :both {
    expect differences == ["  differs in argument 1 of a_long_template: ONE vs TWO"]
    expect shown.contains("ONE") and shown.contains("TWO")
  } else {
    expect differences == []
    expect shown.contains("outer<")
  }
}

pub type Typedef = plain | member | nested | pointer_to_function | call
pub type Aka = gcc | old_gcc | clang

pub fn Mismatch.explained(self, meaning: Str, typedef: Typedef, aka: Aka, quotes: Quotes) -> Text {
  front = match typedef {
    :plain => "Row"
    :member => "const {@decoy()}::value_type&"
    :nested => "{@decoy()}::{@decoy()}"
    :pointer_to_function => "{@decoy()} (*)({@decoy()}, Row)"
    :call => "decltype (f({@decoy()}(), 'a'))"
  }

  match aka {
    :gcc => "{quotes.around(front)} \{aka {quotes.around(meaning)}}"
    :old_gcc => quotes.around("{front} \{aka {meaning}}")
    :clang => "{quotes.around(front)} (aka {quotes.around(meaning)})"
  }
}
