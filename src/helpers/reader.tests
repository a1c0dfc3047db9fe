// Shortens an error, and reads the output back as a person would, sharing no code with the program.
import ../shorten
import ./samples { table_of }

pub fn shortened(text: Str, table_text: Str = "", given: [Text] = []) -> Text {
  shorten.error(text, table_of(table_text), given).into_text()
    else panic("the output of text is text")
}

// Lists what the `differs` lines say, after their "differs in argument".
pub fn named_in(text: Str) -> List<Text> {
  output = shortened(text)
  expect read_back(output) == text
  output.lines()
    .filter_map(line => line.strip_prefix("  differs in argument ").map(rest => "{rest}"))
}

// Returns the first line of a shortened error, after its definitions.
pub fn headline_of(output: Str) -> Text {
  output.lines().first_where(line => not line.starts_with("let ")) else panic("it was lost")
}

// Undoes the aliases, and drops the lines that were added. It fails the test if an alias is defined
// twice, used before it's defined, or never used.
pub fn read_back(output: Str) -> Text {
  var meanings = List<Text>(), sigil = "", restored = ""
  for line in output.split_inclusive('\n') {
    if line.strip_prefix("let ") is some(definition) {
      expect restored == ""
      (alias, some(body)) = definition.trim_suffix("\n").cut_text(" = ") else panic("no body")
      sigil = "$".repeat(alias.count("$"))
      expect alias == "{sigil}{meanings.size + 1}" and output.count(alias) > 1
      meaning = expand(body, sigil, meanings)
      expect not meanings.has(meaning)
      meanings.push(meaning)
    } else {
      expanded = expand(line, sigil, meanings)
      if not line.starts_with("  differs in ") { restored += expanded }
    }
  }

  restored
}

fn expand(text: Str, sigil: Str, meanings: [Text]) -> Text {
  if sigil == "" { return text }

  var expanded = "", rest = text
  while not rest.is_empty() {
    digits = (rest.strip_prefix(sigil) else "").span(ascii_set("0123456789"))
    if digits.to_int() is some(number) {
      expect 1 <= number <= meanings.size
      expanded += meanings[number - 1]
      rest = rest[sigil.size + digits.size..]
    } else {
      (_, size) = rest.bytes.decode_char(0) else panic("text is UTF-8")
      expanded += rest[..size]
      rest = rest[size..]
    }
  }

  expanded
}
