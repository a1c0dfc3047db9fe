fn spaced(text: Str) -> Text { of_type(text).map(token => token.utf8_lossy()).join(" · ") }

expect spaced("std::map< a,b >") == "std · :: · map · < · a · , · b · >"
expect spaced("Fn(&'a str) -> u8") == "Fn · ( · & · 'a · str · ) · -> · u8"
expect spaced("A::operator<< <T>") == "A · :: · operator<< · < · T · >"
expect spaced(`'>', '\'', "a,  \">"`) == `'>' · , · '\'' · , · "a,  \">"`
expect spaced("‘größe’") == "‘ · größe · ’"
expect without_colors("\u{1b}[01;31m\u{1b}[Kerror\u{1b}[m: x") == "error: x".bytes

test "every token has at least one byte, and ends within the line" (line: List<u8>, in_type: Bool) {
  for at in 0..line.size { expect at < token_at(line, at, in_type).end <= line.size }
}
