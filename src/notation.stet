// How an alias is written, and what a person makes of text that has some. An alias is a number
// after a fixed count of dollar signs.
part proofs/notation

// Says whether the number of an alias starts at `at`.
spec fn is_alias_at(text: [u8], at: Int, dollars: Int) -> Bool {
  0 < dollars <= at < text.size
    and '0' <= text[at] <= '9'
    and every i in at - dollars..at { text[i] == '$' }
}

// Says whether nothing in `text` could be taken for an alias.
pub spec fn is_plain(text: [u8], dollars: Int) -> Bool {
  dollars > 0 and every at in 0..text.size { not is_alias_at(text, at, dollars) }
}

// Returns where the digits begin that `text` ends with.
spec fn digits_start(text: [u8]) -> Int {
  claim 0 <= result <= text.size
  claim every i in result..text.size { '0' <= text[i] <= '9' }
  claim result == 0 or not '0' <= text[result - 1] <= '9'

  last = text.last() else return 0
  if '0' <= last <= '9' { digits_start(text[..text.size - 1]) } else { text.size }
}

// Replaces all that looks like an alias with its meaning, where the first is number 1. Returns none
// if one has no meaning.
pub spec fn expansion(printed: [u8], dollars: Int, meanings: [List<u8>]) -> [u8]? {
  decreases printed.size

  if printed.is_empty() { return printed }

  at = digits_start(printed)
  if is_alias_at(printed, at, dollars) {
    meaning = try meanings.get(value_of_digits(printed[at..], 10) - 1)
    (try expansion(printed[..at - dollars], dollars, meanings)) + meaning
  } else {
    (try expansion(printed[..printed.size - 1], dollars, meanings)) + printed[printed.size - 1..]
  }
}

pub spec fn alias(number: Int, dollars: Int) -> [u8] {
  repeated_byte('$', dollars) + signed_decimal(number)
}

pub fn write_alias(edit out: List<u8>, number: Int, dollars: Size) {
  claim out == old out + alias(number, dollars)

  out.grow_by(dollars, '$')
  out.extend("{number}")
}

// Returns how many dollar signs it takes for no alias to look like something in `text`.
pub fn dollars_for(text: [u8]) -> Size {
  claim is_plain(text, result)

  if text.find('$') is none { return 1 }

  var longest = 0, run = 0
  for index, byte in text {
    invariant 0 <= longest <= index and 0 <= run <= index
    invariant run == index or text[index - run - 1] != '$'

    if byte.is_digit() { longest = max(longest, run) }
    run = if byte == '$' { run + 1 } else { 0 }
  }

  longest + 1
}
