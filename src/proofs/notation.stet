// Printed text still reads back after plain text or an alias is added to it.
part of notation

pub proof fn more_dollars_stay_plain(text: [u8], dollars: Int, more: Int) {
  require is_plain(text, dollars), more >= dollars

  claim is_plain(text, more)

  prove every at in 0..text.size { not is_alias_at(text, at, more) } by {
    prove not is_alias_at(text, at, dollars)
  }
}

pub proof fn part_is_plain(text: [u8], start: Int, end: Int, dollars: Int) {
  require is_plain(text, dollars), 0 <= start <= end <= text.size

  claim is_plain(text[start..end], dollars)

  prove every at in 0..end - start { not is_alias_at(text[start..end], at, dollars) } by {
    prove not is_alias_at(text, start + at, dollars)
  }
}

// Plain text can follow an alias, unless it starts with a digit.
pub proof fn plain_reads_back(printed: [u8], plain: [u8], dollars: Int, meanings: [List<u8>]) {
  require is_plain(plain, dollars)
  require printed.is_empty() or '0' <= printed[printed.size - 1] <= '9'
  require printed.is_empty() or plain.is_empty() or not '0' <= plain[0] <= '9'
  decreases plain.size

  claim if expansion(printed, dollars, meanings) is some(before) {
    expansion(printed + plain, dollars, meanings) == before + plain
  }

  if not plain.is_empty() {
    shorter = plain[..plain.size - 1]
    part_is_plain(plain, 0, plain.size - 1, dollars)
    plain_reads_back(printed, shorter, dollars, meanings)
    whole = printed + plain
    at = digits_start(whole)
    prove whole[printed.size] == plain[0]
    prove printed.is_empty() or at > printed.size
    prove not is_alias_at(plain, at - printed.size, dollars)
    prove printed.is_empty() or whole[printed.size - 1] != '$'
    prove not is_alias_at(whole, at, dollars)
    prove whole[..whole.size - 1] == printed + shorter
    prove shorter + whole[whole.size - 1..] == plain
  }
}

pub proof fn alias_reads_back(printed: [u8], number: Int, dollars: Int, meanings: [List<u8>]) {
  require dollars > 0, 1 <= number <= meanings.size

  claim if expansion(printed, dollars, meanings) is some(before) {
    expansion(printed + alias(number, dollars), dollars, meanings) == before + meanings[number - 1]
  }

  whole = printed + alias(number, dollars)
  at = printed.size + dollars
  decimal_back(number)
  prove whole[at..] == decimal(number)
  prove every i in at..whole.size { '0' <= whole[i] <= '9' }
  prove whole[at - 1] == '$'
  prove digits_start(whole) == at
  prove is_alias_at(whole, at, dollars)
  prove whole[..at - dollars] == printed
}
