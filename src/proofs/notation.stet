// Printed text still reads back after plain text or an alias is added to it.
part of notation

pub proof fn part_is_plain(text: [u8], start: Int, end: Int, dollars: Int) {
  require is_plain(text, dollars), 0 <= start <= end <= text.size

  claim is_plain(text[start..end], dollars)
}

// Plain text can follow an alias, unless it starts with a digit.
pub proof fn plain_reads_back(printed: [u8], plain: [u8], dollars: Int, meanings: [List<u8>]) {
  require is_plain(plain, dollars)
  require printed.is_empty() or '0' <= printed[printed.size - 1] <= '9'
  require printed.is_empty() or plain.is_empty() or not '0' <= plain[0] <= '9'
  decreases plain.size

  claim if expansion(printed, dollars, meanings) is some(before) {
    expansion(printed + plain, dollars, meanings) == before + plain
  }

  if not plain.is_empty() {
    shorter = plain[..plain.size - 1]
    plain_reads_back(printed, shorter, dollars, meanings)
    whole = printed + plain
    at = digits_start(whole)

    // An alias can't straddle the join, since `printed` ends with a digit and not a dollar sign.
    prove not is_alias_at(whole, at, dollars)
  }
}

pub proof fn alias_reads_back(printed: [u8], number: Int, dollars: Int, meanings: [List<u8>]) {
  require dollars > 0, 1 <= number <= meanings.size

  claim if expansion(printed, dollars, meanings) is some(before) {
    expansion(printed + alias(number, dollars), dollars, meanings) == before + meanings[number - 1]
  }

  whole = printed + alias(number, dollars)
  at = printed.size + dollars
  prove whole[at - 1] == '$'
}
