// Works out which names have to keep their prefixes, so that different types stay apart. Unlike
// with defaults, neither of two names gets the short form, since the prefixes are where they
// differ.
import ./spans { Span }

// A qualified name as it looks. Any arguments that it has make no difference.
pub data QualifiedForm { name: List<u8>, has_brackets: Bool }

// A name in the error, and what it would look like without its prefix. If it has none that may go,
// the two forms are the same.
pub data PrefixRequest { whole: QualifiedForm, short: QualifiedForm, prefix: Span? = none }

spec fn shown(request: PrefixRequest, contested: Set<QualifiedForm>) -> QualifiedForm {
  if contested.has(request.short) { request.whole } else { request.short }
}

spec fn has_rival(one: PrefixRequest, requests: [PrefixRequest]) -> Bool {
  any other in requests { other.short == one.short and other.whole != one.whole }
}

// Returns the forms that no name may be stripped to.
pub fn among(requests: [PrefixRequest]) -> Set<QualifiedForm> {
  require every request in requests {
    request.short == request.whole or request.short.name.size < request.whole.name.size
  }

  // Names that looked different still do.
  claim every one in requests {
    every other in requests {
      if one.whole != other.whole { shown(one, result) != shown(other, result) }
    }
  }

  // A name is only refused if a different one wants that form, or is shown as it.
  claim every one in requests {
    if shown(one, result) != one.short {
      any other in requests {
        other.whole != one.whole and (other.short == one.short or shown(other, result) == one.short)
      }
    }
  }

  var contested = wanted_twice(requests)
  if contested.is_empty() { return contested }

  // If `std::h` stays whole, then `std::std::h` can't become `std::h`. Shorter names go first.
  sorted = requests.sorted_by(each => each.short.name.size)
  for index, request in sorted {
    invariant every one in requests {
      if has_rival(one, requests) { contested.has(one.short) }
    }

    invariant every i in 0..index {
      if contested.has(sorted[i].short) { contested.has(sorted[i].whole) }
    }

    if contested.has(request.short) { contested.add(request.whole) }
  }

  contested
}

// Finds the short forms that different names have in common.
fn wanted_twice(requests: [PrefixRequest]) -> Set<QualifiedForm> {
  claim every one in requests { result.has(one.short) == has_rival(one, requests) }

  var firsts = Map<QualifiedForm, Size>(), found = Set<QualifiedForm>()
  for index, request in requests {
    invariant every form, at in firsts { at < index and requests[at].short == form }
    invariant every i in 0..index {
      firsts.get(requests[i].short) is some(at)
        and (found.has(requests[i].short) or requests[at].whole == requests[i].whole)
    }

    invariant every one in requests {
      if found.has(one.short) { has_rival(one, requests) }
    }

    first = firsts.get_or_insert(request.short, index)
    if requests[first].whole != request.whole { found.add(request.short) }
  }

  found
}
