// Works out which names have to keep their prefixes, so that different types stay apart. Unlike
// with defaults, neither of two names gets the short form, since the prefixes are where they
// differ.
import ./omit { Form, Request }

// Returns the forms that no name may be stripped to.
pub fn among(requests: [Request]) -> Set<Form> {
  var contested = wanted_twice(requests)
  if contested.is_empty() { return contested }

  // If `std::h` stays whole, then `std::std::h` can't become `std::h`. Shorter names go first.
  for request in requests.sorted_by(each => each.short.head.size) {
    if contested.has(request.short) { contested.add(request.whole) }
  }

  contested
}

// Finds the short forms that different names have in common.
fn wanted_twice(requests: [Request]) -> Set<Form> {
  var firsts = Map<Form, Size>(), found = Set<Form>()
  for index, request in requests {
    first = firsts.get_or_insert(request.short, index)
    if requests[first].whole != request.whole { found.add(request.short) }
  }

  found
}
