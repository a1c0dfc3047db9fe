// Removes the given prefixes from an error's bracketed names, except where two qualified names
// would end up looking alike.
import ./clashes { PrefixRequest, QualifiedForm }
import ./edits { Shorter }
import ./mentions { Mention }
import ./message { Message }
import ./prefixes
import ./spans { Span }
import ./tree { Tree }

spec fn is_prefix_at(text: [u8], span: Span, given: [Text]) -> Bool {
  span.end < text.size and any prefix in given { prefix.bytes == text[span.start..span.end] }
}

// Says whether `shorter` is `text`, less one or more of the given prefixes.
pub spec fn only_lacks_prefixes(shorter: Shorter, text: [u8], given: [Text]) -> Bool {
  shorter.text == edits.around(text, shorter.removed)
    and not shorter.removed.is_empty()
    and every span in shorter.removed { is_prefix_at(text, span, given) }
}

// Returns none if there's nothing to strip.
pub fn without_prefixes(parsed: Message, given: [Text]) -> Shorter? {
  claim if result is some(shorter) { only_lacks_prefixes(shorter, parsed.tree.text, given) }

  if given.is_empty() { return none }

  removed = prefixes_in(parsed, given)
  if removed.is_empty() { return none }
  Shorter { text: edits.cut_out(parsed.tree.text, removed), removed }
}

// Finds the prefixes to remove, in order.
fn prefixes_in(parsed: Message, given: [Text]) -> List<Span> {
  claim every span in result { is_prefix_at(parsed.tree.text, span, given) }

  named = mentions.in_error(parsed)
  arrays = Set.of(named.filter(each => each.brackets is :array).map(each => copy each.last_word()))

  var requests = List<PrefixRequest>()
  for mention in named {
    invariant every request in requests {
      if request.prefix is some(span) { is_prefix_at(parsed.tree.text, span, given) }
    }

    prefix = prefix_of(mention, parsed.tree, given)
    size = prefix?.size() else 0

    // `X[3]` is both a bracketed name and a use of the type X, so it makes all the Xs one kind.
    has_brackets = mention.brackets is :arguments and not arrays.has(mention.last_word())
    requests.push(PrefixRequest {
      whole: QualifiedForm { name: mention.name, has_brackets },
      short: QualifiedForm { name: mention.name[size..], has_brackets },
      prefix,
    })
  }

  contested = clashes.among(requests)
  var found = List<Span>()
  for request in requests {
    if request.prefix is some(prefix) and not contested.has(request.short) { found.push(prefix) }
  }

  found
}

// Returns none if the name has none of the prefixes, or may not change.
fn prefix_of(mention: Mention, tree: Tree, given: [Text]) -> Span? {
  claim if result is some(span) { is_prefix_at(tree.text, span, given) }

  name = try mention.changeable
  size = prefixes.longest(given, tree.slice(name))
  if size == 0 { none } else { Span { start: name.start, end: name.start + size } }
}
