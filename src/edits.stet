// Replaces parts of a text, or cuts them out, and leaves all its other bytes as they were.
import ./spans { Span }

pub data Edit { span: Span, text: List<u8> }

// A text that has lost some defaults or prefixes, and where they were.
pub data Shorter { text: List<u8>, removed: List<Span> }

spec fn with_edits(text: [u8], edits: [Edit]) -> [u8] {
  last = edits.last() else return text
  if last.span.end > text.size { return text }
  with_edits(text[..last.span.start], edits[..edits.size - 1]) + last.text + text[last.span.end..]
}

// The edits are in order, and don't overlap.
pub fn apply(text: [u8], edits: [Edit]) -> List<u8> {
  // No other byte is lost, repeated or moved.
  claim result == with_edits(text, edits)

  var edited = List<u8>(), at = 0
  for index, change in edits {
    invariant every end in at..=text.size {
      with_edits(text[..end], edits[..index]) == edited + text[at..end]
    }

    edited.extend(text[at..change.span.start])
    edited.extend(change.text)
    at = change.span.end
  }

  edited.extend(text[at..])
  edited
}

// The text around some spans, which are in order.
pub spec fn around(text: [u8], spans: [Span]) -> [u8] {
  last = spans.last() else return text
  if last.end > text.size { return text }
  around(text[..last.start], spans[..spans.size - 1]) + text[last.end..]
}

pub fn cut_out(text: [u8], spans: [Span]) -> List<u8> {
  claim result == around(text, spans)

  cuts = spans.map(span => Edit { span, text: [] })
  proof cuts_leave_what_is_around(text, spans, cuts)
  apply(text, cuts)
}

proof fn cuts_leave_what_is_around(text: [u8], spans: [Span], cuts: [Edit]) {
  require cuts.size == spans.size
  require every index, cut in cuts { cut.span == spans[index] and cut.text.is_empty() }
  decreases spans.size

  claim with_edits(text, cuts) == around(text, spans)

  if spans.last() is some(last) and last.end <= text.size {
    cuts_leave_what_is_around(text[..last.start], spans[..spans.size - 1], cuts[..cuts.size - 1])
  }
}
