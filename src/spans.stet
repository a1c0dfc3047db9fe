// Ranges of bytes in a text. A list of them is in order, and they don't overlap.

pub data Span { start: Size, end: Size } where start <= end

pub fn Span.size(self) -> Size { @end - @start }

pub fn Span.moved(self, distance: Int) -> Span {
  Span { start: @start + distance, end: @end + distance }
}

pub fn Span.starts_in(self, spans: [Span]) -> Bool { span_around(@start, spans) is not none }

// Finds the span that `at` is in.
pub fn span_around(at: Size, spans: [Span]) -> Span? {
  span = try first_past(at, spans)
  if span.start <= at { span } else { none }
}

// Finds the first span that ends after `at`.
pub fn first_past(at: Size, spans: [Span]) -> Span? {
  spans.get(spans.partition_point(span => span.end <= at))
}
