const two = [Span { start: 2, end: 4 }, Span { start: 5, end: 6 }]

test "a span has its start in it, and not its end" {
  expect List.filled_by(7, at => span_around(at, two)?.start else -1) == [-1, -1, 2, 2, -1, 5, -1]
  expect List.filled_by(7, at => first_past(at, two)?.start else -1) == [2, 2, 2, 2, 5, 5, -1]
}
