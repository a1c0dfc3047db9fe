fn split(log: Str) -> List<Text> {
  var splitter = Splitter.new(), errors = List<List<u8>>()
  for line in log.bytes.split_inclusive('\n') { splitter.push(line, edit errors) }
  errors.extend(splitter.finish())
  errors.map(error => error.utf8_lossy())
}

fn splits_into(errors: [Str]) {
  expect split(errors.join("")) == errors.map(error => "{error}")
}

test "an error keeps its lead-in and its notes" {
  splits_into([
    "a.cpp: In function ‘f’:\na.cpp:1:2: error: x\nIn file included from b.h:1:\nb.h:2: note: y\n",
    "a.cpp: In function ‘g’:\na.cpp:3:4:   required from here\n 3 | g();\nc.h:5:6: error: z\n",
    "error[E0308]: w\n --> c.rs:3:1\n\nnote: no line break",
  ])
}

test "text outside an error isn't held back" {
  splits_into([
    "checking for gcc... yes\n",
    "[1/3] a\n",
    "a.c:1: error: x\n[2/3] b\n[3/3] c\n",
    "ok\n",
  ])
}

test "one line of progress doesn't part an error from its note" {
  splits_into(["a.c:1: error: x\n[2/3] b\na.c:2: note: y\n[3/3] c\n", "b.c:1: error: z\n"])
}

test "a headline with no location begins an error, whatever follows it" {
  splits_into(["a.c:1: error: x\n", "error: y\n", "b.c:2: error: z\n", "error: w\n", "error: v"])
}

table Kind  | line: Str {
  headline  | "a.c:1: warning: x"
  unlocated | "error: x"
  context   | "In file included from a.h:1:"
  note      | "a.c:2: note: A<x>"
  help      | "  = help: x"
  plain     | "ok"
  named     | "test A<x> passed"
  excerpt   | "  3 | A<x> note: y;"
  code      | "  case NOTE: A<x> y;"
  underline | "  ^"
}

fn Kind.begins_error(self) -> Bool { self is :headline | :unlocated | :context }

// One line of any kind, and then a run of lines that give an error no more time.
type Stretch { first: Kind, filler: Filler, length: Length }
type Filler = plain | named | excerpt | code
type Stretches = List<Stretch> where it.size <= 4

table Length | count: Size {
  nothing    | 0
  one        | 1
  some_way   | 400
  the_rest   | 598
  two_short  | 998
  one_short  | 999
  limit      | 1000
  over       | 1001
  twice      | 2000
}

// Source code with no margin always comes with its underline.
fn with_underline(kind: Kind) -> List<Kind> {
  if kind is :code | :underline { [:code, :underline] } else { [kind] }
}

fn Stretch.kinds(self) -> List<Kind> {
  filler = with_underline(Kind.from_name(@filler.name) else panic("each filler is a kind"))
  with_underline(@first) + List.filled_by(@length.count, _ => filler).flat_map(kinds => kinds)
}

// A range of the log's lines, and how many had arrived when it was ready to print.
type Piece { start: Size, end: Size, ready_at: Size }

fn pieces_of(kinds: [Kind], stamp: Str) -> List<Piece> {
  var splitter = Splitter.new(), found = List<(List<u8>, Size)>()
  for index, kind in kinds {
    var finished = Pieces()
    splitter.push("{stamp}{kind.line}\n", edit finished)
    for text in finished { found.push((text, index + 1)) }
  }

  for text in splitter.finish() { found.push((text, kinds.size)) }

  var pieces = List<Piece>()
  for (text, ready_at) in found {
    start = pieces.last()?.end else 0
    end = start + text.count(byte => byte == '\n')
    if end > start { pieces.push(Piece { start, end, ready_at }) }
  }

  pieces
}

fn expect_within_limit(kinds: [Kind], stamp: Str) {
  for Piece { start, end, ready_at } in pieces_of(kinds, stamp) {
    is_error = kinds[start].begins_error()
    var limit = start + 1000
    for at in start..end {
      // Only an underline may be over the limit, to stay with its code.
      expect at < limit or (at == limit and kinds[at] is :underline)
      if is_error and (kinds[at].begins_error() or kinds[at] is :note | :help) { limit = at + 1001 }
    }

    next = kinds.get(end)
    expect next != :underline

    // Context lines after an error may yet turn out to be its own.
    if is_error and next == :context and end < limit { continue }

    expect ready_at <= limit + 1
    if end == limit and kinds[end - 1] is :plain | :excerpt { expect ready_at == limit }

    // Nothing ends early, but for plain text that has nothing to wait for.
    if next is some(kind) and not kind.begins_error() and kinds[start] is not :plain | :help {
      expect end >= limit
    }
  }
}

test "errors and other text end on time, and no sooner" (stretches: Stretches, is_stamped: Bool) {
  kinds = stretches.flat_map(stretch => stretch.kinds())
  expect_within_limit(kinds, stamp: if is_stamped { "[ 1s] " } else { "" })
}

test "any kind of line may come just before the limit, at it or after it" {
  before = Stretch {
    first: each(Kind.headline, Kind.context, Kind.named),
    filler: :plain,
    length: each(Length.two_short, Length.one_short, Length.limit),
  }

  after = Stretch { first: each(Kind.all), filler: :named, length: :over }
  expect_within_limit(before.kinds() + after.kinds(), stamp: "")
}

test "a 1,000th line doesn't wait for a clause's sake if nothing is to be filled" {
  splits_into(["a.c:1: error: x\n{"ok\n".repeat(999)}‘f(T) [with T = int]’\n", "^\n"])
}
