fn split(log: Str) -> List<Text> {
  var splitter = Splitter.new(), errors = List<List<u8>>()
  for line in log.bytes.split_inclusive('\n') { errors.extend(splitter.push(line)) }
  errors.extend(splitter.finish())
  errors.filter(error => not error.is_empty()).map(error => error.utf8_lossy())
}

fn splits_into(errors: [Str]) {
  expect split(errors.join("")) == errors.map(error => "{error}")
}

test "an error keeps its lead-in and its notes" {
  splits_into([
    "a.cpp: In function ‘f’:\na.cpp:1:2: error: x\nIn file included from b.h:1:\nb.h:2: note: y\n",
    "a.cpp: In function ‘g’:\na.cpp:3:4:   required from here\n 3 | g();\nc.h:5:6: error: z\n",
    "error[E0308]: w\n --> c.rs:3:1\n\nnote: no line break",
  ])
}

test "text outside an error isn't held back" {
  splits_into([
    "checking for gcc... yes\n",
    "[1/3] a\n",
    "a.c:1: error: x\n[2/3] b\n[3/3] c\n",
    "ok\n",
  ])
}

test "one line of progress doesn't part an error from its note" {
  splits_into(["a.c:1: error: x\n[2/3] b\na.c:2: note: y\n[3/3] c\n", "b.c:1: error: z\n"])
}

test "a headline with no location begins an error, whatever follows it" {
  splits_into(["a.c:1: error: x\n", "error: y\n", "b.c:2: error: z\n", "error: w\n", "error: v"])
}
