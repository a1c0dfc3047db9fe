fn all_are(role: Role, samples: [Str]) {
  for sample in samples { expect (sample, role_of(sample)) == (sample, role) }
}

test "headlines" {
  all_are(:headline, [
    "a.cpp:3:5: error: no\n",
    "a.cpp:3:5: fatal error: no",
    "\u{1b}[01m\u{1b}[Ka.cpp:3:\u{1b}[m \u{1b}[01;35mwarning: \u{1b}[mno",
    "error[E0308]: mismatched types",
    "C:\\a b\\a.cpp(3,5): error C2664: no",
    "a.ts:3:5 - error TS2322: no",
    "./e.go:3:102: cannot use w",
    "<stdin>:1:2: error: no",
    "b.cpp:(.text+0x2d): undefined reference to `f()'",
  ])
}

test "lead-ins" {
  all_are(:lead_in, [
    "In file included from a.h:76,",
    "                 from a.cpp:4:",
    "a.cpp: In instantiation of ‘void error::f(A<B>)’:",
    "a.cpp:5:6:   required from ‘boost::error::f()’",
    "/usr/bin/ld: a.o: in function `main':",
  ])
}

test "notes and details" {
  all_are(:note, [
    "a.cpp:9:11: note: error: is quoted here",
    "error.h:9:11: note:   candidate",
    "  = note: expected struct `A<B>`",
    "help: try this",
  ])
  all_are(:detail, [" --> see A<B>", "... and A<B>", "found: std::error::Error", ""])
}

test "excerpts, labels and progress" {
  all_are(:excerpt, [
    "  12 | puts(\"error: x\");",
    "3 + let x;",
    "  +++ |+#include <x>",
    " ^~~\r\n",
    " --> c.rs:3:116",
    "...  |",
  ])
  all_are(:label, ["      |    ^~~", "  |   ^ expected `A`"])
  all_are(:progress, ["[ 50%] Building", "[3/10] c++", "make[1]: Leaving", "g++ -c a.cpp -o a.o"])
}

fn message(line: Str, next_line: Str = "") -> Str? {
  line[try message_start(line, role_before(line, next_line))..]
}

test "locations and source code are left out of a message" {
  expect message("my dir<1> x/a.cpp:3:5: error: A<B>") == " error: A<B>"
  expect message("a<b> c.cpp(3): error C1: A<B>") == " error C1: A<B>"
  expect message("\u{1b}[96ma<b> c.ts\u{1b}[0m:\u{1b}[93m3\u{1b}[0m - error TS1: A<B>")
    == "\u{1b}[0m - error TS1: A<B>"
  expect message("found A<(lambda at a.cpp:3:5)>") == "found A<(lambda at a.cpp:3:5)>"
  expect message("   |   A<B>    C<D>\n") == "  C<D>\n"
  expect message(" 3 | A<B> x;") is none
  expect message("A<B> x;", next_line: "     ^\n") is none
}
