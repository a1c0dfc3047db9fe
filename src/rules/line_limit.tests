// An error ends at most 1,000 lines after the compiler's last word on it.
import server/scenarios
import ../helpers/command { filtered }

const widget = "std::vector<app::Widget>"
const gadget = "std::vector<app::Gadget>"

fn ok(count: Size) -> Text { "ok\n".repeat(count) }

fn warning(name: Str) -> Text { "a.cpp:1:2: warning: unused ‘{name}’\n" }

test "the 1,000th line after a headline belongs to it, and the next doesn't" with scenarios {
  late = "b.cpp:1:2: warning: unused ‘{widget}’\n{ok(1000)}saw {widget}\n"
  expect filtered("{warning(widget)}{ok(999)}saw {widget}\n{late}")
    == "let $1 = {widget}\n{warning("$1")}{ok(999)}saw $1\n{late}"
}

test "a note gives an error 1,000 more lines, and then a new log starts" with scenarios {
  middle = "{ok(600)}b.h:3:4: note: declared here\n{ok(999)}"
  expect filtered("{warning(widget)}{middle}saw {widget}\nsaw {gadget}\nsaw {gadget}\n")
    == "let $1 = {widget}\n{warning("$1")}{middle}saw $1\nlet $1 = {gadget}\nsaw $1\nsaw $1\n"
}

test "source code in the 1,000th line is untouched, and keeps its underline" with scenarios {
  rest = "{ok(999)}  {widget} x;\n  ^\n"
  expect filtered("{warning(widget)}{rest}saw {gadget}\nsaw {gadget}\n")
    == "{warning(widget)}{rest}let $1 = {gadget}\nsaw $1\nsaw $1\n"
}

test "text outside any error is taken 1,000 lines at a time, even with notes" with scenarios {
  expect filtered("note: {widget}\n".repeat(2001))
    == ("let $1 = {widget}\n" + "note: $1\n".repeat(1000)).repeat(2) + "note: {widget}\n"
}

test "the limit on other text doesn't part an error from its context" with scenarios {
  text = "saw {gadget}\n{ok(each(996..=1000))}"
  context = "In file included from a.h:1:\na.cpp: In function ‘f(NAME)’:\n"
  expect filtered(text + context.replace("NAME", widget) + warning(widget))
    == text + "let $1 = {widget}\n" + context.replace("NAME", "$1") + warning("$1")
}

test "source code in the 1,000th line isn't filled, though it has no type in it" with scenarios {
  log = "{warning("x")}{ok(999)}  puts(\"‘f(T) [with T = int]’\");\n  ^\n"
  expect filtered(log, options: "--fill") == log
}
