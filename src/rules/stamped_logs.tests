// A build farm puts the time in front of each line, and that mustn't change how a log is read.
import server/scenarios
import ../helpers/command { filtered }
import ../helpers/samples { pick, vector_table }

test "a GCC error with a build farm's stamps stays whole, and so does its source code"
    with scenarios {
  log = """
    [   12s] a.cpp: In function ‘void f()’:
    [   12s] a.cpp:9:8: error: cannot convert ‘std::map<std::basic_string<char>, std::vector<long int, std::allocator<long int> > >’ to ‘std::map<std::basic_string<char>, std::vector<int, std::allocator<int> > >’
    [   12s]     9 |   save(index, std::basic_string<char>());
    [   12s]       |        ^~~~~
    [   12s] In file included from a.cpp:1:
    [ 1013s] b.h:4:11: note:   initializing argument 1 of ‘void save(std::map<std::basic_string<char>, std::vector<int, std::allocator<int> > >, Key)’
    [ 1013s]     4 | void save(Index, Key = std::vector<int, std::allocator<int> >());
    [ 1013s]       |           ^~~~~

    """
  expect filtered(log, "std::vector<T, A = std::allocator<T>>") == """
    let $1 = std::basic_string<char>
    [   12s] a.cpp: In function ‘void f()’:
    [   12s] a.cpp:9:8: error: cannot convert ‘std::map<$1, std::vector<long int> >’ to ‘std::map<$1, std::vector<int> >’
    [   12s]     9 |   save(index, std::basic_string<char>());
    [   12s]       |        ^~~~~
      differs in argument 1 of std::vector: long int vs int
    [   12s] In file included from a.cpp:1:
    [ 1013s] b.h:4:11: note:   initializing argument 1 of ‘void save(std::map<$1, std::vector<int> >, Key)’
    [ 1013s]     4 | void save(Index, Key = std::vector<int, std::allocator<int> >());
    [ 1013s]       |           ^~~~~

    """
}

test "a javac error may have a different kind of date on each line, or none" with scenarios {
  log = """
    2027-01-07T18:49:04.1234567Z A.java:6: error: method g in class A cannot be applied to given types;
    2027-01-07T18:49:04.1234568Z     g(new Pair<List<String>,Long>());
    [2027-01-07T18:49:04.123Z]     ^
    2027-01-07T18:49:05Z   required: Pair<List<String>,Integer>
    [2027-01-07T18:49:05Z]   found:    Pair<List<String>,Long>
    2027-01-07T18:49:05Z
    1 error

    """
  expect filtered(log) == """
    let $1 = List<String>
    2027-01-07T18:49:04.1234567Z A.java:6: error: method g in class A cannot be applied to given types;
    2027-01-07T18:49:04.1234568Z     g(new Pair<List<String>,Long>());
    [2027-01-07T18:49:04.123Z]     ^
    2027-01-07T18:49:05Z   required: Pair<$1,Integer>
    [2027-01-07T18:49:05Z]   found:    Pair<$1,Long>
      differs in argument 2 of Pair: Integer vs Long
    2027-01-07T18:49:05Z
    1 error

    """
}

test "rustc's errors are told apart behind Docker's stamps" with scenarios {
  log = """
    #8 0.512    Compiling app v0.1.0
    #8 12.34 error[E0308]: expected `Pair<Vec<String>, u32>`, found `Pair<Vec<String>, u64>`
    #8 12.34  --> a.rs:3:36
    #8 12.34   |
    #8 12.34 3 |     let p: Pair<Vec<String>, u32> = q;
    #8 12.34   |                                     ^
    #8 12.35
    #8 12.35 error[E0308]: expected `Pair<i8, Option<bool>>`, found `Pair<u8, Option<bool>>`
    #8 12.35  --> a.rs:4:9

    """
  expect filtered(log) == """
    #8 0.512    Compiling app v0.1.0
    let $1 = Vec<String>
    #8 12.34 error[E0308]: expected `Pair<$1, u32>`, found `Pair<$1, u64>`
    #8 12.34  --> a.rs:3:36
    #8 12.34   |
    #8 12.34 3 |     let p: Pair<Vec<String>, u32> = q;
    #8 12.34   |                                     ^
      differs in argument 2 of Pair: u32 vs u64
    #8 12.35
    let $1 = Option<bool>
    #8 12.35 error[E0308]: expected `Pair<i8, $1>`, found `Pair<u8, $1>`
    #8 12.35  --> a.rs:4:9
      differs in argument 1 of Pair: i8 vs u8

    """
}

table Stamp       | text: Str {
  seconds         | "[   12s]"
  many_seconds    | "[123456s]"
  step            | "#8 12.34"
  date            | "2027-01-07T18:49:04Z"
  fraction        | "2027-01-07T18:49:04.1234567Z"
  framed_date     | "[2027-01-07T18:49:04Z]"
  framed_fraction | "[2027-01-07T18:49:04.123Z]"
}

// Each kind of line, and lines whose very first bytes matter. ONE and TWO are types.
const layouts: List<Text> = [
  "a.cpp:1:2: error: cannot convert ‘ONE’ to ‘TWO’",
  "error[E0308]: expected `ONE`, found `TWO`",
  "./a.go:1:2: cannot use x (value of type ONE) as TWO value",
  "In file included from a.h:1,",
  "                 from a.cpp:2:",
  "a.cpp: In function ‘f(ONE)’:",
  "ONE x.h:3:4: note: see ‘TWO’",
  "  = note: expected `ONE`",
  "found TWO",
  " --> ONE.rs:1:2",
  "    1 | ONE x;",
  "      |   ONE    TWO",
  "...",
  "ONE x;",
  "  case ERROR: ONE x;",
  "  ^~~",
  "[ 50%] Building ONE",
  "make: ONE",
  "g++ -DROW=ONE -o a.o",
  "ok",
  "",
  "\"(\" ONE) expected, found (TWO)",
  "\u{1b}[1m[ 3s] 1 | ONE\u{1b}[m",
  "\u{1b}[1ma.cpp:1:2:\u{1b}[m note: ONE",
]

type Line { layout: u8, stamp: Stamp?, has_space: Bool, is_crlf: Bool }

fn Line.text(self) -> Text {
  pick(layouts, @layout)
    .replace("ONE", "Pair<vector<company::Widget, Global>, long>")
    .replace("TWO", "Pair<vector<company::Widget, Global>, int>")
}

fn Line.prefix(self) -> Text {
  stamp = @stamp else return ""
  if @has_space or @text() != "" { "{stamp.text} " } else { stamp.text }
}

// Puts a prefix on each of the log's own lines, and on none that typetrim added.
fn with_prefixes(text: Str, lines: [Line]) -> Text {
  var stamped = "", count = 0
  for line in text.split_inclusive('\n') {
    if not line.starts_with("let $") and not line.starts_with("  differs in ") {
      stamped += lines[count].prefix()
      count += 1
    }

    stamped += line
  }

  expect count == lines.size
  stamped
}

fn expect_only_stamps_to_change(lines: [Line]) {
  log = lines.map(line => line.text() + if line.is_crlf { "\r\n" } else { "\n" }).join("")
  expect filtered(with_prefixes(log, lines), vector_table)
    == with_prefixes(filtered(log, vector_table), lines)
}

test "stamps change nothing else in the output" (lines: List<Line>) with scenarios {
  expect_only_stamps_to_change(lines)
}

test "stamps change nothing for any two kinds of line in a row" with scenarios {
  stamp = each(Stamp.all)
  var lines = List<Line>()
  for first in 0..layouts.size {
    for second in 0..layouts.size {
      for layout in [0, first, second] {
        lines.push(Line { layout: u8(layout), stamp, has_space: false, is_crlf: false })
      }
    }
  }

  expect_only_stamps_to_change(lines)
}
