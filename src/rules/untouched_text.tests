// File names, line numbers and source code come out as they went in. These tests look at the output
// as it's printed, since an alias that went into one of them would still read back.
import server/scenarios
import ../helpers/command { filtered }
import ../helpers/reader { shortened }
import ../helpers/samples { Type, spelled, standardized, vector_table }

// A name that would lose a default, and would get an alias whole or in part, anywhere else.
fn bait(item: Type) -> Text {
  "Holder<company::product::Gadget, vector<{spelled(standardized(item))}, Global>>"
}

// Puts `lines` in an error that's full of the bait, and expects them to be printed byte for byte.
fn expect_untouched(lines: Str, name: Str, line_break: Str = "\n") {
  headline = "a.cpp:1:2: error: no call to 'f({name}, Box<company::product::Gadget>)'\n"
  note = "a.cpp:3:4: note: see '{name}'\n"
  output = shortened((headline + lines + note).replace("\n", line_break), vector_table)
  expect output.contains(lines.replace("\n", line_break))

  // The same name was shortened where it's a type.
  expect output.contains("error: no call to 'f($") and output.contains("note: see '$")
}

// In each of these, NAME is the bait.
const excerpts: List<Text> = [
  "   12 | NAME x;\n",
  "   12 |   f(NAME(), NAME());\n      |   ~^~~~~\n",
  "12345678 | NAME x; // error: expected NAME, found Holder<int>\n",
  "\u{1b}[1m\u{1b}[38;5;12m12\u{1b}[0m \u{1b}[1m\u{1b}[38;5;12m|\u{1b}[0m let x: NAME;\n",
  "3  | /  let x: NAME = f(\n4  | |    NAME::new());\n",
  "12 - let x: NAME;\n12 + let y: NAME;\n13 ~ let z: NAME;\n",
  "  +++ |+using Row = NAME;\n",
  "NAME x;\n^\n",
  "\tNAME x; // a.cpp:1:2: note: NAME\n\t~~~~~^~~ ~\n",
  "  \u{1b}[01;31m\u{1b}[KNAME\u{1b}[m\u{1b}[K x;\n  \u{1b}[01;31m\u{1b}[K^~~\u{1b}[m\u{1b}[K\n",
  "\u{1b}[7m3\u{1b}[0m let x: NAME;\n\u{1b}[7m \u{1b}[0m \u{1b}[91m    ~\u{1b}[0m\n",
]

test "source code is untouched, however it's quoted" (item: Type) {
  name = bait(item)
  for excerpt in excerpts {
    for line_break in ["\n", "\r\n"] {
      expect_untouched(excerpt.replace("NAME", name), name, line_break)
    }
  }
}

test "an excerpt with a margin may hold any text" (item: Type, before: Text, after: Text) {
  name = bait(item)
  expect_untouched(" 7 | {before} {name} {after}".replace("\n", " ") + "\n", name)
}

test "a suggested edit is untouched, even if it has something like a location" {
  name = bait(:int)
  margin = each("12 - ", " 9 + ", "12 ~ ")
  code = each(
    "error: NAME,",
    "    src/a.rs:3:5: error: NAME",
    "// src/a.rs:3:5: error: NAME",
    "/* src/a.rs: In function NAME */",
    "f(\"src/a.rs:3:5: error: \", NAME)",
    "f('src/a.rs:3:5: error: ', NAME)",
    "x = a.b[1:2:3] + NAME",
    "a.b/c.parse::<NAME>()",
    "a.b[1:2:3] + NAME",
    "a.b / f(c: NAME)",
    "a/b.f(c: NAME)",
    "a.b/2 + Size \{ width: NAME }",
    "(a.b/2, |x: NAME| x)",
  )

  expect_untouched("{margin}{code.replace("NAME", name)}\n", name)
}

test "progress lines and broken names are untouched" (item: Type) {
  name = bait(item)
  for line in [
    "[ 50%] Building {name}",
    "make[1]: Leaving {name}",
    "g++ -DROW={name} -c a.cpp -o a.o",
    "note: Holder<company::product::Gadget, vector<int, Global",
    "note: company::product::Gadget, int, Global>>",
  ] {
    expect_untouched("{line}\n", name)
  }
}

// Each is a way to give the place of an error, in the file named FILE.
const locations: List<Text> = [
  "FILE:1234:56: note: here",
  "FILE:1234:   required from here",
  "In file included from FILE:1234,",
  "                 from FILE:1234:",
  "FILE(1234,56): note: here",
  "FILE(1234): note: here",
  "FILE:1234:56 - error TS2322: here",
  "  --> FILE:1234:56",
  "\u{1b}[01m\u{1b}[KFILE:1234:56:\u{1b}[m\u{1b}[K note: here",
  "\u{1b}[1m\u{1b}[38;5;12m--> \u{1b}[0mFILE:1234:56",
  "\u{1b}[96mFILE\u{1b}[0m:\u{1b}[93m1234\u{1b}[0m:\u{1b}[93m56\u{1b}[0m - error TS2322: here",
]

const leading_files: List<Text> = [
  "NAME",
  "NAME.cpp",
  "NAME copy.C",
  "my NAME dir/größe (2)/a.cpp",
  "C:\\Program Files\\old NAME and NAME",
]

test "a location is untouched, whatever its file is called" (item: Type) {
  name = bait(item)
  for location in locations {
    for file in leading_files {
      expect_untouched(location.replace("FILE", file).replace("NAME", name) + "\n", name)
    }
  }
}

// A file name in the middle of a message is known by its folder, or by what it ends with.
const folders: List<Text> = ["gen/", "C:\\out\\", "../v1.2/a+b-", "gen/größe-", "gen/NAME-"]
const endings: List<Text> = [".h", ":12", "/a", "_größe.h", "-NAME.h", "NAME.2"]

test "a file name is untouched in the middle of a message" (item: Type) {
  name = bait(item)
  files = folders.map(folder => "{folder}NAME") + endings.map(ending => "NAME{ending}")
  for file in files {
    for place in ["see FILE", "‘FILE’ is missing", "in \"FILE\", and", "Box<(lambda at FILE)>"] {
      message = place.replace("FILE", file).replace("NAME", name)
      expect_untouched("b.cpp:5:6: note: {message}\n", name)
    }
  }
}

test "source code in an analyzer's path gets no alias" with scenarios {
  log = """
    an.c: In function ‘f’:
    an.c:5:3: warning: double-‘free’ of ‘*connection.buffers[slot_index + 1]’ [CWE-415] [-Wanalyzer-double-free]
        5 |   free(connection->buffers[slot_index + 1]);
          |   ^~~~~~~~~~~~~~~~~~~~~~~~~~~~~~~~~~~~~~~~~
      ‘f’: events 1-2
        |
        |    4 |   free(connection->buffers[slot_index + 1]);
        |      |   ^~~~~~~~~~~~~~~~~~~~~~~~~~~~~~~~~~~~~~~~~
        |      |   |
        |      |   (1) first ‘free’ here
        |    5 |   free(connection->buffers[slot_index + 1]);
        |      |   ~~~~~~~~~~~~~~~~~~~~~~~~~~~~~~~~~~~~~~~~~
        |      |   |
        |      |   (2) second ‘free’ here; first ‘free’ was at (1)
        |

    """
  expect filtered(log) == log
}

test "source code in an analyzer's path keeps its prefixes, at any depth" with scenarios {
  log = """
    an.cpp: In function ‘int get(std::array<std::byte, 4>*)’:
    an.cpp:3:62: warning: dereference of NULL ‘p’ [CWE-476] [-Wanalyzer-null-dereference]
        3 | static int get(std::array<std::byte, 4> *p) \{ return *(int *)p; }
          |                                                              ^
      ‘int f()’: events 1-3
        |
        |    4 | int f() \{ std::array<std::byte, 4> *p = nullptr; return get(p); }
        |      |     ^                               ~                   ~~~~~~
        |      |     |                               |                      |
        |      |     (1) entry to ‘f’                (2) ‘p’ is NULL        (3) calling ‘get’ from ‘f’
        |
        +--> ‘int get(std::array<std::byte, 4>*)’: events 4-5
               |
               |    3 | static int get(std::array<std::byte, 4> *p) \{ return *(int *)p; }
               |      |            ^~~                                               ~
               |      |            |                                                 |
               |      |            (4) entry to ‘get’                                (5) dereference of NULL ‘p’
               |

    """
  expect filtered(log, options: "-s std::") == """
    an.cpp: In function ‘int get(array<byte, 4>*)’:
    an.cpp:3:62: warning: dereference of NULL ‘p’ [CWE-476] [-Wanalyzer-null-dereference]
        3 | static int get(std::array<std::byte, 4> *p) \{ return *(int *)p; }
          |                                                              ^
      ‘int f()’: events 1-3
        |
        |    4 | int f() \{ std::array<std::byte, 4> *p = nullptr; return get(p); }
        |      |     ^                               ~                   ~~~~~~
        |      |     |                               |                      |
        |      |     (1) entry to ‘f’                (2) ‘p’ is NULL        (3) calling ‘get’ from ‘f’
        |
        +--> ‘int get(array<byte, 4>*)’: events 4-5
               |
               |    3 | static int get(std::array<std::byte, 4> *p) \{ return *(int *)p; }
               |      |            ^~~                                               ~
               |      |            |                                                 |
               |      |            (4) entry to ‘get’                                (5) dereference of NULL ‘p’
               |

    """
}

type Width = Int where 0 <= it <= 40

// What GCC puts in front of a line of code. In an analyzer's path, that starts with an extra bar.
type Margin { before_bar: Width?, before_number: Width, number: u32?, is_colored: Bool }

fn Margin.text(self) -> Text {
  bar = if @is_colored { "\u{1b}[36m\u{1b}[K|\u{1b}[m\u{1b}[K" } else { "|" }
  path = @before_bar.map(width => " ".repeat(width) + bar) else ""
  "{path}{" ".repeat(@before_number)}{@number.map(number => "{number}") else "+++"} |"
}

test "numbered source code is untouched, behind any margin and with any options" (
  margin: Margin,
  item: Type,
  is_stamped: Bool,
  fills: Bool,
  strips: Bool,
) with scenarios {
  name = bait(item)
  stamp = if is_stamped { "[ 1s] " } else { "" }
  code = "{stamp}{margin.text()} {name} x;  // error: ‘f(T) [with T = {name}]’\n"
  options = "{if fills { "-f" } else { "" }} {if strips { "-s company::" } else { "" }}"
  headline = "a.c:1:2: warning: leak in ‘f({name}, {name})’\n"
  expect filtered(headline + code + code, vector_table, options)
    == filtered(headline, vector_table, options) + code + code
}
