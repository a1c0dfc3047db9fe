// Runs the real main on generated logs of several errors, which have types in common.
import server/scenarios
import ../helpers/command { filtered }
import ../helpers/reader { read_back, shortened }
import ../helpers/samples { Type, spelled, standardized, vector_table }

// In each layout, ONE and TWO are types, and OWN is text that could pass for an alias.
table Compiler | layout: Str {
  gcc          | "a.cpp: In function ‘f(ONE)’:\na.cpp:1:2: error: cannot convert ‘ONE’ to ‘TWO’\n    1 | f(OWN);\n      |   ^\na.h:3:4: note: see ‘g(TWO)’\n"
  msvc         | "a.cpp(1,2): error C2440: 'OWN': cannot convert from 'ONE' to 'TWO'\na.h(3): note: see 'ONE'\n"
  rustc        | "error[E0308]: mismatched types\n --> a.rs:1:2\n  |\n  = note: expected `ONE`\n             found `TWO`\n  = help: OWN\n\n"
  javac        | "A.java:1: error: incompatible types: ONE cannot be converted to TWO\nf(x);\n^\n  location: class MainOWN\n"
  go           | "./a.go:1:2: cannot use OWN (variable of type ONE) as TWO value in assignment\n"
}

table Lookalike | text: Str {
  nothing       | "x"
  bare_dollar   | "$"
  first         | "$1"
  second        | "$2 $10"
  doubled       | "$$1 $1"
  tripled       | "$$$1 $$"
}

type Fault { compiler: Compiler, extra: Type?, own: Lookalike, progress: Progress }
type Progress = Int where 0 <= it <= 3
type Faults = List<Fault> where it.size <= 6

// Each error has the `common` type, whose alias has a different number from one to the next.
fn Fault.text(self, common: Type, is_bare: Bool) -> Text {
  types: List<Type> = if @extra is some(extra) { [extra, common] } else { [common] }
  arguments = types.map(value => "Holder<{spelled(standardized(value), is_bare)}>").join(", ")
  @compiler.layout
      .replace("ONE", "outer<{arguments}, long>")
      .replace("TWO", "outer<{arguments}, int>")
      .replace("OWN", @own.text)
    + "[ 50%] Building a.o\n".repeat(@progress)
}

test "each error in a log defines its own aliases" (faults: Faults, common: Type) with scenarios {
  var log = "", expected = ""
  for fault in faults {
    text = fault.text(common, is_bare: false)
    output = shortened(text, vector_table)
    expect output.starts_with("let $") and read_back(output) == fault.text(common, is_bare: true)
    log += text
    expected += output
  }

  expect filtered(log, vector_table) == expected
}

test "a hundred aliases read back, even where a name is followed by a digit" {
  names = List.filled_by(120, number => "a_rather_long_template<{number}>")
  for own in Lookalike.all {
    text = "error: {own.text} {names.join(" ")} {names.join("")} {names.join("0 ")}\n"
    output = shortened(text + text)
    expect output.count("let $") == names.size and read_back(output) == text + text
  }
}

test "source code that reads like a headline stays in its error" with scenarios {
  log = """
    E.java:8: error: cannot find symbol
       case ERROR: m.foo(m); break;
                    ^
      symbol:   method foo(Map<String,List<Set<Supplier>>>)
      location: variable m of type Map<String,List<Set<Supplier>>>
    """
  name = "Map<String,List<Set<Supplier>>>"
  expect filtered(log) == "let $1 = {name}\n" + log.replace(name, "$1")
}

test "a differs line comes after the whole of rustc's location and excerpt" {
  for log in [
    """
      note: expected `Vec<u8>`, found `Vec<u16>`
        --> c.rs:11:73
         |
      11 | two(x,
         |     ^
      """,
    """
       9 | |   6 => y,
         | |        ^ expected `Vec<u8>`, found `Vec<u16>`
      ...  |
      16 | | };
      """,
  ] {
    expect shortened(log) == log + "\n  differs in argument 1 of Vec: u8 vs u16"
  }
}

// Each is a comparison with its location and its CODE, and nothing may be added inside it.
table Block   | layout: Str {
  javac       | "A.java:1: error: incompatible types: ONE cannot be converted to TWO\nCODE\n  ^\n"
  clang       | "a.cpp:1:2: error: no viable conversion from 'ONE' to 'TWO'\nCODE\n ~~^\n"
  gcc         | "a.cpp:1:2: error: cannot convert ‘ONE’ to ‘TWO’\n    1 | CODE\n      |   ^\n......\n    9 | CODE\n"
  rustc       | "error[E0271]: expected `ONE`, found `TWO`\n --> a.rs:1:2\n  |\n1 | CODE\n...\n  |\n ::: b.rs:3:4\n  |\n3 | CODE\n"
  rustc_label | "error: mismatch\n --> a.rs:1:2\n1 | | CODE\n  | | ^ expected `ONE`, found `TWO`\n...  |\n9 | | CODE\n"
}

// Source code, which reads like each kind of line that a compiler or a build tool prints.
table Code   | text: Str {
  plain      | "  f(x);"
  case_label | "   case ERROR: f(x);"
  goto_label | "error: return -1;"
  comment    | "\tf(); // a.cpp:1:2: error: no"
  warning    | "f(); // warning: slow"
  lead_in    | "In x = f();"
  context    | "  f(); // see: In function g"
  progress   | "make (x);"
}

type Blocks = List<(Block, Code)> where it.size <= 6

test "lines are only added around a message and its excerpt" (blocks: Blocks) with scenarios {
  var log = "", expected = ""
  for index, (block, code) in blocks {
    common = "a_rather_long_template<{index}>"
    text = block.layout
      .replace("ONE", "Pair<{common}, a>")
      .replace("TWO", "Pair<{common}, b>")
      .replace("CODE", code.text)
    log += text
    expected += "let $1 = {common}\n{text.replace(common, "$1")}"
    expected += "  differs in argument 2 of Pair: a vs b\n"
  }

  expect filtered(log) == expected
}

test "added lines keep to an error's CR LF, and aliases avoid its own `$1`" with scenarios {
  log = """
    A.java:3: error: incompatible types: Map<List<String>,Main$1> cannot be converted to Map<List<String>,Task>\r
        run(m);\r
            ^\r
    1 error
    """
  expect filtered(log) == """
    let $$1 = List<String>\r
    A.java:3: error: incompatible types: Map<$$1,Main$1> cannot be converted to Map<$$1,Task>\r
        run(m);\r
            ^\r
      differs in argument 2 of Map: Main$1 vs Task\r
    1 error
    """
}

test "an extra argument, a wrapper and another outer name each leave the mismatch in view"
    with scenarios {
  log = """
    a.cpp:1:2: error: cannot convert ‘tuple<int, char, long, bool, Id, short>’ to ‘tuple<int, char, long, bool, short>’
    error[E0308]: mismatched types
      = note: expected enum `Option<HashMap<String, Vec<Widget>>>`
               found struct `HashMap<String, Vec<Widget>>`
    F.java:5: error: incompatible types: HashMap<String,List<Set<SupplierAccount>>> cannot be converted to Map<String,List<Set<CustomerAccount>>>
      location: variable m of type List<Set<SupplierAccount>>

    """
  expect filtered(log) == """
    let $1 = int, char, long, bool
    a.cpp:1:2: error: cannot convert ‘tuple<$1, Id, short>’ to ‘tuple<$1, short>’
      differs in argument 5 of tuple: Id vs (nothing)
    let $1 = HashMap<String, Vec<Widget>>
    error[E0308]: mismatched types
      = note: expected enum `Option<$1>`
               found struct `$1`
    F.java:5: error: incompatible types: HashMap<String,List<Set<SupplierAccount>>> cannot be converted to Map<String,List<Set<CustomerAccount>>>
      location: variable m of type List<Set<SupplierAccount>>

    """
}
