// The name of a file's folder changes nothing else in the output.
import server/scenarios
import ../helpers/command { filtered }
import ../helpers/samples { jumble_of, pick }

test "errors are recognized in the folders o'brien and 01 - intro" with scenarios {
  log = """
    o'brien/a.cpp: In function ‘void f2(std::map<std::pair<int, int>, long int>*)’:
    o'brien/a.cpp:2:90: error: cannot convert ‘std::map<std::pair<int, int>, long int>*’ to ‘std::map<std::pair<int, int>, int>*’ in initialization
    o'brien/a.cpp: In function ‘void f3(std::map<std::pair<int, int>, long int>*)’:
    o'brien/a.cpp:3:90: error: cannot convert ‘std::map<std::pair<int, int>, long int>*’ to ‘std::map<std::pair<int, int>, int>*’ in initialization
    01 - intro/a.cpp: In function ‘void f2(std::map<std::pair<int, int>, long int>*)’:
    01 - intro/a.cpp:2:90: error: cannot convert ‘std::map<std::pair<int, int>, long int>*’ to ‘std::map<std::pair<int, int>, int>*’ in initialization
    error[E0308]: mismatched types
    help: consider removing the borrow
       |
    12 -     let m: HashMap<String, Vec<Package>> = &HashMap::new();
    12 +     let m: HashMap<String, Vec<Package>> = HashMap::new();
       |

    """
  expect filtered(log) == """
    let $1 = std::pair<int, int>
    o'brien/a.cpp: In function ‘void f2(std::map<$1, long int>*)’:
    o'brien/a.cpp:2:90: error: cannot convert ‘std::map<$1, long int>*’ to ‘std::map<$1, int>*’ in initialization
      differs in argument 2 of std::map: long int vs int
    let $1 = std::pair<int, int>
    o'brien/a.cpp: In function ‘void f3(std::map<$1, long int>*)’:
    o'brien/a.cpp:3:90: error: cannot convert ‘std::map<$1, long int>*’ to ‘std::map<$1, int>*’ in initialization
      differs in argument 2 of std::map: long int vs int
    let $1 = std::pair<int, int>
    01 - intro/a.cpp: In function ‘void f2(std::map<$1, long int>*)’:
    01 - intro/a.cpp:2:90: error: cannot convert ‘std::map<$1, long int>*’ to ‘std::map<$1, int>*’ in initialization
      differs in argument 2 of std::map: long int vs int
    error[E0308]: mismatched types
    help: consider removing the borrow
       |
    12 -     let m: HashMap<String, Vec<Package>> = &HashMap::new();
    12 +     let m: HashMap<String, Vec<Package>> = HashMap::new();
       |

    """
}

// Each way that a tool gives a location. ONE and TWO are types, and FILE is in the folder.
const layouts: List<Text> = [
  "FILE: In function ‘f(ONE)’:\nFILE:2:9: error: cannot convert ‘ONE’ to ‘TWO’\n    2 | ONE x;\n",
  "In file included from FILE:1,\n                 from FILE:2:\nFILE:3:4: warning: 'ONE' 'ONE'\n",
  "FILE: In instantiation of ‘f(ONE) [with T = TWO]’:\n"
    + "FILE:5:6:   required from ‘g(ONE) [with T = TWO]’\nFILE:7:8: error: no\n",
  "FILE: At global scope:\nFILE:1:2: error: cannot add to a value of type 'Row' (aka 'ONE')\n"
    + "FILE:3:4: note: see 'ONE'\n",
  "ld: FILE: in function `f(ONE)':\nFILE:(.text+0x2d): undefined reference to `g(ONE)'\n",
  "FILE(1,2): error C2440: 'return': cannot convert from 'ONE' to 'TWO'\nFILE(3): note: 'ONE'\n",
  "FILE:1:2 - error TS2322: Type 'ONE' is not assignable to type 'TWO'.\n",
  "FILE:1: error: incompatible types: ONE cannot be converted to TWO\nf(x);\n^\n",
  "FILE:1:2: cannot use x (variable of type ONE) as TWO value in assignment\n",
  "error[E0271]: expected `ONE`, found `TWO`\n  --> FILE:1:2\n   |\n12 - ONE\n12 + TWO\n",
]

const folder_starts: List<Text> = ["", "./", "/home/", "C:\\", "01 - ", "2 + ", "2027 ~ "]

const folder_words: List<Text> = [
  "intro", "o'brien", "O’Brien", "students'", "jörg's", "(copy)", "Q&A", "C#", "v1.2", "3 - maps",
  "assignment", "to",
]

type Folder { start: u8, word: u8, more: List<(Bool, u8)> }

fn Folder.text(self) -> Text {
  rest =
    @more.map(((is_below, word)) => "{if is_below { "/" } else { " " }}{pick(folder_words, word)}")
  pick(folder_starts, @start) + pick(folder_words, @word) + rest.join("")
}

test "a log reads the same in any folder" (folder: Folder, choices: List<u8>) with scenarios {
  log = jumble_of(layouts, choices)
    .replace("ONE", "Pair<a_rather_long_template<int>, a>")
    .replace("TWO", "Pair<a_rather_long_template<int>, b>")
  file = "{folder.text()}/a.cpp"
  expect filtered(log.replace("FILE", file))
    == filtered(log.replace("FILE", "plain/a.cpp")).replace("plain/a.cpp", file)
}

test "filling, stripping and comparing each leave a path alone" with scenarios {
  log = """
    a.h:1:2: error: ‘void f(T, U, (lambda at src/T/a.cpp:3:5)) [with T = int; U = char]’ is private
    a.h:2:2: error: ‘app.Box<(lambda at app.cpp:3:5), app.com/x.User, app.Key>’ is in gen/app.Row<app.Id>.h
    02 - assignments/a.cpp:3:2: error: ‘app.Box<int>’ clashes with ‘app.Box<long>’

    """
  expect filtered(log, options: "-f -s app.") == """
    a.h:1:2: error: ‘void f(T, char, (lambda at src/T/a.cpp:3:5)) [with T = int]’ is private
    a.h:2:2: error: ‘Box<(lambda at app.cpp:3:5), app.com/x.User, Key>’ is in gen/app.Row<app.Id>.h
    02 - assignments/a.cpp:3:2: error: ‘Box<int>’ clashes with ‘Box<long>’

    """
}
