// The name of a file's folder changes nothing else in the output.
import server/scenarios
import ./command { filtered }

test "errors are recognized in the folders o'brien and 01 - intro" with scenarios {
  log = """
    o'brien/a.cpp: In function ‘void f2(std::map<std::pair<int, int>, long int>*)’:
    o'brien/a.cpp:2:90: error: cannot convert ‘std::map<std::pair<int, int>, long int>*’ to ‘std::map<std::pair<int, int>, int>*’ in initialization
    o'brien/a.cpp: In function ‘void f3(std::map<std::pair<int, int>, long int>*)’:
    o'brien/a.cpp:3:90: error: cannot convert ‘std::map<std::pair<int, int>, long int>*’ to ‘std::map<std::pair<int, int>, int>*’ in initialization
    01 - intro/a.cpp: In function ‘void f2(std::map<std::pair<int, int>, long int>*)’:
    01 - intro/a.cpp:2:90: error: cannot convert ‘std::map<std::pair<int, int>, long int>*’ to ‘std::map<std::pair<int, int>, int>*’ in initialization
    error[E0308]: mismatched types
    help: consider removing the borrow
       |
    12 -     let m: HashMap<String, Vec<Package>> = &HashMap::new();
    12 +     let m: HashMap<String, Vec<Package>> = HashMap::new();
       |

    """
  expect filtered(log) == """
    let $1 = std::pair<int, int>
    o'brien/a.cpp: In function ‘void f2(std::map<$1, long int>*)’:
    o'brien/a.cpp:2:90: error: cannot convert ‘std::map<$1, long int>*’ to ‘std::map<$1, int>*’ in initialization
      differs in argument 2 of std::map: long int vs int
    let $1 = std::pair<int, int>
    o'brien/a.cpp: In function ‘void f3(std::map<$1, long int>*)’:
    o'brien/a.cpp:3:90: error: cannot convert ‘std::map<$1, long int>*’ to ‘std::map<$1, int>*’ in initialization
      differs in argument 2 of std::map: long int vs int
    let $1 = std::pair<int, int>
    01 - intro/a.cpp: In function ‘void f2(std::map<$1, long int>*)’:
    01 - intro/a.cpp:2:90: error: cannot convert ‘std::map<$1, long int>*’ to ‘std::map<$1, int>*’ in initialization
      differs in argument 2 of std::map: long int vs int
    error[E0308]: mismatched types
    help: consider removing the borrow
       |
    12 -     let m: HashMap<String, Vec<Package>> = &HashMap::new();
    12 +     let m: HashMap<String, Vec<Package>> = HashMap::new();
       |

    """
}
