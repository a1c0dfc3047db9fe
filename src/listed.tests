// The wordings that README.md lists, as the compilers write them.
import server/scenarios
import ./helpers/command { filtered }

test "rustc's \"can't compare\" and javac's \"incomparable types\" are comparisons" with scenarios {
  log = """
    error[E0277]: can't compare `HashMap<Vec<String>, Option<u64>>` with `HashMap<Vec<String>, Option<u32>>`
     --> a.rs:6:10
    I.java:3: error: incomparable types: Map<Set<String>,List<Long>> and Map<Set<String>,List<Integer>>
      boolean x = a == b;
                    ^

    """
  expect filtered(log) == """
    let $1 = Vec<String>
    error[E0277]: can't compare `HashMap<$1, Option<u64>>` with `HashMap<$1, Option<u32>>`
     --> a.rs:6:10
      differs in argument 1 of Option: u64 vs u32
    let $1 = Set<String>
    I.java:3: error: incomparable types: Map<$1,List<Long>> and Map<$1,List<Integer>>
      boolean x = a == b;
                    ^
      differs in argument 1 of List: Long vs Integer

    """
}

test "GCC's distinct pointer types and invalid casts are comparisons" with scenarios {
  log = """
    a.cpp: In function ‘void f(std::map<std::basic_string<char>, std::vector<long int> >*, std::map<std::basic_string<char>, std::vector<int> >*)’:
    a.cpp:7:9: error: comparison between distinct pointer types ‘std::map<std::basic_string<char>, std::vector<long int> >*’ and ‘std::map<std::basic_string<char>, std::vector<int> >*’ lacks a cast
        7 |   if (a == b) \{}
          |       ~~^~~~
    a.cpp:8:12: error: invalid ‘static_cast’ from type ‘std::map<std::basic_string<char>, std::vector<long int> >*’ to type ‘std::map<std::basic_string<char>, std::vector<int> >*’
    a.cpp:9:12: error: invalid cast from type ‘std::map<std::basic_string<char>, std::vector<long int> >’ to type ‘std::map<std::basic_string<char>, std::vector<int> >’
    a.cpp:10:3: error: invalid ‘const_cast’ from type ‘Box<long int>*’ to type ‘int*’

    """
  expect filtered(log) == """
    let $1 = std::basic_string<char>
    a.cpp: In function ‘void f(std::map<$1, std::vector<long int> >*, std::map<$1, std::vector<int> >*)’:
    a.cpp:7:9: error: comparison between distinct pointer types ‘std::map<$1, std::vector<long int> >*’ and ‘std::map<$1, std::vector<int> >*’ lacks a cast
        7 |   if (a == b) \{}
          |       ~~^~~~
      differs in argument 1 of std::vector: long int vs int
    let $1 = std::basic_string<char>
    a.cpp:8:12: error: invalid ‘static_cast’ from type ‘std::map<$1, std::vector<long int> >*’ to type ‘std::map<$1, std::vector<int> >*’
      differs in argument 1 of std::vector: long int vs int
    let $1 = std::basic_string<char>
    a.cpp:9:12: error: invalid cast from type ‘std::map<$1, std::vector<long int> >’ to type ‘std::map<$1, std::vector<int> >’
      differs in argument 1 of std::vector: long int vs int
    a.cpp:10:3: error: invalid ‘const_cast’ from type ‘Box<long int>*’ to type ‘int*’

    """
}

test "a TypeScript type isn't split at a field or a parameter named `to`" with scenarios {
  log = """
    a.ts(3,7): error TS2322: Type '\{ from: Box<string>; to: Box<number>; }' is not assignable to type '\{ from: Box<string>; to: Box<boolean>; }'.
    a.ts(8,5): error TS2345: Argument of type '(from: Box<string>, to: Box<number>) => void' is not assignable to parameter of type '(from: Box<string>, to: Box<boolean>) => void'.

    """
  expect filtered(log) == """
    let $1 = Box<string>
    a.ts(3,7): error TS2322: Type '\{ from: $1; to: Box<number>; }' is not assignable to type '\{ from: $1; to: Box<boolean>; }'.
      differs in argument 1 of Box: number vs boolean
    let $1 = Box<string>
    a.ts(8,5): error TS2345: Argument of type '(from: $1, to: Box<number>) => void' is not assignable to parameter of type '(from: $1, to: Box<boolean>) => void'.
      differs in argument 1 of Box: number vs boolean

    """
}
