// A build farm puts the time in front of each line, and that mustn't change how a log is read.
import server/scenarios
import ./command { filtered }

test "a GCC error with a build farm's stamps stays whole, and so does its source code"
    with scenarios {
  log = """
    [   12s] a.cpp: In function ‘void f()’:
    [   12s] a.cpp:9:8: error: cannot convert ‘std::map<std::basic_string<char>, std::vector<long int, std::allocator<long int> > >’ to ‘std::map<std::basic_string<char>, std::vector<int, std::allocator<int> > >’
    [   12s]     9 |   save(index, std::basic_string<char>());
    [   12s]       |        ^~~~~
    [   12s] In file included from a.cpp:1:
    [ 1013s] b.h:4:11: note:   initializing argument 1 of ‘void save(std::map<std::basic_string<char>, std::vector<int, std::allocator<int> > >, Key)’
    [ 1013s]     4 | void save(Index, Key = std::vector<int, std::allocator<int> >());
    [ 1013s]       |           ^~~~~

    """
  expect filtered(log, "std::vector<T, A = std::allocator<T>>") == """
    let $1 = std::basic_string<char>
    [   12s] a.cpp: In function ‘void f()’:
    [   12s] a.cpp:9:8: error: cannot convert ‘std::map<$1, std::vector<long int> >’ to ‘std::map<$1, std::vector<int> >’
    [   12s]     9 |   save(index, std::basic_string<char>());
    [   12s]       |        ^~~~~
      differs in argument 1 of std::vector: long int vs int
    [   12s] In file included from a.cpp:1:
    [ 1013s] b.h:4:11: note:   initializing argument 1 of ‘void save(std::map<$1, std::vector<int> >, Key)’
    [ 1013s]     4 | void save(Index, Key = std::vector<int, std::allocator<int> >());
    [ 1013s]       |           ^~~~~

    """
}

test "a javac error may have a different kind of date on each line, or none" with scenarios {
  log = """
    2027-01-07T18:49:04.1234567Z A.java:6: error: method g in class A cannot be applied to given types;
    2027-01-07T18:49:04.1234568Z     g(new Pair<List<String>,Long>());
    [2027-01-07T18:49:04.123Z]     ^
    2027-01-07T18:49:05Z   required: Pair<List<String>,Integer>
    [2027-01-07T18:49:05Z]   found:    Pair<List<String>,Long>
    2027-01-07T18:49:05Z
    1 error

    """
  expect filtered(log) == """
    let $1 = List<String>
    2027-01-07T18:49:04.1234567Z A.java:6: error: method g in class A cannot be applied to given types;
    2027-01-07T18:49:04.1234568Z     g(new Pair<List<String>,Long>());
    [2027-01-07T18:49:04.123Z]     ^
    2027-01-07T18:49:05Z   required: Pair<$1,Integer>
    [2027-01-07T18:49:05Z]   found:    Pair<$1,Long>
      differs in argument 2 of Pair: Integer vs Long
    2027-01-07T18:49:05Z
    1 error

    """
}

test "rustc's errors are told apart behind Docker's stamps" with scenarios {
  log = """
    #8 0.512    Compiling app v0.1.0
    #8 12.34 error[E0308]: expected `Pair<Vec<String>, u32>`, found `Pair<Vec<String>, u64>`
    #8 12.34  --> a.rs:3:36
    #8 12.34   |
    #8 12.34 3 |     let p: Pair<Vec<String>, u32> = q;
    #8 12.34   |                                     ^
    #8 12.35
    #8 12.35 error[E0308]: expected `Pair<i8, Option<bool>>`, found `Pair<u8, Option<bool>>`
    #8 12.35  --> a.rs:4:9

    """
  expect filtered(log) == """
    #8 0.512    Compiling app v0.1.0
    let $1 = Vec<String>
    #8 12.34 error[E0308]: expected `Pair<$1, u32>`, found `Pair<$1, u64>`
    #8 12.34  --> a.rs:3:36
    #8 12.34   |
    #8 12.34 3 |     let p: Pair<Vec<String>, u32> = q;
    #8 12.34   |                                     ^
      differs in argument 2 of Pair: u32 vs u64
    #8 12.35
    let $1 = Option<bool>
    #8 12.35 error[E0308]: expected `Pair<i8, $1>`, found `Pair<u8, $1>`
    #8 12.35  --> a.rs:4:9
      differs in argument 1 of Pair: i8 vs u8

    """
}
