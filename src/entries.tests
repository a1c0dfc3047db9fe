// Lists the LEFT of each entry that stays.
fn kept(quoted: Str) -> Text {
  clause = clauses.read(quoted) else panic("there's a clause")
  staying(clause, to_fill(clause)).map(entry => entry.left.utf8_lossy()).join("; ")
}

test "an entry stays if it has no name, shares its name or isn't used" {
  expect kept("f(T, N) [with bool <anonymous> = true; T = a; int N = 3]") == "bool <anonymous>"
  expect kept("f(T, U) [with T = a; U = b; int T = 3]") == "T; int T"
  expect kept("f(T1, _T, lib::T, éT) [with T = a; Ptr<T> = b]") == "T; Ptr<T>"
}

test "an entry stays if the signature starts by declaring its name" {
  expect kept("template<class I> A<T>::f(I) [with I = a; T = b]") == "I"
  expect kept("template<class I, if_t<T> > f(I, T, U) [with I = a; T = b; U = c]") == "I; T"
  expect kept("template<class T> template<class I> A<T>::f(I) [with I = a; T = b]") == "I; T"
  expect kept("templates<T> f(template<class T> class A) [with T = a]") == ""
}

test "an entry stays if its value is a pack, or uses a name" {
  expect kept("f(A ..., B ..., T) [with A = \{a, b}; B = \{}; T = \{anonymous}::P\{1}]") == "A; B"
  expect kept("f(T, U, V, W) [with T = Id<U>; U = lib::V; V = V*; W = R; R = a]") == "T; V; W; R"
}

test "a value such as a pointer is only filled in as a whole argument or parameter" {
  value = each("int*", "A<b>&", "void(int)", "int [3]", "const W", "W volatile", "P\{&x}")
  expect kept("f(T, A<T>, B< T , T >) [with T = {value}]") == ""
  for use in ["const T", "T&", "T::key", "T [2]"] {
    expect kept("f(T, {use}) [with T = {value}]") == "T"
    expect kept("f(T, {use}) [with T = Box<{value}>::const_iterator]") == ""
  }

  expect kept("T f(T) [with T = {value}]") == "T"
}

test "a use in a LEFT counts if that entry stays, for whatever reason" {
  expect kept("f(T) [with T = a*; typename T::key = b]") == "T; typename T::key"
  expect kept("f(T) [with T = a*; Ptr<T> = b]") == "Ptr<T>"
  expect kept("A<T, P>::f() [with T = a*; T P = &x]") == ""
  expect kept("A<T, *P>::f() [with T = a*; T P = &x]") == "T; T P"
}

test "an entry stays if its name is in a file name, or in another clause" {
  expect kept("f(T, U, (lambda at src/T/a.cpp:3:5)) [with T = a; U = b]") == "T"
  expect kept("f(T) [with T = a]::g(T, U) [with T = b; U = c]") == "T"
  expect kept("f(A<(N/2)>, B<(b?N:2)>, C<N.size>) [with int N = 4]") == ""
}
