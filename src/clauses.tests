fn parts(quoted: Str) -> Text {
  clause = read(quoted) else return "no clause"
  entries = clause.entries.flat_map(entry => concat(["|", entry.left, "=", entry.value]))
  concat([clause.signature, entries]).utf8_lossy()
}

test parts {
  "f(T) [with T = int; int N = 3]"                       => "f(T)|T=int|int N=3"
  "f(T (&)[N]) [with T = A<[u8; 3], B = c> [2]]"         => "f(T (&)[N])|T=A<[u8; 3], B = c> [2]"
  "f(F) [with F = g(U) [with U = a; V = b]::<lambda()>]" => "f(F)|F=g(U) [with U = a; V = b]::<lambda()>"
  "f(T) [with T = a]::g(U) [with U = b]"                 => "f(T) [with T = a]::g(U)|U=b"
}

test "only a well-formed clause at the very end is read" {
  expect parts(
    each(
      "f(T) [with T = int]()",
      "f(T) [with T = int] ",
      "f(T) [with T = int][3]",
      "f(T)[with T = int]",
      "[with T = int]",
      "f(T) [without T = int]",
      "f(T) [with ]",
      "f(T) [with T = int; U]",
      "f(T) [with T = int; ]",
      "f(T) [with T = ]",
      "f(T) [with  = int]",
      "f(T) [with T = int, U = char]",
      "f(Box<T) [with T = int]",
      "f(T) [with T = Box<int]",
    )
  ) == "no clause"
}

fn name_of(left: Str) -> Text { name_in(left)?.utf8_lossy() else "no name" }

test name_of {
  "_Tp"                     => "_Tp"
  "long unsigned int N"     => "N"
  "template<class> class C" => "C"
  "bool <anonymous>"        => "no name"
  "std::nullptr_t"          => "no name"
  "typename T::key"         => "no name"
  "Ptr<T>"                  => "no name"
  "int ...N"                => "no name"
  "auto:1"                  => "no name"
}
