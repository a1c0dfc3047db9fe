import server/scenarios
import ./helpers/command { filtered }
import ./helpers/samples { table_of }

const std_table = """
  std::vector<T, A = std::allocator<T>>
  std::map<K, V, Order = std::less<K>, A = std::allocator<std::pair<const K, V>>>
  std::basic_ostream<C, Traits = std::char_traits<C>>
  """

fn filled(text: Str) -> Text {
  known = table_of("vec<T, A = alloc<T>>\nbox<T, A = Global>")
  error(text, known).utf8_lossy()
}

test "without the option, nothing is filled" with scenarios {
  log = """
    a.cpp:9:14: error: no matching function for call to ‘std::vector<app::Package>::push_back(int)’
        9 |   v.push_back(3);
          |   ~~~~~~~~~~~^~~
    stl_vector.h:1276:7: note: candidate: ‘void std::vector<_Tp, _Alloc>::push_back(const value_type&) [with _Tp = app::Package; _Alloc = std::allocator<app::Package>; value_type = app::Package]’
    stl_vector.h:1293:7: note: candidate: ‘void std::vector<_Tp, _Alloc>::push_back(value_type&&) [with _Tp = app::Package; _Alloc = std::allocator<app::Package>; value_type = app::Package]’

    """
  expect filtered(log, std_table) == """
    let $1 = std::vector<_Tp, _Alloc>
    let $2 = std::allocator<app::Package>
    a.cpp:9:14: error: no matching function for call to ‘std::vector<app::Package>::push_back(int)’
        9 |   v.push_back(3);
          |   ~~~~~~~~~~~^~~
    stl_vector.h:1276:7: note: candidate: ‘void $1::push_back(const value_type&) [with _Tp = app::Package; _Alloc = $2; value_type = app::Package]’
    stl_vector.h:1293:7: note: candidate: ‘void $1::push_back(value_type&&) [with _Tp = app::Package; _Alloc = $2; value_type = app::Package]’

    """
}

test "each use gets its value, in straight quotes too" with scenarios {
  log = """
    a.cpp:3:9: error: use of deleted function 'std::vector<T, A>::vector(Arr<T, N>, Box<T>, T1, lib::T) [with long unsigned int N = 3; T = Id<int>; A = std::allocator<Id<int> >]'
    a.h:5:6: note: candidate: 'bool operator<(const T&, U) [with T = char; U = \{anonymous}::W]'

    """
  expect filtered(log, options: "-f") == """
    a.cpp:3:9: error: use of deleted function 'std::vector<Id<int>, std::allocator<Id<int> > >::vector(Arr<Id<int>, 3>, Box<Id<int> >, T1, lib::T)'
    a.h:5:6: note: candidate: 'bool operator<(const char&, \{anonymous}::W)'

    """
}

test "the entries that can't be filled in stay, in their order" with scenarios {
  log = """
    a.cpp:7:1: error: use of deleted function ‘Box<T>::ref Box<T>::add(Args&& ...) [with Args = \{int, char}; T = W; R = long int; ref = W&; bool <anonymous> = true]’
    a.h:1:6: note: candidate: ‘template<class I> void Box<T>::add(I, I) [with I = int; T = char]’
    a.h:2:6: note: candidate: ‘void add(T, U) [with T = Id<U>; U = int]’
    a.h:3:6: note: candidate: ‘void add(T, U) [with T = int; U = bool; T = char]’

    """
  expect filtered(log, options: "--fill") == """
    a.cpp:7:1: error: use of deleted function ‘Box<W>::ref Box<W>::add(Args&& ...) [with Args = \{int, char}; R = long int; ref = W&; bool <anonymous> = true]’
    a.h:1:6: note: candidate: ‘template<class I> void Box<char>::add(I, I) [with I = int]’
    a.h:2:6: note: candidate: ‘void add(T, int) [with T = Id<U>]’
    a.h:3:6: note: candidate: ‘void add(T, bool) [with T = int; T = char]’

    """
}

test "source code, colored or broken texts and any other [with are left alone" with scenarios {
  log = """
    a.cpp:1:9: error: invalid use of ‘conv(T) [with T = X]()’
        1 |   puts("‘f(T) [with T = int]’");
          |        ^
    a.h:2:6: note: candidate function [with T = int] not viable
    a.h:3:6: note: candidate: ‘void f(Box<T) [with T = int]’
    a.h:4:6: note: candidate: ‘void f(T) [with T = int; U]’
    a.h:5:6: note: candidate: ‘void \u{1b}[32mf\u{1b}[m(T) [with T = int]’
    a.h:6:6: note: ‘void g(T)’ hides ‘void f(T) [with T = int]’ and ‘void f(T*) [with T = char]’

    """
  expect filtered(log, options: "--fill") == """
    a.cpp:1:9: error: invalid use of ‘conv(T) [with T = X]()’
        1 |   puts("‘f(T) [with T = int]’");
          |        ^
    a.h:2:6: note: candidate function [with T = int] not viable
    a.h:3:6: note: candidate: ‘void f(Box<T) [with T = int]’
    a.h:4:6: note: candidate: ‘void f(T) [with T = int; U]’
    a.h:5:6: note: candidate: ‘void \u{1b}[32mf\u{1b}[m(T) [with T = int]’
    a.h:6:6: note: ‘void g(T)’ hides ‘void f(int)’ and ‘void f(char*)’

    """
}

test "a value isn't filled itself, and reaches no other signature" {
  expect filled("‘f(T, U) [with T = U; U = T]’") == "‘f(T, U) [with T = U; U = T]’"
  expect filled("T ‘f(T, U) [with T = a]’ T ‘g(T, U) [with U = b]’") == "T ‘f(a, U)’ T ‘g(T, b)’"
}

test "an entry with the same two sides goes, even if nothing is filled" {
  expect filled("‘f(T, a::b) [with T = T; a::b = a::b]’") == "‘f(T, a::b)’"
}

test "a text may get ten times as long, and not a byte more" {
  for (name_size, value_size, excess) in [(4, 59, 0), (10, 64, 1)] {
    (name, value) = ("g".repeat(name_size), "B<{"x".repeat(value_size)}>")
    text = "{name}f({"T,".repeat(19)}A<T>) [with Ptr<T> = p; T = {value}]"
    whole = "{name}f({"{value},".repeat(19)}A<{value} >) [with Ptr<{value} > = p]"
    expect whole.size == 10 * text.size + excess
    expect filled("‘{text}’") == "‘{if excess == 0 { whole } else { text }}’"
  }
}

test "lines that aren't messages aren't filled, with a stamp or without" {
  stamp = each("", "[   12s] ", "#8 12.34 ")
  ending = each("\n", "\r\n")
  for kept in [" 1 | TEXT", "TEXT\n^~~", "[ 50%] TEXT", "make: TEXT", "g++ -DA=TEXT -o a.o"] {
    log = "{kept}\na.h:1:2: note: NOTE".lines()
      .map(line => "{stamp}{line}{ending}")
      .join("")
      .replace("TEXT", "'f(T) [with T = a]'")
    expect filled(log.replace("NOTE", "'f(T) [with T = a]'")) == log.replace("NOTE", "'f(a)'")
  }
}

test "a filled signature loses its defaults, and shares its alias" with scenarios {
  log = """
    a.cpp:9:14: error: no matching function for call to ‘std::vector<app::Package>::push_back(int)’
        9 |   v.push_back(3);
          |   ~~~~~~~~~~~^~~
    stl_vector.h:1276:7: note: candidate: ‘void std::vector<_Tp, _Alloc>::push_back(const value_type&) [with _Tp = app::Package; _Alloc = std::allocator<app::Package>; value_type = app::Package]’
    stl_vector.h:1293:7: note: candidate: ‘void std::vector<_Tp, _Alloc>::push_back(value_type&&) [with _Tp = app::Package; _Alloc = std::allocator<app::Package>; value_type = app::Package]’

    """
  expect filtered(log, std_table, options: "--fill") == """
    let $1 = std::vector<app::Package>
    a.cpp:9:14: error: no matching function for call to ‘$1::push_back(int)’
        9 |   v.push_back(3);
          |   ~~~~~~~~~~~^~~
    stl_vector.h:1276:7: note: candidate: ‘void $1::push_back(const app::Package&)’
    stl_vector.h:1293:7: note: candidate: ‘void $1::push_back(app::Package&&)’

    """
}

test "a pointer, a reference or a const is only filled in whole" with scenarios {
  log = """
    a.cpp:4:2: error: use of deleted function ‘void std::vector<T, A>::put(const V&) [with T = int*; A = std::allocator<int*>; V = int*]’
    a.h:1:6: note: candidate: ‘void f(T, T&&, U) [with T = long int&; U = const char (&)[4]]’
    a.h:2:6: note: candidate: ‘void f(const T&, const U&) [with T = const W; U = Box<const W*>]’
    a.h:3:6: note: candidate: ‘std::vector<T, A> f() [with T = W; A = Pool<W>]’

    """
  expect filtered(log, std_table, options: "--fill") == """
    a.cpp:4:2: error: use of deleted function ‘void std::vector<int*>::put(const V&) [with V = int*]’
    a.h:1:6: note: candidate: ‘void f(T, T&&, const char (&)[4]) [with T = long int&]’
    a.h:2:6: note: candidate: ‘void f(const T&, const Box<const W*>&) [with T = const W]’
    a.h:3:6: note: candidate: ‘std::vector<W, Pool<W> > f()’

    """
}

test "the LEFT of an entry is filled, and goes if it's then its value" with scenarios {
  log = """
    a.cpp:2:8: error: no match for ‘operator<<’
    ostream:108:7: note: candidate: ‘std::basic_ostream<C, Tr>::os_type& std::basic_ostream<C, Tr>::operator<<(std::nullptr_t) [with C = char; Tr = std::char_traits<char>; os_type = std::basic_ostream<char>; std::nullptr_t = std::nullptr_t]’
    a.h:5:6: note: candidate: ‘Ptr<T> operator<<(typename T::key, T) [with T = W; typename T::key = int; Ptr<T> = Ptr<W>]’

    """
  expect filtered(log, std_table, options: "--fill") == """
    let $1 = std::basic_ostream<char>
    a.cpp:2:8: error: no match for ‘operator<<’
    ostream:108:7: note: candidate: ‘$1::os_type& $1::operator<<(std::nullptr_t) [with os_type = $1]’
    a.h:5:6: note: candidate: ‘Ptr<W> operator<<(typename W::key, W) [with typename W::key = int]’

    """
}

test "a filled error is compared like any other, behind its stamps" with scenarios {
  log = """
    [   12s] a.h: In instantiation of ‘void load(std::map<K, V, C, A>&) [with K = app::detail::PackageName; V = std::vector<int>; C = std::less<app::detail::PackageName>; A = std::allocator<std::pair<const app::detail::PackageName, std::vector<int> > >]’:
    [   12s] a.cpp:20:7:   required from here
    [   12s] a.h:8:8: error: cannot convert ‘std::map<app::detail::PackageName, std::vector<int> >’ to ‘std::map<app::detail::PackageName, std::vector<long int> >’
    [   12s]     8 |   save(m);
    [   12s]       |        ^

    """
  expect filtered(log, std_table, options: "--fill") == """
    let $1 = app::detail::PackageName
    [   12s] a.h: In instantiation of ‘void load(std::map<$1, std::vector<int> >&)’:
    [   12s] a.cpp:20:7:   required from here
    [   12s] a.h:8:8: error: cannot convert ‘std::map<$1, std::vector<int> >’ to ‘std::map<$1, std::vector<long int> >’
    [   12s]     8 |   save(m);
    [   12s]       |        ^
      differs in argument 1 of std::vector: int vs long int

    """
}

test "only the names that filling changed lose their defaults here" {
  long = "vec<a, alloc<a> >"
  expect filled("‘vec<T, A> f(vec<a>, {long}) [with T = a; A = alloc<a>]’ {long}")
    == "‘vec<a> f(vec<a>, {long})’ {long}"
  expect filled("‘f(T, Id<T>, T::type) [with T = {long}]’")
    == "‘f({long}, Id<{long} >, {long}::type)’"
  expect filled("‘f(C<a, alloc<a> >, vec<a, A>) [with C = vec; A = alloc<a>]’")
    == "‘f(vec<a>, vec<a>)’"
  expect filled("‘f(T::vec<a, alloc<a> >) [with T = Id<b>]’") == "‘f(Id<b>::{long})’"
}

test "a default goes whichever way it spells the filled name that's in it" {
  inner = each("vec<a>", "vec<a, alloc<a> >")
  expect filled("‘f(vec<vec<a, A>, alloc<{inner} > >) [with A = alloc<a>]’") == "‘f(vec<vec<a> >)’"
}

test "an entry goes if its LEFT is its value without the defaults" {
  expect filled("‘f(T, A) [with T = a; A = alloc<a>; vec<T, A> = vec<a>]’") == "‘f(a, alloc<a>)’"
}

test "a filled name keeps its defaults if cutting them would change how it reads" {
  expect filled("‘f(box<T, A>) [with T = x-; A = Global]’") == "‘f(box<x-, Global>)’"
}
