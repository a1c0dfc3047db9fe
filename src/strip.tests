import server/scenarios
import ./helpers/command { filtered }
import ./helpers/reader { read_back, shortened }

const vector_and_string_table = """
  std::vector<T, A = std::allocator<T>>
  std::__cxx11::basic_string<C, Traits = std::char_traits<C>, A = std::allocator<C>>
  """

test "defaults go first, then prefixes, and source code keeps both" with scenarios {
  log = """
    a.cpp:9:8: error: cannot convert ‘std::map<std::__cxx11::basic_string<char, std::char_traits<char>, std::allocator<char> >, std::vector<std::byte, std::allocator<std::byte> > >’ to ‘std::map<std::__cxx11::basic_string<char, std::char_traits<char>, std::allocator<char> >, std::vector<int, std::allocator<int> > >’
        9 |   save(load<std::byte>());
          |        ^~~~~~~~~~~~~~~~~

    """
  expect filtered(log, vector_and_string_table, options: "--strip std:: --strip std::__cxx11::")
    == """
      let $1 = basic_string<char>
      a.cpp:9:8: error: cannot convert ‘map<$1, vector<byte> >’ to ‘map<$1, vector<int> >’
          9 |   save(load<std::byte>());
            |        ^~~~~~~~~~~~~~~~~
        differs in argument 1 of vector: byte vs int

      """
}

test "a prefix only goes from the start of a qualified name, in a bracketed one" with scenarios {
  log = """
    a.cpp:3:4: error: ‘std::string’ has no member ‘std::tuple<mystd::a, lib::std::b, ::std::c, A<B>::std::d, const std::e*, void (*)(std::f&), Tag<"std::g">, std::std::h>::type’

    """
  expect filtered(log, options: "-s std::") == """
    a.cpp:3:4: error: ‘std::string’ has no member ‘tuple<mystd::a, lib::std::b, ::std::c, A<B>::std::d, const e*, void (*)(f&), Tag<"std::g">, std::h>::type’

    """
}

test "a name loses its longest prefix, just once" with scenarios {
  log = """
    a.cpp:3:4: error: invalid use of incomplete type ‘app::db::Row<app::Key, app::detail::Cell, app::dbx::Page>’

    """
  expect filtered(log, options: "-s app::db:: -s app:: -s detail::") == """
    a.cpp:3:4: error: invalid use of incomplete type ‘Row<Key, detail::Cell, dbx::Page>’

    """
}

test "javac's packages are stripped" with scenarios {
  log = """
    A.java:7: error: incompatible types: java.util.Map<java.lang.String,java.util.List<java.lang.Integer>> cannot be converted to java.util.Map<java.lang.String,java.util.List<java.lang.Long>>
            java.util.Map<String, java.util.List<Long>> b = a;
                                                            ^
    1 error

    """
  expect filtered(log, options: "-s java.util. -s java.lang.") == """
    A.java:7: error: incompatible types: Map<String,List<Integer>> cannot be converted to Map<String,List<Long>>
            java.util.Map<String, java.util.List<Long>> b = a;
                                                            ^
      differs in argument 1 of List: Integer vs Long
    1 error

    """
}

test "aliases are chosen by the shorter text" with scenarios {
  log = """
    a.cpp:2:3: error: use of deleted function ‘void f(std::vector<std::byte>, std::unique_lock<std::shared_mutex>)’
    a.h:5:6: note: ‘void f(std::vector<std::byte>, std::unique_lock<std::shared_mutex>)’ declared here

    """
  expect filtered(log, options: "-s std::") == """
    let $1 = unique_lock<shared_mutex>
    a.cpp:2:3: error: use of deleted function ‘void f(vector<byte>, $1)’
    a.h:5:6: note: ‘void f(vector<byte>, $1)’ declared here

    """
}

test "filling comes first, even behind a stamp" with scenarios {
  log = """
    [   12s] stl_vector.h:1276:7: error: ‘void std::vector<_Tp, _Alloc>::swap(std::vector<_Tp, _Alloc>&) [with _Tp = app::Package; _Alloc = std::allocator<app::Package>]’ is inaccessible within this context

    """
  expect filtered(log, vector_and_string_table, options: "-f -s std:: -s app::") == """
    [   12s] stl_vector.h:1276:7: error: ‘void vector<Package>::swap(vector<Package>&)’ is inaccessible within this context

    """
}

test "Go's packages are stripped" with scenarios {
  log = """
    ./main.go:12:9: cannot use c (variable of type cache.Store[string, model.User]) as cache.Store[string, model.Group] value in argument to run

    """
  expect filtered(log, options: "-s cache. -s model.") == """
    ./main.go:12:9: cannot use c (variable of type Store[string, User]) as Store[string, Group] value in argument to run
      differs in argument 2 of Store: User vs Group

    """
}

// Each prefix that should go is between two `@`.
fn expect_cuts(marked: Str) {
  var expected = ""
  for index, part in marked.split('@').list() {
    if index % 2 == 0 { expected += part }
  }

  given: List<Text> = ["a::", "b::", "std::", "std::__cxx11::", "app."]
  expect read_back(shortened(marked.replace("@", "") + "\n", vector_and_string_table, given))
    == expected + "\n"
}

test "types that would become the same keep their prefixes, and others still lose theirs" {
  expect_cuts(
    each(
      "‘std::__cxx11::list<@a::@X>’ ‘std::list<@a::@X>’ ‘std::list<int>’ ‘@std::@set<int>’",
      "@std::@pair<a::X, b::X>",
      "A<const a::X*>\nnote: B<void (*)(X&), @a::@Y>",
      "a::Box<int,long> Box< int, long >",
      "A<a::X[3], b::X>",
      "A<a::a::X, a::X, X, @a::@a::Y, @a::@Y>",
      "a::Box<@a::@X> b::Box<long> @a::@Set<a::Box<char>>",
      "a::Box::<u8> Box<u16>",
      "@a::@Box<@b::@Box>",
      "std::vector<int@, std::allocator<int>@> vector<int>",
    )
  )
}

test "a difference in just a prefix is named" {
  log = "error: cannot convert ‘a::Box<a::Key>’ to ‘a::Box<b::Key>’\n"
  expect shortened(log, given: ["a::", "b::"])
    == log.replace("a::Box", "Box") + "  differs in argument 1 of Box: a::Key vs b::Key\n"
}

test "a twin counts even where it can't be stripped itself" {
  expect_cuts(
    each(
      "‘void f(key, @std::@vector<a::key>)’",
      "cannot use u (variable of type User) as @app.@Store[app.User] value",
      "  |  A<const key>   B<a::key>",
      "::Box<int> a::Box<int>",
      "‘f’: A<a::key>::B<key, @a::@C>",
      "‘a::X’ A<a::a::X, @a::@X>",
    )
  )
}

test "the compiler's own words, file names, members and source code aren't twins" {
  expect_cuts(
    each(
      "error: type A<@a::@error, @a::@type>",
      "Type 'A<@app.@Type>' is wrong",
      "Key:3: see src/Key/a.h for A<@a::@Key>::Key",
      "‘@std::@vector<@a::@X>’\n 1 | vector<X> x;",
    )
  )
}

test "file names, strings, source code, progress lines and broken names keep their prefixes" {
  expect_cuts(
    each(
      "app.Box<app.X>.h:3: see gen/a::B<a::C> and @a::@D<(lambda at app.cpp:3:5), @app.@E>",
      `Type '"app.A<app.B>" | @app.@C<"app.D">' is wrong`,
      "@a::@A<x>\n 1 | a::A<x>\na::A<x>\n^\n[ 50%] a::A<x>\n  |  a::A<x>   @a::@A<x>",
      "a::A<a::B, @a::@C<@a::@D>, a::E",
    )
  )
}

test "an error keeps its prefixes if cutting them would change how it reads" {
  expect_cuts("a::template<a::X>")
}

test "a name with a color code inside stays, and no other is stripped to look like it" {
  marked = each(
    "‘#@std::@vector<@a::@X>#’",
    "‘std::vector<int>’ ‘vector<#int#>’ ‘@std::@list<int>’",
    "@a::@A<a::key> b::B<#key#, b::Y>",
    "lib::#std::list<@a::@X> my#std::set<int>",
  )

  expect_cuts(marked.replace("#", "\u{1b}[1m"))
}

test "a twin counts beside lifetimes or a string, and in small letters" with scenarios {
  log = """
    error[E0277]: the trait bound `Key: From<(&'static str, &'static a::Key, a::Row)>` is not satisfied
    ./m.go:8:27: cannot use find("name = 'bob'") (value of struct type User) as model.List[model.User] value in variable declaration
    ./m.go:9:27: cannot use u (variable of struct type user) as model.List[model.user] value in assignment

    """
  expect filtered(log, options: "-s a:: -s model.") == """
    error[E0277]: the trait bound `Key: From<(&'static str, &'static a::Key, Row)>` is not satisfied
    ./m.go:8:27: cannot use find("name = 'bob'") (value of struct type User) as List[model.User] value in variable declaration
    ./m.go:9:27: cannot use u (variable of struct type user) as List[model.user] value in assignment

    """
}

test "names from different namespaces keep them, whatever their arguments are" with scenarios {
  log = """
    a.cpp:4:9: error: cannot convert ‘boost::shared_ptr<Derived>’ to ‘std::shared_ptr<Base>’
    a.cpp:5:9: error: cannot convert ‘std::vector<boost::optional<int> >’ to ‘std::vector<std::optional<long> >’
    a.cpp:6:9: error: cannot convert ‘std::optional<int>’ to ‘std::optional<long>’

    """
  expect filtered(log, options: "-s std:: -s boost::") == """
    a.cpp:4:9: error: cannot convert ‘boost::shared_ptr<Derived>’ to ‘std::shared_ptr<Base>’
    a.cpp:5:9: error: cannot convert ‘vector<boost::optional<int> >’ to ‘vector<std::optional<long> >’
      differs in argument 1 of vector: boost::optional<int> vs std::optional<long>
    a.cpp:6:9: error: cannot convert ‘optional<int>’ to ‘optional<long>’
      differs in argument 1 of optional: int vs long

    """
}

test "apostrophes, characters and lifetimes aren't quotes around a type" with scenarios {
  log = """
    o'brien/a.h:1:2: error: can't use 'void f(a::Tag<'x'>, T) [with T = int]' here
    o'brien/a.h:2:2: error: Row doesn't name 'Key' in 'a::Pair<a::Key, a::Row>'
    error: Row doesn't outlive `a::Ref<'a, a::Key, a::Row>`

    """
  expect filtered(log, options: "-f -s a::") == """
    o'brien/a.h:1:2: error: can't use 'void f(Tag<'x'>, int)' here
    o'brien/a.h:2:2: error: Row doesn't name 'Key' in 'Pair<a::Key, Row>'
    error: Row doesn't outlive `Ref<'a, Key, a::Row>`

    """
}
