// Multi-line strings have no final line break, so these also show that none is needed.
import ./helpers/reader { shortened }

test "recurring pieces get aliases, and the inner ones come first" {
  input = """
    a.cpp:1:2: error: no call to ‘f(std::map<std::basic_string<char>, Widget, Order>&)’
    a.cpp:3:4: note: see ‘std::map<std::basic_string<char>, Widget, Order>::at(key)’
    a.cpp:5:6: note: and ‘Box<std::basic_string<char> >’
    """
  expect shortened(input) == """
    let $1 = std::basic_string<char>
    let $2 = std::map<$1, Widget, Order>
    a.cpp:1:2: error: no call to ‘f($2&)’
    a.cpp:3:4: note: see ‘$2::at(key)’
    a.cpp:5:6: note: and ‘Box<$1 >’
    """
}

test "a part that only recurs inside another alias gets none" {
  expect shortened("Outer<std::basic_string<char>> Outer<std::basic_string<char>>")
    == "let $1 = Outer<std::basic_string<char>>\n$1 $1"
}

test "a long argument needs no brackets to get an alias" {
  expect shortened("A<some::long_namespace::Widget> B<some::long_namespace::Widget>")
    == "let $1 = some::long_namespace::Widget\nA<$1> B<$1>"
}

test "short or lone names stay" {
  text = "a.cpp:1: error: vector<int>, vector<int> and std::vector<std::basic_string<char> >\n"
  expect shortened(text) == text
}

test "locations, source code and broken names stay, even if they look like an aliased type" {
  input = """
    a_long_template<char> x/a.cpp:1:2: error: a_long_template<char> in a_long_template<char>.h
        1 | a_long_template<char> x;
          | ^~~~ a_long_template<char>
    a_long_template<char> y;
    ^
    note: a_long_template<char
    """
  expect shortened(input) == """
    let $1 = a_long_template<char>
    a_long_template<char> x/a.cpp:1:2: error: $1 in a_long_template<char>.h
        1 | a_long_template<char> x;
          | ^~~~ $1
    a_long_template<char> y;
    ^
    note: a_long_template<char
    """
}

test "an alias never looks like the error's own text" {
  expect shortened("Main$1: a_long_template<char> a_long_template<char> a_long_template<char>2")
    == "let $$1 = a_long_template<char>\nMain$1: $$1 $$1 a_long_template<char>2"
}

test "colors and CR LF survive" {
  expect shortened("\u{1b}[01ma_long_template<char>\u{1b}[m\u{1b}[Ka_long_template<char>\r\n")
    == "let $1 = a_long_template<char>\r\n\u{1b}[01m$1\u{1b}[m\u{1b}[K$1\r\n"
}

test "what two compared types share shrinks, and the difference is named after the excerpt" {
  input = """
    a.cpp:1:2: error: cannot convert ‘map<std::string, list<pair<Key<int>, long> > >’ to ‘map<std::string, list<pair<Key<int>, int> > >’
        1 | f(x);
          |   ^
    a.cpp:3:4: note: no conversion from ‘map<std::string, list<pair<Key<int>, long> > >’ to ‘map<std::string, list<pair<Key<int>, int> > >’
    """
  expect shortened(input) == """
    let $1 = std::string
    a.cpp:1:2: error: cannot convert ‘map<$1, list<pair<Key<int>, long> > >’ to ‘map<$1, list<pair<Key<int>, int> > >’
        1 | f(x);
          |   ^
      differs in argument 2 of pair: long vs int
    a.cpp:3:4: note: no conversion from ‘map<$1, list<pair<Key<int>, long> > >’ to ‘map<$1, list<pair<Key<int>, int> > >’
    """
}

test "each difference gets a line, even inside a tuple or a function's type" {
  input = """
    note: expected `Map<(Vec<String>, u32), fn(Vec<String>) -> A>`
             found `Map<(Vec<String>, u64), fn(Vec<String>) -> B>`
    """
  expect shortened(input) == """
    let $1 = Vec<String>
    note: expected `Map<($1, u32), fn($1) -> A>`
             found `Map<($1, u64), fn($1) -> B>`
      differs in argument 1 of Map: u32 vs u64
      differs in argument 2 of Map: fn($1) -> A vs fn($1) -> B
    """
}

test "a long run of shared arguments is one alias, and a missing argument is named" {
  expect shortened(
    "expected tuple<int, char, long, bool, x, short>, found tuple<int, char, long, bool, short>\n"
  ) == """
    let $1 = int, char, long, bool
    expected tuple<$1, x, short>, found tuple<$1, short>
      differs in argument 5 of tuple: x vs (nothing)

    """
}

test "a type that's only wrapped shrinks inside its wrapper" {
  expect shortened(
    "expected Option<HashMap<String, Vec<Widget>>>, found HashMap<String, Vec<Widget>>"
  ) == "let $1 = HashMap<String, Vec<Widget>>\nexpected Option<$1>, found $1"
}

test "compared types stay in view even if they recur, however short or unlike they are" {
  short = "expected Pair<Customer, unsigned>, found Pair<Customer, double>\n"
  expect shortened(short + short)
    == short + "  differs in argument 2 of Pair: unsigned vs double\n" + short

  unlike =
    "expected HashSet<some::long_namespace::Widget>, found Vec<some::long_namespace::Widget>\n"
  expect shortened(unlike + unlike)
    == "let $1 = some::long_namespace::Widget\n" + "expected HashSet<$1>, found Vec<$1>\n".repeat(2)
}

test "a difference stays in view in arguments that can't be lined up" {
  input = "could not convert 'w' from 'tuple<A<Vec<company::Widget>>, b>' "
    + "to 'tuple<A<Vec<company::Gadget>>, c, d>'\n"
  expect shortened(input)
    == input
      + "  differs in argument 1 of tuple: A<Vec<company::Widget>>, b vs A<Vec<company::Gadget>>, c, d\n"
}

test "a default that goes from just one side hides no later difference" {
  table_text = "vec<T, A = Global>"
  left = "pair<a_long_template<ONE>, a_long_template<THREE>>"
  right = "pair<a_long_template<TWO>, a_long_template<FOUR>>"
  input = """
    expected vec<{left}, Global>, found vec<{right}, Pool>
    note: a_long_template<THREE> a_long_template<FOUR>
    """
  expect shortened(input, table_text) == """
    expected vec<{left}>, found vec<{right}, Pool>
      differs in argument 1 of vec: {left} vs {right}, Pool
    note: a_long_template<THREE> a_long_template<FOUR>
    """
}
