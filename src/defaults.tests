const table_text = """
  # Comments and blank lines are skipped.

  vector<T, A = allocator<T>>
  map<K, V, C = less<K>, A = allocator<pair<const K, V>>>
  map<K, V, C = less<K>, A = allocator<pair<K const, V>>>
  less<T = void>
  queue<T, C = T::T>
  Generator[Y, S = None, R = None]
  """

fn needed(name: Str) -> Size {
  var known = Table.new(), tree = Tree.new(name)
  known.add_lines(table_text)
  ids = parse.names_in(edit tree, Span { start: 0, end: name.size })
  known.needed_count(tree, ids[0])
}

test "trailing defaults aren't needed, however they're spaced" {
  expect needed("vector<int, allocator<int> >") == 1
  expect needed("vector<class A<B>,class allocator<class A<B > > >") == 1
  expect needed("map<K1, V1, less<K1>, allocator<pair<const K1, V1>>>") == 2
  expect needed("map<K1, V1, less<K1>>") == 2
  expect needed("map<K1, V1, greater<K1>, allocator<pair<K1 const, V1>>>") == 3
  expect needed("less<void>") == 0
  expect needed("queue<A, A::T>") == 1
  expect needed("Generator[int, None, None]") == 1
}

test "anything else is" {
  expect needed("vector<int, allocator<long>>") == 2
  expect needed("vector<int, allocator<int>*>") == 2
  expect needed("vector<unsigned int, allocator<unsignedint>>") == 2
  expect needed("vector<int, allocator<int>, extra>") == 3
  expect needed("my::vector<int, allocator<int>>") == 2
  expect needed("vector[int, allocator<int>]") == 2
  expect needed("vector<, allocator<>>") == 2
  expect needed("map<K1, V1, less<K1>, pool>") == 4
}

test "a constant pointer isn't a pointer to a constant" {
  expect needed("map<char*, V, less<char*>, allocator<pair<char* const, V>>>") == 2
  expect needed("map<char*, V, less<char*>, allocator<pair<const char*, V>>>") == 4
}

fn load(text: Str) {
  var known = Table.new()
  known.add_lines(text)
}

test "a bad line is reported" {
  expect load("\nvector") fails BadLine { number: 2, problem: :not_a_template }
  expect load("a<T> b") fails BadLine { number: 1, problem: :not_a_template }
  expect load("a<T, U = b<T>") fails BadLine { number: 1, problem: :not_a_template }
  expect load("a<T, b<T>>") fails BadLine { number: 1, problem: :bad_parameter }
  expect load("a<T, U = >") fails BadLine { number: 1, problem: :bad_parameter }
  expect load("a<T, * = x>") fails BadLine { number: 1, problem: :bad_parameter }
  expect load("a<T,>") fails BadLine { number: 1, problem: :bad_parameter }
  expect load("a<T, T>") fails BadLine { number: 1, problem: :repeated }
  expect load("a<T = U, U = x>") fails BadLine { number: 1, problem: :not_earlier }
  expect load("a<T = x, U>") fails BadLine { number: 1, problem: :not_trailing }
}

expect load("\u{feff}a<T>\r\n") succeeds
