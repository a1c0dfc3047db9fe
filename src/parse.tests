import ./helpers/samples { jumble_of }

fn outermost(line: Str) -> List<Text> {
  var tree = Tree.new(line)
  names = names_in(edit tree, Span { start: 0, end: line.size })
  names.map(id => tree.text_of(id).utf8_lossy())
}

fn arguments(line: Str) -> List<Text> {
  var tree = Tree.new(line)
  names = names_in(edit tree, Span { start: 0, end: line.size })
  tree.nodes[names[0]].children.map(id => tree.text_of(id).utf8_lossy())
}

test "finds the outermost names in a sentence" {
  expect outermost("from ‘const std::map<A, B<C> >&’ to `Vec<u8>`")
    == ["std::map<A, B<C> >", "Vec<u8>"]
  expect outermost("(types are 'A<int>' and \"dict[str, int]\")") == ["A<int>", "dict[str, int]"]
  expect outermost("template<class T, class U = A<T>> void f(B<T>)") == ["A<T>", "B<T>"]
  expect outermost("Outer<A>::Inner<B>::type java.util.List<C>")
    == ["Outer<A>", "Inner<B>", "java.util.List<C>"]
  expect outermost("\u{1b}[01m\u{1b}[KA<B>\u{1b}[m") == ["A<B>"]
}

test "divides arguments only at their own commas" {
  expect arguments("A< B<C, D> , void(int, char), const E<F>& >")
    == ["B<C, D>", "void(int, char)", "const E<F>&"]
  expect arguments("Box<'a, dyn Fn(A, B) -> C, [u8; 3]>") == ["'a", "dyn Fn(A, B) -> C", "[u8; 3]"]
  expect arguments(`A<'>', ',', "x, >", (1 > 2), (a<b), (1 << 2)>`)
    == ["'>'", "','", `"x, >"`, "(1 > 2)", "(a<b)", "(1 << 2)"]
  expect arguments("A<f()::<lambda(int, int)>, &B::operator<, \{anonymous}::C>")
    == ["f()::<lambda(int, int)>", "&B::operator<", "\{anonymous}::C"]
  expect arguments("A<Vec<<T as I>::Item>, B>") == ["Vec<<T as I>::Item>", "B"]
  expect arguments("A< >") == []
}

test "brackets that don't pair up are text" {
  expect outermost("a < b and c > d, operator<<(x), p->q, 1<2>") == []
  expect outermost("'a<b' and 'c>d', \"a<b\" and \"c>d\"") == []
  expect outermost("A<B<C>, (see D<E>), F") == ["B<C>", "D<E>"]
  expect outermost("A<B[C)> map[string]D[E]") == ["map[string]", "D[E]"]
}

test "a file name isn't a type" {
  expect outermost("gen/my-vec<A<B>> page[id].tsx a<b>/c C:\\x<y> vec<int>:12") == []
  expect outermost("A<(lambda at gen<int>.cpp:3:5)>") == []
  expect outermost("A<x> a<b>-c<d>.h gen/a<b>-c<d> gen/größe-a<b> a<b>_größe.h B<y>")
    == ["A<x>", "B<y>"]
  expect outermost("‘A<x>’/‘B<y>’ or «C<z>».h") == ["A<x>", "B<y>", "C<z>"]
  expect outermost("Array<Int>.Index, or List<A>.") == ["Array<Int>", "List<A>"]
}

test "spacing changes a name's spelling, but not its shape" {
  line = "A<B<C>,D> A<B<C>,D> A< B<C >, D> A<B<C>,D D> A<B<C>,DD>"
  var tree = Tree.new(line)
  ids = names_in(edit tree, Span { start: 0, end: line.size })
  expect ids.map(id => tree.nodes[id].spelling) == [ids[0], ids[0], ids[2], ids[3], ids[4]]
  expect ids.map(id => tree.nodes[id].shape) == [ids[0], ids[0], ids[0], ids[3], ids[4]]
}

test "nodes nest, and share a spelling only if they share their bytes" (choices: List<u8>) {
  parts: List<Text> = ["A<", "B[", "(", ">", ">", "]", ")", ",", " ", "x", "'", "\"", "::", "-"]
  line = jumble_of(parts, choices)
  var tree = Tree.new(line)
  _ = names_in(edit tree, Span { start: 0, end: line.size })
  for id, node in tree.nodes {
    expect tree.gaps(node.span, node.children).size == node.children.size + 1
    expect node.children.all(child => child < id)
    expect tree.text_of(node.spelling) == tree.text_of(id)
  }
}

test "names have one shape if they have the same bytes, and only if just spaces differ" (
  choices: List<u8>,
) {
  parts: List<Text> = [
    "A<", "A<", "B[", "(", ">", ">", ">", "]", ")", ",", " ", "x", "'", "-", ".h",
  ]
  jumble = jumble_of(parts, choices)
  line = "{jumble} ‘C<{jumble}>’ {jumble.replace(",", " , ")}’{jumble.replace_first("x", "y")}"
  var tree = Tree.new(line)
  _ = names_in(edit tree, Span { start: 0, end: line.size })

  var shapes = Map<List<u8>, Id>()
  for id, node in tree.nodes {
    expect tree.text_of(node.shape).replace(" ", "") == tree.text_of(id).replace(" ", "")
    if node.kind is :name {
      expect shapes.get_or_insert(tree.text_of(id), node.shape) == node.shape
    }
  }
}
