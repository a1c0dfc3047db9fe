// The table of default arguments. Each line is like a template's declaration:
//
//     std::vector<T, Allocator = std::allocator<T>>
import ./parse
import ./spans { Span }
import ./tokens
import ./tree { Id, Tree }

type Term = token(List<u8>) | parameter(Size)

// One line of the table. Each parameter has a default, or none.
type Template { defaults: List<List<Term>?> }

// The keys include the opening bracket. A name can have several lines, since compilers spell the
// same default in different ways.
pub type Table { templates: Map<List<u8>, List<Template>> = Map() }

pub table Problem | message: LogLine {
  not_a_template  | "expected a name and its parameters, such as Box<T, A = Global>"
  bad_parameter   | "expected a parameter such as T, or one with a default, such as A = Global"
  repeated        | "two parameters have the same name"
  not_earlier     | "a default can only use the parameters before it"
  not_trailing    | "every parameter after one with a default needs a default too"
}

pub data BadLine { number: Int, problem: Problem }

pub fn Table.new() -> Table { Table {} }

pub fn Table.is_empty(self) -> Bool { @templates.is_empty() }

pub fn Table.add_lines(edit self, text: [u8]) {
  for index, raw_line in (text.strip_prefix("\u{feff}") else text).lines() {
    line = raw_line.trim()
    if line.is_empty() or line.starts_with("#") { continue }
    @add_line(line) catch problem { fail BadLine { number: index + 1, problem } }
  }
}

fn Table.add_line(edit self, line: [u8]) {
  var tree = Tree.new(line)
  whole = Span { start: 0, end: line.size }
  [id] = parse.names_in(edit tree, whole) else fail Problem.not_a_template
  if tree.nodes[id].span != whole { fail Problem.not_a_template }

  parameters = tree.nodes[id].children.map(child => tokens.of_type(tree.text_of(child)))
  @templates.get_or_insert(tree.head_of(id), []).push(template_of(parameters))
}

// Takes the tokens of each parameter.
fn template_of(parameters: [List<[u8]>]) -> Template {
  var names = List<[u8]>()
  for parameter in parameters {
    name = parameter.first() else fail Problem.bad_parameter
    if not name.all(tokens.is_word_byte) { fail Problem.bad_parameter }
    if names.has(name) { fail Problem.repeated }
    names.push(name)
  }

  var defaults = List<List<Term>?>()
  for position, parameter in parameters {
    if parameter.size == 1 {
      if defaults.any(default => default is not none) { fail Problem.not_trailing }
      defaults.push(none)
    } else {
      if parameter.size == 2 or parameter[1] != "=".bytes { fail Problem.bad_parameter }
      defaults.push(terms_of(parameter[2..], names, position))
    }
  }

  Template { defaults }
}

fn terms_of(default: [[u8]], names: [[u8]], position: Size) -> List<Term> {
  var terms = List<Term>()
  for index, token in default {
    is_member = index > 0 and default[index - 1] is [':', ':'] | ['.']
    if not is_member and names.find(token) is some(parameter) {
      if parameter >= position { fail Problem.not_earlier }
      terms.push(:parameter(parameter))
    } else if not is_class_key(token) {
      terms.push(:token(token))
    }
  }

  terms
}

// The tokens of `text` from `at` on, apart from spaces, `class` and `struct`.
spec fn words(text: [u8], at: Size) -> List<List<u8>> {
  decreases text.size - at

  if at > text.size { return [] }
  span = tokens.next_in_type(text, at) else return []
  token = text[span.start..span.end]
  rest = words(text, span.end)
  if token == "class".bytes or token == "struct".bytes { rest } else { [token] + rest }
}

spec fn argument_words(tree: Tree, arguments: [Id], position: Int) -> List<List<u8>> {
  id = arguments.get(position) else return []
  node = tree.nodes.get(id) else return []
  words(tree.bytes_in(node.span), 0)
}

// The words of a default, with a name's own arguments in place of its parameters.
spec fn filled_in(terms: [Term], tree: Tree, arguments: [Id]) -> List<List<u8>> {
  last = terms.last() else return []
  filled_in(terms[..terms.size - 1], tree, arguments) + match last {
    :token(token) => [token]
    :parameter(position) => argument_words(tree, arguments, position)
  }
}

spec fn Template.has_default(self, tree: Tree, arguments: [Id], position: Int) -> Bool {
  0 <= position < @defaults.size
    and @defaults[position] is some(terms)
    and argument_words(tree, arguments, position) == filled_in(terms, tree, arguments)
}

// Says whether one line of the table, for this very name, gives all its arguments after the first
// `count` as the defaults.
pub spec fn Table.allows(self, tree: Tree, name: Id, count: Int) -> Bool {
  tree.nodes.get(name) is some(node)
    and @templates.get(tree.bytes_in(node.head)) is some(templates)
    and any template in templates {
      every position in count..node.children.size {
        template.has_default(tree, node.children, position)
      }
    }
}

// Returns how many of a name's arguments are left once its trailing defaults are gone.
pub fn Table.needed_count(self, tree: Tree, name: Id) -> Size {
  claim result <= tree.nodes[name].children.size
  claim result == tree.nodes[name].children.size or @allows(tree, name, result)

  arguments = tree.nodes[name].children
  var fewest = arguments.size
  templates = @templates.get(tree.head_of(name)) else return fewest
  if arguments.any(id => tree.text_of(id).is_empty()) { return fewest }

  for template in templates {
    if arguments.size > template.defaults.size { continue }

    var count = arguments.size
    while count > 0
        and template.defaults[count - 1] is some(terms)
        and matches(tree, terms, arguments, tree.text_of(arguments[count - 1])) {
      invariant every position in count..arguments.size {
        template.has_default(tree, arguments, position)
      }

      count -= 1
    }

    fewest = min(fewest, count)
  }

  fewest
}

// Compares token by token, so spacing doesn't matter, and stops at the first difference.
fn matches(tree: Tree, terms: [Term], arguments: [Id], text: [u8]) -> Bool {
  claim if result { words(text, 0) == filled_in(terms, tree, arguments) }

  var actual = Cursor { text }
  for index, term in terms {
    invariant words(text, 0) == filled_in(terms[..index], tree, arguments) + actual.remaining()

    match term {
      :token(token) => if actual.next() != token[..] { return false }
      :parameter(position) => {
        // With K as `char*`, `const K` isn't `const char*`.
        follows_const = index > 0 and terms[index - 1] == :token("const".bytes)
        if follows_const and has_declarator(tree, arguments[position]) { return false }

        var wanted = Cursor { text: tree.text_of(arguments[position]) }
        spec done = filled_in(terms[..index], tree, arguments)
        spec whole = argument_words(tree, arguments, position)
        spec var seen: List<List<u8>> = []
        while wanted.next() is some(token) {
          invariant whole == seen + wanted.remaining()
          invariant words(text, 0) == done + seen + actual.remaining()

          spec seen = seen + [token]
          if actual.next() != token { return false }
        }
      }
    }
  }

  actual.next() is none
}

// Says whether a type is a pointer, a reference or a function.
fn has_declarator(tree: Tree, id: Id) -> Bool {
  node = tree.nodes[id]
  match node.kind {
    :name => false
    :brackets => true
    :phrase => node.children.any(child => tree.head_of(child).ends_with("("))
      or tree.gaps(node.span, node.children).any(gap => tree.slice(gap).any(b => b is '*' | '&'))
  }
}

type Cursor { text: [u8], at: Size = 0 }

spec fn Cursor.remaining(self) -> List<List<u8>> { words(@text, @at) }

fn Cursor.next(edit self) -> [u8]? {
  claim match result {
    some(token) => (old self).remaining() == [token] + @remaining()
    none => (old self).remaining() == [] and @remaining() == []
  }

  while tokens.next_in_type(@text, @at) is some(span) {
    @at = span.end
    token = @text[span.start..span.end]
    if not is_class_key(token) { return token }
  }

  none
}

// Microsoft's compiler writes one of these before the name of every class.
fn is_class_key(token: [u8]) -> Bool { token == "class".bytes or token == "struct".bytes }
