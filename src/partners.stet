// Pairs the names on the two sides of a comparison. `find` works out which stand in the same
// position, and `guess` makes what it can of the rest. A side isn't always one name: it may be a
// tuple, a function's type or a list of arguments.
import ./bounds
import ./fields
import ./message { Line }
import ./spans { Span }
import ./tokens
import ./tree { Id, Tree }

// Some of a line's names, in order. A listed wording also gives the extent of the type they're in.
pub data Side { line: read Line, names: [Id], extent: Span? = none }

// Runs from the first name to the last, and on to any backticks, which is how rustc quotes a type.
pub fn Side.text(self, tree: Tree) -> Span {
  if @names.is_empty() {
    return Span { start: @line.body.start, end: @line.body.start }
  }

  (outer, inner) = (surroundings(tree, self), tree.span_of(@names))
  opening = tree.text[outer.start..inner.start].find_last('`') else return inner
  closing = tree.text[inner.end..outer.end].find('`') else return inner
  Span { start: outer.start + opening + 1, end: inner.end + closing }
}

// Pairs the names that have the same head and position, in the order of the left side. If the sides
// have different numbers of those, there's no telling which goes with which.
pub fn find(tree: Tree, left: Side, right: Side) -> List<(Id, Id)> {
  var pairs = List<(Id, Id)>()
  if left.names.is_empty() or right.names.is_empty() { return pairs }

  var positions = Positions {}
  lefts = positions.group(tree, left)
  rights = positions.group(tree, right)
  for key, names in lefts {
    others = rights.get(key) else continue
    if others.size != names.size { continue }
    for index, name in names { pairs.push((name, others[index])) }
  }

  pairs.sort_by_int(pair => pair.0)
  pairs
}

// What may go with what, among the names that have no partner.
pub data Guesses {
  // One name may still be meant for another with the same head, as when an argument is missing.
  by_head: List<(Id, Id)>,
  // the names that this leaves
  other_lefts: List<Id>,
  other_rights: List<Id>,
  // Those of them that have equally many arguments, since Java takes a HashMap for a Map.
  by_arguments: List<(Id, Id)>,
}

// Takes all the names on each side, and the partners that were found among them.
pub fn guess(tree: Tree, all_lefts: [Id], all_rights: [Id], found: [(Id, Id)]) -> Guesses {
  (lefts, rights) = unpaired(all_lefts, all_rights, found)
  by_head = pairs_by_head(tree, lefts, rights)
  (other_lefts, other_rights) = unpaired(lefts, rights, by_head)
  by_arguments = nearest(other_lefts, other_rights).filter(((left, right)) => {
    tree.nodes[left].children.size == tree.nodes[right].children.size
      and not wraps(tree, left, right)
      and not wraps(tree, right, left)
  })

  Guesses { by_head, other_lefts, other_rights, by_arguments }
}

fn unpaired(lefts: [Id], rights: [Id], pairs: [(Id, Id)]) -> (List<Id>, List<Id>) {
  paired = Set.of(pairs.map(pair => pair.0) + pairs.map(pair => pair.1))
  (lefts.filter(id => not paired.has(id)), rights.filter(id => not paired.has(id)))
}

fn pairs_by_head(tree: Tree, lefts: [Id], rights: [Id]) -> List<(Id, Id)> {
  others = rights.group_by(id => copy tree.head_of(id))
  var pairs = List<(Id, Id)>()
  for head, names in lefts.group_by(id => copy tree.head_of(id)) {
    if others.get(head) is some(namesakes) { pairs.append(nearest(names, namesakes)) }
  }

  pairs
}

// Pairs names in order. If one side has more, it leaves out those farthest from the other side,
// since they may just be in an expression or a signature that the message quotes.
fn nearest(lefts: [Id], rights: [Id]) -> List<(Id, Id)> {
  count = min(lefts.size, rights.size)
  List.filled_by(count, at => (lefts[lefts.size - count + at], rights[at]))
}

fn wraps(tree: Tree, outer: Id, inner: Id) -> Bool {
  tree.nodes[outer].children.any(child => tree.have_same_shape(child, inner))
}

// A number for a way in through a type's brackets, so that deep ones are quick to compare.
type Position = Size

// A number for a field's name, which may be long and have many types under it.
type FieldName = Size
type FieldNames = Map<List<u8>, FieldName>

type Step =
  | outermost(item: Size)
  | inside(outer: Position, opening: Opening, item: Size)
  | field(outer: Position, name: FieldName)

type Positions { numbers: Map<Step, Position> = Map(), field_names: FieldNames = Map() }

fn Positions.group(edit self, tree: Tree, side: Side) -> Map<(List<u8>, Position), List<Id>> {
  (start, line) = (side.line.body.start, tree.slice(side.line.body))
  var scan = Scan {}, spots = List<Spot>()
  for index, gap in tree.gaps(side.extent else surroundings(tree, side), side.names) {
    if index > 0 { spots.push(scan.spot()) }
    scan.read(line, gap.moved(-start), edit @field_names)
  }

  // TypeScript cuts a long type short. Elsewhere, an open brace may be around both sides.
  if side.extent is not none and scan.brackets.any(bracket => bracket.is_object) {
    for edit bracket in scan.brackets { bracket.is_closed = true }
  }

  var outers = List<Position>()
  for bracket in scan.brackets { outers.push(@number(bracket.spot, scan.brackets, outers)) }

  var groups = Map<(List<u8>, Position), List<Id>>()
  for index, name in side.names {
    position = @number(spots[index], scan.brackets, outers)
    groups.get_or_insert((copy tree.head_of(name), position), []).push(name)
  }

  groups
}

// `outers` has the position of each bracket that opened before `spot`.
fn Positions.number(edit self, spot: Spot, brackets: [Bracket], outers: [Position]) -> Position {
  if spot.bracket is some(at) and brackets[at].only_groups() { return outers[at] }

  step: Step = if spot.bracket is some(at)
      and brackets[at].is_closed
      and not brackets[at].is_prose {
    match spot.field {
      some(name) => :field(outers[at], name)
      none => :inside(outers[at], brackets[at].opening, spot.item)
    }
  } else {
    :outermost(spot.outermost_item)
  }

  next = @numbers.size
  @numbers.get_or_insert(step, next)
}

// Stops at the names before and after, so that a bracket around both sides belongs to neither.
fn surroundings(tree: Tree, side: Side) -> Span {
  Span { start, end } = tree.span_of(side.names)
  names = side.line.names
  before = names.get(names.partition_point(id => tree.nodes[id].span.start < start) - 1)
  after = names.get(names.partition_point(id => tree.nodes[id].span.start < end))
  Span {
    start: before.map(id => tree.nodes[id].span.end) else side.line.body.start,
    end: after.map(id => tree.nodes[id].span.start) else side.line.body.end,
  }
}

// A function's results aren't its parameters, though both may be in parentheses.
type Opening { closer: u8, is_result: Bool }

type Bracket {
  opening: Opening,
  spot: Spot,
  starts_with_dyn: Bool,
  is_object: Bool,
  item: Size = 0,
  field: FieldName? = none,  // that item's name, in an object
  is_closed: Bool = false,
  is_prose: Bool = false,  // as in `(value of type A)` or `{aka 'A'}`
}

// What's in `&(dyn A + 'static)` stands where it would in `&dyn A`. With a comma, that's a tuple.
fn Bracket.only_groups(self) -> Bool { @starts_with_dyn and @item == 0 }

// Where something is, until it's known whether the bracket around it is part of a type.
type Spot { bracket: Size?, item: Size, field: FieldName?, outermost_item: Size }

type Scan {
  brackets: List<Bracket> = [],
  open: List<Size> = [],
  outermost_item: Size = 0,  // javac lists arguments with no brackets or spaces, as in `int,A<B>`
}

fn Scan.spot(self) -> Spot {
  bracket = @open.last()
  Spot {
    bracket,
    item: bracket.map(at => @brackets[at].item) else 0,
    field: if bracket is some(at) { @brackets[at].field } else { none },
    outermost_item: @outermost_item,
  }
}

// Reads a part of the line that has no names.
fn Scan.read(edit self, line: [u8], gap: Span, edit field_names: FieldNames) {
  text = line[..gap.end]
  var at = gap.start
  while at < text.size {
    token = tokens.token_at(text, at, in_type: true)
    match token.kind {
      :opener => @enter(line, at)
      :closer => @leave(text[at])
      :comma => @outermost_item += 1
      :space => @outermost_item = 0
      :word | :joiner | :boundary | :other => {}
    }

    var end = token.end
    if @open.last() is some(inner) {
      edit bracket = @brackets[inner]
      if text[at] is ',' | ';' { bracket.item += 1 }
      if not bracket.is_object {
        if is_prose(text, at, token.kind) { bracket.is_prose = true }
      } else if text[at] is '{' | ',' | ';' {
        bracket.field = none
        if fields.label_of(line[end..]) is some(label) {
          next = field_names.size
          bracket.field = field_names.get_or_insert(label.name, next)
          end += label.size
        }
      }
    }

    at = end
  }
}

fn Scan.enter(edit self, text: [u8], at: Size) {
  is_result = text[..at] is [.., ')', ' '] | [.., '-' | '=', '>', ' ']
  bracket = Bracket {
    opening: Opening { closer: tokens.closer_of(text[at]), is_result },
    spot: @spot(),
    starts_with_dyn: bounds.opens_at(text, at),
    is_object: fields.starts_object(text[at..]),
  }

  @open.push(@brackets.size)
  @brackets.push(bracket)
}

fn Scan.leave(edit self, closer: u8) {
  while @open.last() is some(at) {
    wanted = @brackets[at].opening.closer

    // In `(a<b)`, the angle bracket is a comparison. Any other stray closer is just text.
    if wanted != closer and wanted != '>' { return }

    @open.truncate(@open.size - 1)
    if wanted == closer {
      @brackets[at].is_closed = true
      return
    }
  }
}

// Says whether the token at `at` is the compiler's own, and couldn't be part of a type.
fn is_prose(text: [u8], at: Size, kind: tokens.Kind) -> Bool {
  rest = text[at..]
  match kind {
    :boundary => rest[0] != 0x1b
    :word =>
      (rest.starts_with("type ") or rest.starts_with("aka ")) and not text[..at].ends_with(":")
    _ => false
  }
}
