// Lines up the two sides of each comparison, to find what they share and where they differ.
import ./bounds
import ./comparisons { Comparison }
import ./fields
import ./partners
import ./placeholders
import ./tokens
import ./tree { Id, Tree }
import ./unaligned
import ./view { Run, View }

// The innermost name that a difference is in, and which of its arguments, counting from 0.
pub data Place { name: Id, argument: Size }

// One side may be empty, if the other has more arguments.
pub data Difference { place: Place, left: List<Id>, right: List<Id>, line: Size }

// What lining up found. A bound that just one side has isn't among the differences.
type Findings { differences: List<Difference> = [], lone_bounds: List<Difference> = [] }

pub type Contrast {
  pub readonly view: View = View.new(),
  pub readonly differences: List<Difference> = [],
  reported: Set<Summary> = Set(),
}

// What a difference says, apart from spacing.
type Summary { head: List<u8>, argument: Size, left: List<Id>, right: List<Id> }

type Pair { left: Id, right: Id, place: Place, is_in_lone_bound: Bool = false }

pub fn of(edit tree: Tree, found: [Comparison]) -> Contrast {
  var contrast = Contrast {}
  for comparison in found {
    Findings { differences, lone_bounds } =
      contrast.line_up(edit tree, comparison.partners, comparison.last_line)
    only_bounds_differ = differences.is_empty()
      and not lone_bounds.is_empty()
      and not differ_beyond_bounds(tree, comparison)
    for difference in if only_bounds_differ { lone_bounds } else { differences } {
      contrast.report(tree, difference)
    }

    contrast.open_without_partners(edit tree, comparison)
  }

  contrast
}

// A guess may be wrong, so the differences that it leads to stay in view, but aren't named.
fn Contrast.open_without_partners(edit self, edit tree: Tree, comparison: Comparison) {
  guesses = partners.guess(tree, comparison.left, comparison.right, comparison.partners)
  _ = @line_up(edit tree, guesses.by_head, comparison.last_line)

  // Names with different heads differ at the very start, but may still share their contents.
  unaligned.keep_outermost(edit @view, tree, guesses.other_lefts, guesses.other_rights)
  for (left, right) in guesses.by_arguments {
    unaligned.keep_by_position(
      edit @view,
      tree,
      tree.nodes[left].children,
      tree.nodes[right].children,
    )
  }
}

// Takes pairs of names with the same head, keeps their differences in view, and returns them.
fn Contrast.line_up(edit self, edit tree: Tree, names: [(Id, Id)], line: Size) -> Findings {
  var found = Findings {}
  var waiting = names.reversed()
    .map(((left, right)) => Pair { left, right, place: Place { name: left, argument: 0 } })
  while waiting.pop() is some(next) {
    if tree.have_same_shape(next.left, next.right) {
      @view.share(tree, next.left)
      continue
    }

    has_lone_bound = bounds.is_one_sided(tree, next.left, next.right)
    pair = if has_lone_bound { @without_bounds(edit tree, next) } else { next }
    if have_same_outline(tree, pair.left, pair.right)
        and not fields.are_out_of_step(tree, pair.left, pair.right) {
      waiting.append(@open_in_step(edit tree, pair).reversed())
      if has_lone_bound and not next.is_in_lone_bound {
        found.lone_bounds.push(pair.as_difference(line))
      }
    } else {
      difference = @open_difference(edit tree, pair, line)
      if not is_explained(tree.text_across(difference.left), tree.text_across(difference.right)) {
        found.differences.push(difference)
      }
    }
  }

  found
}

fn Pair.as_difference(self, line: Size) -> Difference {
  Difference { place: @place, left: [@left], right: [@right], line }
}

// Makes a phrase for each side, with the same text, and the children that it would have with no
// bounds.
fn Contrast.without_bounds(edit self, edit tree: Tree, pair: Pair) -> Pair {
  lefts = bounds.look_past(edit @view, tree, pair.left)
  rights = bounds.look_past(edit @view, tree, pair.right)
  Pair {
    left: tree.add_phrase(tree.nodes[pair.left].span, lefts),
    right: tree.add_phrase(tree.nodes[pair.right].span, rights),
    place: pair.place,
    is_in_lone_bound: true,
  }
}

fn is_explained(left: [u8], right: [u8]) -> Bool {
  placeholders.may_explain(bounds.blanked(left).trim(), bounds.blanked(right).trim())
}

// This also sees a difference that no name is around, as in `fn(A<x>) -> u8` and `fn(A<x>) -> u16`.
fn differ_beyond_bounds(tree: Tree, comparison: Comparison) -> Bool {
  (left, right) = (tree.slice(comparison.texts.0), tree.slice(comparison.texts.1))
  tokens.of_type(bounds.blanked(left)) != tokens.of_type(bounds.blanked(right))
    and not is_explained(left, right)
}

// A type can repeat a difference, and a note can repeat a comparison, but one account is enough.
fn Contrast.report(edit self, tree: Tree, take difference: Difference) {
  summary = Summary {
    head: tree.head_of(difference.place.name),
    argument: difference.place.argument,
    left: difference.left.map(id => tree.nodes[id].shape),
    right: difference.right.map(id => tree.nodes[id].shape),
  }

  if @reported.has(summary) { return }

  @reported.add(summary)
  @differences.push(difference)
}

// Says whether two nodes have the same text around the same number of children.
fn have_same_outline(tree: Tree, left: Id, right: Id) -> Bool {
  (lefts, rights) = (outline(tree, left), outline(tree, right))
  lefts.map(gap => tokens.of_type(gap)) == rights.map(gap => tokens.of_type(gap))
}

fn outline(tree: Tree, id: Id) -> List<List<u8>> {
  node = tree.nodes[id]
  tree.gaps(node.span, node.children).map(gap => {
    if node.kind is :phrase { bounds.blanked(tree.slice(gap)) } else { copy tree.slice(gap) }
  })
}

// Opens two nodes with the same outline, and returns the pairs of their children that differ.
fn Contrast.open_in_step(edit self, edit tree: Tree, pair: Pair) -> List<Pair> {
  lefts = copy tree.nodes[pair.left].children
  rights = copy tree.nodes[pair.right].children
  is_name = tree.nodes[pair.left].kind is :name

  var differing = List<Pair>(), runs = List<Run>(), start = 0
  for argument, left in lefts {
    if tree.have_same_shape(left, rights[argument]) { continue }

    place = if is_name { Place { name: pair.left, argument } } else { pair.place }
    differing.push(Pair { ..pair, left, right: rights[argument], place })
    runs.push(Run { start, end: argument })
    start = argument + 1
  }

  runs.push(Run { start, end: lefts.size })
  @view.keep_and_share(edit tree, pair.left, runs)
  @view.keep_and_share(edit tree, pair.right, runs)
  differing
}

// Handles two nodes that can't be lined up. If they only differ in how many arguments they have,
// the difference is what's left between the arguments that they begin and end with. Objects are
// quoted whole, since what is left of them may be different fields.
fn Contrast.open_difference(edit self, edit tree: Tree, pair: Pair, line: Size) -> Difference {
  head = tree.head_of(pair.left)
  var difference = Difference { place: pair.place, left: [pair.left], right: [pair.right], line }
  if not head.is_empty() and head == tree.head_of(pair.right) {
    lefts = copy tree.nodes[pair.left].children
    rights = copy tree.nodes[pair.right].children
    (before, after): (Size, Size) = if fields.are_out_of_step(tree, pair.left, pair.right) {
      (0, 0)
    } else {
      common_ends(tree, lefts, rights)
    }

    for (id, count) in [(pair.left, lefts.size), (pair.right, rights.size)] {
      @view.keep_and_share(edit tree, id, [
        Run { start: 0, end: before },
        Run { start: count - after, end: count },
      ])
    }

    difference.left = lefts[before..lefts.size - after]
    difference.right = rights[before..rights.size - after]
    if tree.nodes[pair.left].kind is :name {
      difference.place = Place { name: pair.left, argument: before }
    }
  }

  unaligned.keep_mismatches(edit @view, tree, difference.left, difference.right)
  difference
}

fn common_ends(tree: Tree, lefts: [Id], rights: [Id]) -> (Size, Size) {
  before = common_count(tree, lefts, rights)
  (before, common_count(tree, lefts[before..].reversed(), rights[before..].reversed()))
}

fn common_count(tree: Tree, lefts: [Id], rights: [Id]) -> Size {
  var count = 0
  while count < min(lefts.size, rights.size) and tree.have_same_shape(lefts[count], rights[count]) {
    count += 1
  }

  count
}
