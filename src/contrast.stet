// Lines up the two sides of each comparison, to find what they share and where they differ.
//
// It starts from each pair of partners, and steps into a pair for as long as its two nodes are in
// step. Where they aren't, that's a difference. Every node on the way there is kept in view, and
// what's the same on both sides is shared.
import ./comparisons { Comparison }
import ./fields
import ./lone_bounds { LoneBounds }
import ./pairs { Pair, Place }
import ./partners
import ./placeholders
import ./tree { Id, Tree }
import ./unaligned
import ./view { Run, View }

// One side may be empty, if the other has more arguments.
pub data Difference { place: Place, left: List<Id>, right: List<Id>, line: Size }

pub type Contrast {
  pub readonly view: View = View.new(),
  pub readonly differences: List<Difference> = [],
  reported: Set<Summary> = Set(),
}

// What a difference says, apart from spacing.
type Summary { head: List<u8>, argument: Size, left: List<Id>, right: List<Id> }

pub fn of(edit tree: Tree, found: [Comparison]) -> Contrast {
  var contrast = Contrast {}
  for comparison in found {
    contrast.compare_partners(edit tree, comparison)
    contrast.compare_the_rest(edit tree, comparison)
  }

  contrast
}

fn Contrast.compare_partners(edit self, edit tree: Tree, comparison: Comparison) {
  line = comparison.last_line
  Findings { differences, lone } = line_up(edit @view, edit tree, comparison.partners, line)
  for difference in differences { @report(tree, difference) }
  if differences.is_empty() {
    for pair in lone.to_name(tree, comparison) { @report(tree, whole_difference(pair, line)) }
  }
}

// A guess may be wrong, so the differences that it leads to stay in view, but aren't named.
fn Contrast.compare_the_rest(edit self, edit tree: Tree, comparison: Comparison) {
  guesses = partners.guess(tree, comparison.left, comparison.right, comparison.partners)
  _ = line_up(edit @view, edit tree, guesses.by_head, comparison.last_line)

  // Names with different heads differ at the very start, but may still share their contents.
  unaligned.keep_outermost(edit @view, tree, guesses.other_lefts, guesses.other_rights)
  for (left, right) in guesses.by_arguments {
    (lefts, rights) = (tree.nodes[left].children, tree.nodes[right].children)
    unaligned.keep_by_position(edit @view, tree, lefts, rights)
  }
}

// A type can repeat a difference, and a note can repeat a comparison, but one account is enough.
fn Contrast.report(edit self, tree: Tree, take difference: Difference) {
  summary = Summary {
    head: tree.head_of(difference.place.name),
    argument: difference.place.argument,
    left: difference.left.map(id => tree.nodes[id].shape),
    right: difference.right.map(id => tree.nodes[id].shape),
  }

  if @reported.has(summary) { return }

  @reported.add(summary)
  @differences.push(difference)
}

type Findings { differences: List<Difference>, lone: LoneBounds }

// Takes pairs of names with the same head, keeps their differences in view, and returns them.
fn line_up(edit view: View, edit tree: Tree, names: [(Id, Id)], line: Size) -> Findings {
  var differences = List<Difference>(), lone = LoneBounds.new()
  var waiting = names.reversed()
    .map(((left, right)) => Pair { left, right, place: Place { name: left, argument: 0 } })
  while waiting.pop() is some(next) {
    if tree.have_same_shape(next.left, next.right) {
      view.share(tree, next.left)
      continue
    }

    pair = lone.set_aside(edit view, edit tree, next)
    if pair.is_in_step(tree) {
      waiting.append(step_into(edit view, edit tree, pair).reversed())
      continue
    }

    difference = narrowed_difference(edit view, edit tree, pair, line)
    unaligned.keep_mismatches(edit view, tree, difference.left, difference.right)
    (left, right) = (tree.text_across(difference.left), tree.text_across(difference.right))
    if not placeholders.may_explain(left, right) { differences.push(difference) }
  }

  Findings { differences, lone }
}

// Takes two nodes that are in step, and returns the pairs of their children that differ.
fn step_into(edit view: View, edit tree: Tree, pair: Pair) -> List<Pair> {
  lefts = copy tree.nodes[pair.left].children
  rights = copy tree.nodes[pair.right].children
  is_name = tree.nodes[pair.left].kind is :name

  var differing = List<Pair>(), runs = List<Run>(), start = 0
  for argument, left in lefts {
    if tree.have_same_shape(left, rights[argument]) { continue }

    place = if is_name { Place { name: pair.left, argument } } else { pair.place }
    differing.push(Pair { left, right: rights[argument], place })
    runs.push(Run { start, end: argument })
    start = argument + 1
  }

  runs.push(Run { start, end: lefts.size })
  view.keep_and_share(edit tree, pair.left, runs)
  view.keep_and_share(edit tree, pair.right, runs)
  differing
}

fn whole_difference(pair: Pair, line: Size) -> Difference {
  Difference { place: pair.place, left: [pair.left], right: [pair.right], line }
}

// Takes two nodes that aren't in step. If they have the same head, the difference is what's left
// between the arguments that they both begin and end with. Objects are quoted whole, since what is
// left of them may be different fields.
fn narrowed_difference(edit view: View, edit tree: Tree, pair: Pair, line: Size) -> Difference {
  head = tree.head_of(pair.left)
  if head.is_empty() or head != tree.head_of(pair.right) { return whole_difference(pair, line) }

  lefts = copy tree.nodes[pair.left].children
  rights = copy tree.nodes[pair.right].children
  (before, after): (Size, Size) = if fields.are_out_of_step(tree, pair.left, pair.right) {
    (0, 0)
  } else {
    common_ends(tree, lefts, rights)
  }

  for (id, count) in [(pair.left, lefts.size), (pair.right, rights.size)] {
    runs = [Run { start: 0, end: before }, Run { start: count - after, end: count }]
    view.keep_and_share(edit tree, id, runs)
  }

  is_name = tree.nodes[pair.left].kind is :name
  Difference {
    place: if is_name { Place { name: pair.left, argument: before } } else { pair.place },
    left: lefts[before..lefts.size - after],
    right: rights[before..rights.size - after],
    line,
  }
}

fn common_ends(tree: Tree, lefts: [Id], rights: [Id]) -> (Size, Size) {
  before = common_count(tree, lefts, rights)
  (before, common_count(tree, lefts[before..].reversed(), rights[before..].reversed()))
}

fn common_count(tree: Tree, lefts: [Id], rights: [Id]) -> Size {
  var count = 0
  while count < min(lefts.size, rights.size) and tree.have_same_shape(lefts[count], rights[count]) {
    count += 1
  }

  count
}
