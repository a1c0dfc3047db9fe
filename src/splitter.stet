// Divides a log into errors as its lines arrive. An error runs from its lead-in or headline to the
// start of the next one, until the build has plainly moved on, or until it reaches the limit.
import ./fill
import ./lines { Role }
import ./message
import ./stamps

// The limit on text outside any error, and on an error after its last headline, lead-in or note.
const max_lines = 1000

pub type Splitter {
  fills: Bool,          // whether the errors will be filled
  held: List<u8> = [],  // the lines of the piece that isn't finished yet
  holding: Holding = :other_text(0),
  trailing_lines: Size = 0,  // how many have come since the last headline, lead-in or note
  lead_in: Size? = none,     // where the lines begin that may turn out to belong to the next error
  last_was_progress: Bool = false,
  undecided: Undecided? = none,
}

type Holding = error | other_text(line_count: Size)

// The last line, if only the next can show whether it's source code, and its role if it isn't.
type Undecided { line: List<u8>, role: Role }

// Each is an error, or some text outside any error.
pub type Pieces = List<List<u8>>

spec fn joined(pieces: Pieces) -> [u8] { pieces.flat_map(piece => piece) }

// All that has been pushed, and isn't in a finished piece.
spec fn Splitter.unfinished(self) -> [u8] {
  if @undecided is some(last) { @held + last.line } else { @held }
}

pub fn Splitter.new(fills: Bool = false) -> Splitter { Splitter { fills } }

// Takes a line with its line break, and adds the pieces that it finishes to `finished`. There may
// be two, since it also decides the line before it. The list is the caller's, so that one can be
// reused for every line.
pub fn Splitter.push(edit self, line: [u8], edit finished: Pieces) {
  // No byte is lost, repeated or moved.
  claim joined(finished) + @unfinished() == joined(old finished) + (old self).unfinished() + line

  body = stamps.strip(line)
  @decide(edit finished, next_body: body)
  role = lines.role_of(body)
  if @depends_on_next(line, role) {
    @undecided = Undecided { line, role }
  } else {
    @add(edit finished, line, role)
  }
}

// Returns the pieces that are left at the end of the log.
pub fn Splitter.finish(take self) -> Pieces {
  claim joined(result) == (old self).unfinished()

  var finished = Pieces()
  @decide(edit finished, next_body: [])
  if not @held.is_empty() { finished.push(@held) }
  finished
}

// Says whether it matters that the next line may show this one to be source code.
fn Splitter.depends_on_next(self, line: [u8], role: Role) -> Bool {
  match role {
    :lead_in => true
    :headline => not lines.starts_with_location(stamps.strip(line))
    :note if @holding is :error => not lines.starts_with_location(stamps.strip(line))
    // Cut off from its underline, source code would be shortened or filled.
    _ => @counted_lines() == max_lines - 1
      and (not message.read(line).names().is_empty() or (@fills and fill.would_change(line)))
  }
}

// Adds the undecided line, if there is one.
fn Splitter.decide(edit self, edit finished: Pieces, next_body: [u8]) {
  claim joined(finished) + @held == joined(old finished) + (old self).unfinished()
  claim @undecided is none

  last = @undecided.take() else return
  is_underlined = lines.is_underlined_by(next_body)
  @add(edit finished, last.line, if is_underlined { :excerpt } else { last.role }, is_underlined)
}

fn Splitter.add(
  edit self,
  edit finished: Pieces,
  line: [u8],
  role: Role,
  is_underlined: Bool = false,
) {
  claim joined(finished) + @held == joined(old finished) + old @held + line

  start = @held.size
  @held.extend(line)
  own_end = @end_shown_by(role, start)
  @track_context(role, start)
  @count_line(role, start)
  if (own_end else @end_at_limit(is_underlined)) is some(end) { finished.push(@release(end)) }
}

// Finds where the piece ends, if its newest line shows that. That line begins at `start`.
fn Splitter.end_shown_by(self, role: Role, start: Size) -> Size? {
  match role {
    :headline => {
      next_error = @lead_in else start
      if next_error > 0 { next_error } else { none }
    }
    // One such line may just have landed in the middle of an error, in a parallel build.
    :progress if start == 0 or @last_was_progress => @held.size
    :note | :detail if start == 0 and not stamps.strip(@held).any(byte => byte is '<' | '[') =>
      @held.size
    :lead_in | :excerpt | :label | :progress | :note | :detail => none
  }
}

// Remembers what `end_shown_by` will need to know about the lines before the next one.
fn Splitter.track_context(edit self, role: Role, start: Size) {
  @last_was_progress = role is :progress
  @lead_in = match role {
    :lead_in => @lead_in else start
    :excerpt | :label | :progress => @lead_in
    :headline | :note | :detail => none
  }
}

// Trailing lines are counted in other text too, since a lead-in there may come to begin an error.
fn Splitter.count_line(edit self, role: Role, start: Size) {
  @trailing_lines = if role is :headline | :lead_in | :note { 0 } else { @trailing_lines + 1 }
  if start == 0 and role is :headline | :lead_in {
    @holding = :error
  } else if @holding is :other_text(count) {
    @holding = :other_text(count + 1)
  }
}

fn Splitter.counted_lines(self) -> Size {
  match @holding {
    :error => @trailing_lines
    :other_text(count) => count
  }
}

// Finds where the piece ends, if it has reached the limit. Source code waits for its underline.
fn Splitter.end_at_limit(self, is_underlined: Bool) -> Size? {
  if @counted_lines() < max_lines or is_underlined { return none }

  match @holding {
    :error => @held.size
    // It stops short of a lead-in, whose headline may be still to come.
    :other_text(_) => @lead_in else @held.size
  }
}

// Returns the first `size` bytes that are held. Any that are left begin an error.
fn Splitter.release(edit self, size: Size) -> List<u8> {
  claim result + @held == old @held

  rest = @held.split_off(size)
  @holding = if rest.is_empty() { :other_text(0) } else { :error }
  if @lead_in is not none {
    @lead_in = if rest.is_empty() { none } else { 0 }
  }

  replace(edit @held, rest)
}
