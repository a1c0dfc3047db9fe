// Divides a log into errors as its lines arrive. An error runs from its lead-in or headline to the
// start of the next one, until the build has plainly moved on, or until it reaches the limit.
import ./fill
import ./lines { Role }
import ./message
import ./stamps

// The limit on text outside any error, and on an error after its last headline, lead-in or note.
const max_lines = 1000

pub type Splitter {
  fills: Bool,  // whether the errors will be filled
  held: List<u8> = [],
  undecided: List<u8> = [],  // the last line, if only the next can show whether it's source code
  undecided_role: Role = :detail,  // what that line is if it isn't
  lead_in: Size? = none,  // where the lines begin that may turn out to belong to the next error
  last_was_progress: Bool = false,
  outside_lines: Size? = 0,  // how many lines are held, or none if they're an error
  trailing_lines: Size = 0,  // how many have come since the last headline, lead-in or note
}

pub fn Splitter.new(fills: Bool = false) -> Splitter { Splitter { fills } }

// Takes a line with its line break, and returns the errors that it completes. Either may be empty.
pub fn Splitter.push(edit self, line: [u8]) -> [List<u8>; 2] {
  // No byte is lost, repeated or moved.
  claim result[0] + result[1] + @held + @undecided == old @held + old @undecided + line

  body = stamps.strip(line)
  first = @decide(next_body: body)
  role = lines.role_of(body)
  if @depends_on_next(line, role) {
    @undecided.extend(line)
    @undecided_role = role
    return [first, []]
  }

  [first, @add(line, role)]
}

// Returns the errors that are left at the end of the log.
pub fn Splitter.finish(take self) -> [List<u8>; 2] {
  claim result[0] + result[1] == old @held + old @undecided

  first = @decide(next_body: [])
  [first, @held]
}

fn Splitter.counted_lines(self) -> Size { @outside_lines else @trailing_lines }

// Says whether it matters that the next line may show this one to be source code.
fn Splitter.depends_on_next(self, line: [u8], role: Role) -> Bool {
  match role {
    :lead_in => true
    :headline => not lines.starts_with_location(stamps.strip(line))
    :note if @outside_lines is none => not lines.starts_with_location(stamps.strip(line))
    // Cut off from its underline, source code would be shortened or filled.
    _ => @counted_lines() == max_lines - 1
      and (not message.read(line).names().is_empty() or (@fills and fill.would_change(line)))
  }
}

fn Splitter.decide(edit self, next_body: [u8]) -> List<u8> {
  claim result + @held == old @held + old @undecided and @undecided.is_empty()

  if @undecided.is_empty() { return [] }
  line = replace(edit @undecided, [])
  is_underlined = lines.is_underlined_by(next_body)
  @add(line, if is_underlined { :excerpt } else { @undecided_role }, is_underlined)
}

fn Splitter.add(edit self, line: [u8], role: Role, is_underlined: Bool = false) -> List<u8> {
  claim result + @held == old @held + line

  start = @held.size
  @held.extend(line)
  finished_size = match role {
    :headline => @lead_in else start
    // One such line may just have landed in the middle of an error, in a parallel build.
    :progress if start == 0 or @last_was_progress => @held.size
    :note | :detail if start == 0 and not stamps.strip(line).any(byte => byte is '<' | '[') =>
      @held.size
    :lead_in | :excerpt | :label | :progress | :note | :detail => 0
  }

  @last_was_progress = role is :progress
  @lead_in = match role {
    :lead_in => @lead_in else start
    :excerpt | :label | :progress if finished_size == 0 => @lead_in
    _ => none
  }

  begins_error = start == 0 and role is :headline | :lead_in
  @outside_lines = if begins_error { none } else { @outside_lines.map(count => count + 1) }
  @trailing_lines = if role is :headline | :lead_in | :note { 0 } else { @trailing_lines + 1 }

  if finished_size > 0 { return @release(finished_size) }
  if @counted_lines() < max_lines or is_underlined { return [] }

  // Text outside any error stops short of a lead-in, whose headline may be still to come.
  @release(if @outside_lines is not none and @lead_in is some(at) { at } else { @held.size })
}

// Returns the first `size` bytes that are held. Any that are left begin an error.
fn Splitter.release(edit self, size: Size) -> List<u8> {
  claim result + @held == old @held

  rest = @held.split_off(size)
  @outside_lines = if rest.is_empty() { 0 } else { none }
  if @lead_in is not none {
    @lead_in = if rest.is_empty() { none } else { 0 }
  }

  replace(edit @held, rest)
}
