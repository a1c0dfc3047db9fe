// Divides a log into errors as its lines arrive. An error runs from its lead-in or headline to the
// start of the next one, or until the build has plainly moved on.
import ./lines { Role }
import ./stamps

pub type Splitter {
  held: List<u8> = [],
  undecided: List<u8> = [],  // the last line, if only the next can show whether it's source code
  lead_in: Size? = none,     // where the lines begin that may turn out to belong to the next error
  last_was_progress: Bool = false,
}

pub fn Splitter.new() -> Splitter { Splitter {} }

// Takes a line with its line break, and returns the errors that it completes. Either may be empty.
pub fn Splitter.push(edit self, line: [u8]) -> [List<u8>; 2] {
  // No byte is lost, repeated or moved.
  claim result[0] + result[1] + @held + @undecided == old @held + old @undecided + line

  body = stamps.strip(line)
  first = @decide(next_body: body)
  role = lines.role_of(body)
  if role is :lead_in or (role is :headline and not lines.starts_with_location(body)) {
    @undecided.extend(line)
    return [first, []]
  }

  [first, @add(line, role)]
}

// Returns the errors that are left at the end of the log.
pub fn Splitter.finish(take self) -> [List<u8>; 2] {
  claim result[0] + result[1] == old @held + old @undecided

  first = @decide(next_body: [])
  [first, @held]
}

fn Splitter.decide(edit self, next_body: [u8]) -> List<u8> {
  claim result + @held == old @held + old @undecided and @undecided.is_empty()

  if @undecided.is_empty() { return [] }
  line = replace(edit @undecided, [])
  @add(line, lines.role_before(stamps.strip(line), next_body))
}

fn Splitter.add(edit self, line: [u8], role: Role) -> List<u8> {
  claim result + @held == old @held + line

  start = @held.size
  @held.extend(line)
  finished_size = match role {
    :headline => @lead_in else start
    // One such line may just have landed in the middle of an error, in a parallel build.
    :progress if start == 0 or @last_was_progress => @held.size
    :detail if start == 0 and not stamps.strip(line).any(byte => byte is '<' | '[') => @held.size
    :lead_in | :excerpt | :label | :progress | :detail => 0
  }

  @last_was_progress = role is :progress
  @lead_in = match role {
    :lead_in => @lead_in else start
    :excerpt | :label | :progress if finished_size == 0 => @lead_in
    _ => none
  }

  if finished_size == 0 { return [] }
  rest = @held.split_off(finished_size)
  replace(edit @held, rest)
}
