// Divides a log into errors as its lines arrive. An error runs from its lead-in or headline to the
// start of the next one, or until the build has plainly moved on.
import ./lines

pub type Splitter {
  pub readonly held: List<u8> = [],
  lead_in: Size? = none,  // where the lines begin that may turn out to belong to the next error
  last_was_progress: Bool = false,
}

pub fn Splitter.new() -> Splitter { Splitter {} }

// Takes a line with its line break, and returns the text that it completes, which may be empty.
pub fn Splitter.push(edit self, line: [u8]) -> List<u8> {
  // No byte is lost, repeated or moved.
  claim result + @held == old @held + line

  role = lines.role_of(line)
  start = @held.size
  @held.extend(line)
  finished_size = match role {
    :headline => @lead_in else start
    // One such line may just have landed in the middle of an error, in a parallel build.
    :progress if start == 0 or @last_was_progress => @held.size
    :detail if start == 0 and not line.any(byte => byte is '<' | '[') => @held.size
    :lead_in | :excerpt | :label | :progress | :detail => 0
  }

  @last_was_progress = role is :progress
  @lead_in = match role {
    :lead_in => @lead_in else start
    :excerpt | :label | :progress if finished_size == 0 => @lead_in
    _ => none
  }

  if finished_size == 0 { return [] }
  rest = @held.split_off(finished_size)
  replace(edit @held, rest)
}
