// typetrim [FILE]
//
// Copies a build log to standard output, an error at a time, with its type names shortened.
import cli
import io
import ./shorten
import ./splitter { Splitter }

// Shortens the nested type names in a compiler's errors.
data Options {
  file: cli.FileOrDash?,  // the build log, or standard input if there's none
}

Options is cli.Cli { file as "FILE" }

// A Reader's own lines would lose their endings, which have to come out as they went in.
fn each_whole_line(edit input: io.Reader, handle: fn([u8]) fails io.Error) {
  var line = List<u8>()
  while input.next() is some(chunk) {
    for part in chunk.split_inclusive('\n') {
      line.extend(part)
      if part.ends_with("\n") {
        handle(line)
        line.clear()
      }
    }
  }

  if not line.is_empty() { handle(line) }
}

fn filter(take input: io.Reader) {
  var errors = Splitter.new()
  io.with_stdout(print => {
    each_whole_line(edit input, line => {
      finished = errors.push(line)
      if not finished.is_empty() { print(shorten.error(finished)) }
    })

    print(shorten.error(errors.held))
  })
}

fn main() -> u8 {
  options = cli.read<Options>("typetrim") catch e { return cli.report(e) }
  filter(io.reader_or_stdin(options.file?.path())) catch e { return io.report(2, "typetrim: {e}") }

  0
}
