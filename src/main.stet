// typetrim [--defaults TABLE]... [--fill] [FILE]
//
// Copies a build log to standard output, an error at a time, with its type names shortened.
import cli
import io
import ./defaults { Table }
import ./fill
import ./shorten
import ./splitter { Splitter }

// Shortens the nested type names in a compiler's errors.
data Options {
  defaults: List<cli.File>,  // remove the default arguments that TABLE lists
  fill: Bool,                // put the values of GCC's [with ...] clauses into their signatures
  file: cli.FileOrDash?,     // the build log, or standard input if there's none
}

Options is cli.Cli {
  defaults as "-d --defaults TABLE", fill as "-f --fill", file as "FILE"
}

// A Reader's own lines would lose their endings, which have to come out as they went in.
fn each_whole_line(edit input: io.Reader, handle: fn([u8]) fails io.Error) {
  var line = List<u8>()
  while input.next() is some(chunk) {
    for part in chunk.split_inclusive('\n') {
      line.extend(part)
      if part.ends_with("\n") {
        handle(line)
        line.clear()
      }
    }
  }

  if not line.is_empty() { handle(line) }
}

fn rewritten(error: [u8], known: Table, fills: Bool) -> List<u8> {
  if fills { shorten.error(fill.error(error, known), known) } else { shorten.error(error, known) }
}

fn filter(take input: io.Reader, known: Table, fills: Bool) {
  io.with_stdout(print => {
    var errors = Splitter.new(fills)
    each_whole_line(edit input, line => {
      for finished in errors.push(line) {
        if not finished.is_empty() { print(rewritten(finished, known, fills)) }
      }
    })

    for finished in errors.finish() { print(rewritten(finished, known, fills)) }
  })
}

fn main() -> u8 {
  options = cli.read<Options>("typetrim") catch e { return cli.report(e) }

  var known = Table.new()
  for file in options.defaults {
    text = io.reader(file.path()).read_all() catch e { return io.report(2, "typetrim: {e}") }
    known.add_lines(text) catch bad {
      return io.report(2, "typetrim: {file}:{bad.number}: {bad.problem.message}")
    }
  }

  filter(io.reader_or_stdin(options.file?.path()), known, options.fill) catch e {
    return io.report(2, "typetrim: {e}")
  }

  0
}
