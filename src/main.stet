// typetrim [--defaults TABLE]... [--fill] [--strip PREFIX]... [FILE]
//
// Copies a build log to standard output, an error at a time, with its type names shortened.
import cli
import io
import ./defaults { Table }
import ./fill
import ./prefixes
import ./shorten
import ./splitter { Pieces, Splitter }

// Shortens the nested type names in a compiler's errors.
data Options {
  defaults: List<cli.File>,  // remove the default arguments that TABLE lists
  fill: Bool,                // put the values of GCC's [with ...] clauses into their signatures
  strip: List<Text>,         // remove PREFIX, such as std:: or java.util., from bracketed names
  file: cli.FileOrDash?,     // the build log, or standard input if there's none
}

Options is cli.Cli {
  defaults as "-d --defaults TABLE",
  fill as "-f --fill",
  strip as "-s --strip PREFIX",
  file as "FILE"
}

// A Reader's own lines would lose their endings, which have to come out as they went in.
fn each_whole_line(edit input: io.Reader, handle: fn([u8]) fails io.Error) {
  var line = List<u8>()
  while input.next() is some(chunk) {
    for part in chunk.split_inclusive('\n') {
      line.extend(part)
      if part.ends_with("\n") {
        handle(line)
        line.clear()
      }
    }
  }

  if not line.is_empty() { handle(line) }
}

fn rewritten(error: [u8], known: Table, options: Options) -> List<u8> {
  if options.fill {
    shorten.error(fill.error(error, known), known, options.strip)
  } else {
    shorten.error(error, known, options.strip)
  }
}

fn filter(take input: io.Reader, known: Table, options: Options) {
  io.with_stdout(print => {
    var errors = Splitter.new(options.fill), finished = Pieces()
    each_whole_line(edit input, line => {
      errors.push(line, edit finished)
      for error in finished { print(rewritten(error, known, options)) }
      finished.clear()
    })

    for error in errors.finish() { print(rewritten(error, known, options)) }
  })
}

fn main() -> u8 {
  options = cli.read<Options>("typetrim") catch e { return cli.report(e) }
  if options.strip.first_where(prefix => not prefixes.is_valid(prefix)) is some(wrong) {
    return cli.report(
      cli.invalid("typetrim", "--strip takes a prefix such as std:: or java.util., not {wrong}")
    )
  }

  var known = Table.new()
  for file in options.defaults {
    text = io.reader(file.path()).read_all() catch e { return io.report(2, "typetrim: {e}") }
    known.add_lines(text) catch bad {
      return io.report(2, "typetrim: {file}:{bad.number}: {bad.problem.message}")
    }
  }

  filter(io.reader_or_stdin(options.file?.path()), known, options) catch e {
    return io.report(2, "typetrim: {e}")
  }

  0
}
