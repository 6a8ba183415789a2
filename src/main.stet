// The command: it reads the handout and the sources that it names, and writes the result.
import cli
import io
import system
import ./filling { Rejected, Unreadable }

const exit_mistakes: u8 = 1
const exit_bad_input: u8 = 2
const exit_output_lost: u8 = 3

// Fills a Markdown handout with marked regions of source files.
data Options {
  handout: cli.File,  // the Markdown file to fill
  sources: cli.File,  // the folder that has the source files
}

Options is cli.Cli { handout as "HANDOUT", sources as "SOURCES" }

// A handout can only name files in the folder. Each has one spelling, which its callouts rely on.
fn read_source(options: Options, file: Str) -> List<u8> {
  path = options.sources.path().inside(file)
    else fail Unreadable { reason: "name it from the sources folder, without . or .." }
  io.read(path) catch e { fail Unreadable { reason: e.unquoted() } }
}

fn report(exit_code: u8, message: Str) -> u8 {
  io.report(exit_code, "excerpts: {system.unquoted_line(message)}")
}

fn run(options: Options) -> u8 {
  handout = io.read(options.handout.path()) catch e { return report(exit_bad_input, e.unquoted()) }
  filled = filling.fill(
    options.handout.text(),
    handout,
    file => read_source(options, file),
  ) catch e {
    for problem in e.problems { io.print_error(problem) }
    return exit_mistakes
  }

  io.with_stdout(add => add(filled)) catch e {
    return report(exit_output_lost, "can't write the handout: {e.unquoted()}")
  }

  0
}

fn main() -> u8 {
  options = cli.read<Options>("excerpts") catch e { return cli.report(e) }
  run(options)
}
