// The command: it reads the handout and the sources that it names, and writes the result.
import cli
import io
import system
import ./filling { Rejected, Unreadable }

const exit_mistakes: u8 = 1
const exit_bad_input: u8 = 2
const exit_output_lost: u8 = 3

// Fills a Markdown handout with marked regions of source files.
data Options {
  handout: cli.File,  // the Markdown file to fill
  sources: cli.File,  // the folder that has the source files
  out: cli.File?,     // save the filled handout here, in place of printing it
  solutions: Bool,    // make the instructor's edition, in place of the students'
  check: Bool,        // write nothing; with --out, also fail if that file is out of date
}

Options is cli.Cli {
  handout as "HANDOUT", sources as "SOURCES", out as "-o --out FILE"
}

fn is_output(options: Options, input: Path) -> Bool {
  options.out is some(out) and io.is_same_file(out.path(), input)
}

// A handout can only name files in the folder. Each has one spelling, which its callouts rely on.
fn read_source(options: Options, file: Str) -> List<u8> {
  path = options.sources.path().inside(file)
    else fail Unreadable { reason: "name it from the sources folder, without . or .." }
  {
    contents = io.read(path)
    if is_output(options, path) { fail Unreadable { reason: "--out would overwrite it" } }
    contents
  } catch io.Error(e) {
    fail Unreadable { reason: e.unquoted() }
  }
}

fn report(exit_code: u8, message: Str) -> u8 {
  io.report(exit_code, "excerpts: {system.unquoted_line(message)}")
}

fn write(options: Options, filled: Str) -> u8 {
  io.save_or_print(options.out?.path(), add => add(filled)) catch e {
    return report(exit_output_lost, "can't write the handout: {e.unquoted()}")
  }

  0
}

// With no --out, there's nothing that could be out of date.
fn compare(options: Options, filled: Str) -> u8 {
  out = options.out else return 0
  saved = io.read(out.path()) catch io.Error { reason: :missing, .. } {
    return report(exit_mistakes, "{out.text()} hasn't been made yet")
  }

  if saved == filled.bytes { 0 } else { report(exit_mistakes, "{out.text()} is out of date") }
}

fn run(options: Options) -> u8 {
  // Only a handout that has passed every check is written, and --check never writes.
  claim before write(_, text) {
    last filling.fill returned checked
      and text == if options.solutions { checked.instructors } else { checked.students }
  }

  claim if options.check { write never called }
  claim never uses files except [files.read, write]

  handout = io.read(options.handout.path())
  if is_output(options, options.handout.path()) {
    return report(exit_bad_input, "--out would overwrite the handout")
  }

  filled = filling.fill(
    options.handout.text(),
    handout,
    file => read_source(options, file),
  ) catch e {
    for problem in e.problems { io.print_error(problem) }
    return exit_mistakes
  }

  text = if options.solutions { filled.instructors } else { filled.students }
  if options.check { compare(options, text) } else { write(options, text) }
}

fn main() -> u8 {
  options = cli.read<Options>("excerpts") catch e { return cli.report(e) }
  run(options) catch e { report(exit_bad_input, e.unquoted()) }
}
