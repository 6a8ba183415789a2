// The command: it reads a handout and the sources that it names, or just one source for a starter,
// and writes the result.
import cli
import io
import system
import ./filling { Rejected, Unreadable }
import ./sources
import ./starters

const exit_mistakes: u8 = 1
const exit_bad_input: u8 = 2
const exit_output_lost: u8 = 3

// Fills a Markdown handout with marked regions of source files.
data Options {
  handout: cli.File?,  // the Markdown file to fill, unless there is a --starter
  sources: cli.File,   // the folder that has the source files
  out: cli.File?,      // save the result here, in place of printing it
  solutions: Bool,     // make the instructor's edition, in place of the students'
  starter: Text?,      // make the students' copy of this source, in place of a handout
  check: Bool,         // write nothing; with --out, also fail if that file is out of date
}
  where (handout is none) != (starter is none),
    "expected HANDOUT SOURCES, or --starter FILE SOURCES",
    starter is none or not solutions, "a starter has no solutions, so leave out --solutions"

Options is cli.Cli {
  handout as "HANDOUT", sources as "SOURCES", out as "-o --out FILE", starter as "--starter FILE"
}

fn is_output(options: Options, input: Path) -> Bool {
  options.out is some(out) and io.is_same_file(out.path(), input)
}

// A handout can only name files in the folder. Each has one spelling, which its callouts rely on.
fn read_source(options: Options, file: Str) -> List<u8> {
  path = options.sources.path().inside(file)
    else fail Unreadable { reason: "name it from the sources folder, without . or .." }
  {
    contents = io.read(path)
    if is_output(options, path) { fail Unreadable { reason: "--out would overwrite it" } }
    contents
  } catch io.Error(e) {
    fail Unreadable { reason: e.unquoted() }
  }
}

fn report(exit_code: u8, message: Str) -> u8 {
  io.report(exit_code, "excerpts: {system.unquoted_line(message)}")
}

fn write(options: Options, filled: Str) -> u8 {
  io.save_or_print(options.out?.path(), add => add(filled)) catch e {
    what = if options.starter is none { "handout" } else { "starter" }
    return report(exit_output_lost, "can't write the {what}: {e.unquoted()}")
  }

  0
}

// With no --out, there's nothing that could be out of date.
fn compare(options: Options, filled: Str) -> u8 {
  out = options.out else return 0
  saved = io.read(out.path()) catch io.Error { reason: :missing, .. } {
    return report(exit_mistakes, "{out.text()} hasn't been made yet")
  }

  if saved == filled.bytes { 0 } else { report(exit_mistakes, "{out.text()} is out of date") }
}

fn run_handout(options: Options, handout: cli.File) -> u8 {
  // Only a handout that has passed every check is written, and --check never writes.
  claim before write(_, text) {
    last filling.fill returned checked
      and text == if options.solutions { checked.instructors } else { checked.students }
  }

  claim if options.check { write never called }
  claim never uses files except [files.read, write]

  contents = io.read(handout.path())
  if is_output(options, handout.path()) {
    return report(exit_bad_input, "--out would overwrite the handout")
  }

  filled = filling.fill(handout.text(), contents, file => read_source(options, file)) catch e {
    for problem in e.problems { io.print_error(problem) }
    return exit_mistakes
  }

  text = if options.solutions { filled.instructors } else { filled.students }
  if options.check { compare(options, text) } else { write(options, text) }
}

fn run_starter(options: Options, file: Str) -> u8 {
  // Only this file's starter is written, in the language that its name gives.
  claim before write(_, text) {
    last read_source(_, file) returned contents
      and last starters.make(language, made_from) returned made
      and sources.language_of(file) == language
      and made_from == contents
      and made == text
  }

  claim if options.check { write never called }
  claim never uses files except [files.read, write]

  language = sources.language_of(file)
    else return report(exit_bad_input, "{file} isn't named like a C, C++ or Python file")
  contents = read_source(options, file) catch e {
    return report(exit_bad_input, "can't read {file}: {e.reason}")
  }

  text = starters.make(language, contents) catch mistake {
    io.print_error(mistake.describe(file))
    return exit_mistakes
  }

  if options.check { compare(options, text) } else { write(options, text) }
}

fn run(options: Options) -> u8 {
  claim never uses files except [run_handout, run_starter]

  if options.starter is some(file) { return run_starter(options, file) }
  run_handout(options, options.handout else panic("there's a handout or a starter"))
}

fn main() -> u8 {
  options = cli.read<Options>("excerpts") catch e { return cli.report(e) }
  run(options) catch e { report(exit_bad_input, e.unquoted()) }
}
