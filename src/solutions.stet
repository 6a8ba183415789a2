// Finds a source file's tasks, which are the runs of lines that its solutions make secret.
part specs/solutions

import ./blocks { Span }
import ./hash_lines { HashLine }
import ./marks { Mark, Stripped }
import ./mistakes { Mistake }
import ./selection { covers }
import ./source_lines { Line }
import ./tokens { Token }

// A string, a # line or a comment, which a solution has to take whole or not at all.
data Whole { what: Str, lines: Span }

// Returns a flag for each line. Tasks never touch, so each run of flags is one task.
pub fn find_tasks(
  stripped: Stripped,
  all_tokens: [Token],
  all_hash_lines: [HashLine],
) -> List<Bool> {
  claim if succeeds { are_tasks_of(result, stripped.marks, stripped.lines) }

  spans = spans_of(stripped.marks)
  if spans.is_empty() { return List.filled(stripped.lines.size, false) }

  only_marks = stripped.lines.map(line => line.held_only_marks())
  check_edges(spans, wholes_in(all_tokens, all_hash_lines), only_marks)
  join_runs(selection.lines_in(spans, stripped.lines.size), only_marks)
}

// Each span runs from the line of an @@solution to that of its @@end.
fn spans_of(found: [Mark]) -> List<Span> {
  claim every line: Int { covers(result, line) == is_secret(found, line) }

  var spans = List<Span>(), open = Map<Text, Int>()
  for at, mark in found {
    invariant every name: Text { open.get(name) == secret_since(found[..at], name) }

    match mark.kind {
      :solution => open[mark.name] = mark.line
      :end => if open.swap_remove(mark.name) is some(first) { spans.push(Span(first, mark.line)) }
      :begin | :callout => {}
    }
  }

  spans
}

// Where a # line has a long string or comment in it, the # line comes later, and so is the one that
// a mistake names. The message calls any # line a macro.
fn wholes_in(all_tokens: [Token], all_hash_lines: [HashLine]) -> List<Whole> {
  var wholes = List<Whole>()
  for token in all_tokens {
    if token.first_line < token.last_line and (token.kind == :string or marks.has_words(token)) {
      wholes.push(Whole { what: token.kind.name, lines: Span(token.first_line, token.last_line) })
    }
  }

  for hash_line in all_hash_lines {
    wholes.push(Whole { what: "macro", lines: hash_line.lines() })
  }

  wholes
}

fn check_edges(spans: [Span], wholes: [Whole], only_marks: [Bool]) {
  // This has each line that something ties to the next.
  var ties = Map<Int, Str>()
  for whole in wholes {
    lines = trimmed(whole.lines, only_marks)
    for line in lines.first..lines.last { ties[line] = whole.what }
  }

  for span in spans.sorted_by(span => span.first) {
    lines = trimmed(span, only_marks)
    if (ties.get(lines.first - 1) else ties.get(lines.last)) is some(what) {
      fail Mistake(span.first, "this solution takes only some lines of a {what}: take all or none")
    }
  }
}

// Leaves off the lines of only marks at each end. The span has to have some other line.
fn trimmed(span: Span, only_marks: [Bool]) -> Span {
  var lines = span
  while only_marks[lines.first] { lines.first += 1 }
  while only_marks[lines.last] { lines.last -= 1 }
  lines
}

// A line of only marks is in a task just when it's between two of that task's other lines.
fn join_runs(secret: [Bool], only_marks: [Bool]) -> List<Bool> {
  require secret.size == only_marks.size
  claim result.size == secret.size
  claim every at in 0..secret.size { only_marks[at] or result[at] == secret[at] }

  var in_task = List.filled(secret.size, false), run_end: Int? = none
  for at in 0..secret.size {
    // Only lines of marks come between a run's end and here, so extending it takes in no others.
    invariant if run_end is some(first) {
      0 <= first <= at and every line in first..at { only_marks[line] }
    }

    if only_marks[at] { continue }
    if secret[at] { selection.select(edit in_task, [Span(run_end else at, at)]) }

    run_end = if secret[at] { at + 1 } else { none }
  }

  in_task
}
