// Finds a source file's tasks, which are the runs of lines that its solutions make secret.
part specs/solutions

import ./blocks { Span }
import ./listing { Line }
import ./marks { Mark, Stripped }
import ./selection { covers }

// Returns a flag for each line. Tasks never touch, so each run of flags is one task.
pub fn find_tasks(stripped: Stripped, originals: [Str]) -> List<Bool> {
  require stripped.lines.size == originals.size
  claim are_tasks_of(result, stripped.marks, stripped.lines, originals)

  // A line of only marks is shown empty if it's under a backslash, and is otherwise a control line.
  only_marks = List.filled_by(originals.size, at => {
    line = stripped.lines[at]
    line.is_control or (line.text.is_blank() and not originals[at].is_blank())
  })

  join_runs(selection.lines_in(spans_of(stripped.marks), originals.size), only_marks)
}

// Each span runs from the line of an @@solution to that of its @@end.
fn spans_of(found: [Mark]) -> List<Span> {
  claim every line: Int { covers(result, line) == is_secret(found, line) }

  var spans = List<Span>(), open = Map<Text, Int>()
  for at, mark in found {
    invariant every name: Text { open.get(name) == secret_since(found[..at], name) }
    invariant every line: Int { covers(spans, line) == is_secret(found[..at], line) }

    match mark.kind {
      :solution => open[mark.name] = mark.line
      :end => if open.swap_remove(mark.name) is some(first) { spans.push(Span(first, mark.line)) }
      :begin | :callout => {}
    }
  }

  spans
}

// A line of only marks is in a task just when it's between two of that task's other lines.
fn join_runs(secret: [Bool], only_marks: [Bool]) -> List<Bool> {
  require secret.size == only_marks.size
  claim result.size == secret.size
  claim every at in 0..secret.size { only_marks[at] or result[at] == secret[at] }

  var in_task = List.filled(secret.size, false), run_end: Int? = none
  for at in 0..secret.size {
    if only_marks[at] { continue }
    if secret[at] {
      for line in (run_end else at)..at + 1 { in_task[line] = true }
    }

    run_end = if secret[at] { at + 1 } else { none }
  }

  in_task
}
