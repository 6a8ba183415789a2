// Frames the comments and strings that have several lines. Without its two ends, the middle of one
// would look like code.
import ./blocks { Block, Frame, Outline, Span }
import ./tokens { Token }

// Each becomes a block, and any frame that has one of its ends gets the other.
pub fn add_to(take outline: Outline, all_tokens: [Token]) -> Outline {
  long = all_tokens
    .filter(token => token.first_line < token.last_line)
    .map(token => Span(token.first_line, token.last_line))
  if long.is_empty() { return outline }

  runs = runs_by_end(long)
  for span in long { outline.blocks.push(Block.between(span.first, span.last)) }
  for edit block in outline.blocks { add_other_ends(edit block.frame, runs) }
  for edit frame in outline.shared { add_other_ends(edit frame, runs) }
  outline
}

// A token that begins on the line where another ends is in the same run. This returns the run for
// each line where one of its tokens begins or ends.
fn runs_by_end(long: [Span]) -> Map<Int, Span> {
  var runs = Map<Int, Span>(), from = 0
  for at, span in long {
    if long.get(at + 1)?.first == span.last { continue }
    run = Span(long[from].first, span.last)
    for member in long[from..at + 1] { runs[member.first] = run }
    runs[run.last] = run
    from = at + 1
  }

  runs
}

fn add_other_ends(edit frame: Frame, runs: Map<Int, Span>) {
  for lines in copy frame.lines {
    for line in [lines.first, lines.last] {
      run = runs.get(line) else continue
      frame.lines.extend([Span(run.first, run.first), Span(run.last, run.last)])
    }
  }
}
