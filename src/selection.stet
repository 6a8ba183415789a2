// Decides which lines of a file an excerpt shows. A selection has a flag for each line of the file.
import ./blocks { Block, Span }
import ./listing { Line }

pub spec fn covers(spans: [Span], line: Int) -> Bool {
  any span in spans { span.first <= line <= span.last }
}

spec fn has_selected_line(block: Block, selected: [Bool]) -> Bool {
  any line in 0..selected.size {
    selected[line] and block.span.first <= line <= block.span.last
  }
}

pub fn select(edit selected: List<Bool>, spans: [Span]) {
  claim selected.size == (old selected).size
  claim every line in 0..selected.size {
    selected[line] == ((old selected)[line] or covers(spans, line))
  }

  for span in spans {
    for line in span.first..span.last + 1 { selected[line] = true }
  }
}

pub fn lines_in(spans: [Span], line_count: Size) -> List<Bool> {
  claim result.size == line_count
  claim every line in 0..line_count { result[line] == covers(spans, line) }

  var selected = List.filled(line_count, false)
  select(edit selected, spans)
  selected
}

// Adds the frame of each block that has a selected line in it, and nothing else.
pub fn with_frames(selected: [Bool], all_blocks: [Block]) -> List<Bool> {
  claim result.size == selected.size
  claim every line in 0..selected.size {
    result[line]
      == (selected[line] or any block in all_blocks {
        has_selected_line(block, selected) and covers(block.frame, line)
      })
  }

  var wanted = copy selected
  for block in all_blocks {
    if selected[block.span.first..block.span.last + 1].has(true) {
      select(edit wanted, block.frame)
    }
  }

  wanted
}

spec fn adds_only_blanks(wanted: [Bool], selected: [Bool], lines: [Line]) -> Bool {
  wanted.size == selected.size == lines.size and every at, line in lines {
    wanted[at] == selected[at] or (wanted[at] and (line.is_control or line.text.is_blank()))
  }
}

// Adds the gaps that are only blank lines, which are easier to read than a notice about them.
pub fn with_blank_gaps(selected: [Bool], lines: [Line]) -> List<Bool> {
  require selected.size == lines.size
  claim adds_only_blanks(result, selected, lines)

  var wanted = copy selected, gap_start: Int? = none
  for at, line in lines {
    invariant if gap_start is some(first) {
      0 <= first <= at and every blank in first..at { not lines[blank].has_content() }
    }

    if not line.has_content() { continue }
    if selected[at] and gap_start is some(first) { select(edit wanted, [Span(first, at - 1)]) }

    gap_start = if selected[at] { at + 1 } else { none }
  }

  wanted
}
