// Decides which lines of a file an excerpt shows. A selection has a flag for each line of the file.
import ./blocks { Block, Span }
import ./listing { Line }

pub spec fn covers(spans: [Span], line: Int) -> Bool {
  any span in spans { span.first <= line <= span.last }
}

spec fn has_selected_line(block: Block, selected: [Bool]) -> Bool {
  any line in 0..selected.size {
    selected[line] and block.span.first <= line <= block.span.last
  }
}

// The line is in the frame of the block at this index, or of one that it needs.
pub spec fn frames(all_blocks: [Block], at: Int, line: Int) -> Bool {
  decreases max(at, 0)

  block = all_blocks.get(at) else return false
  covers(block.frame, line) or any earlier in 0..at {
    block.needs.has(earlier) and frames(all_blocks, earlier, line)
  }
}

spec fn is_wanted(line: Int, selected: [Bool], all_blocks: [Block]) -> Bool {
  selected.get(line) == true or any at, block in all_blocks {
    has_selected_line(block, selected) and frames(all_blocks, at, line)
  }
}

pub fn select(edit selected: List<Bool>, spans: [Span]) {
  claim selected.size == (old selected).size
  claim every line in 0..selected.size {
    selected[line] == ((old selected)[line] or covers(spans, line))
  }

  for span in spans {
    for line in span.first..span.last + 1 { selected[line] = true }
  }
}

pub fn lines_in(spans: [Span], line_count: Size) -> List<Bool> {
  claim result.size == line_count
  claim every line in 0..line_count { result[line] == covers(spans, line) }

  var selected = List.filled(line_count, false)
  select(edit selected, spans)
  selected
}

// Adds the frame of each block that has a selected line in it, with those that it needs, and
// nothing else.
pub fn with_frames(selected: [Bool], all_blocks: [Block]) -> List<Bool> {
  claim result.size == selected.size
  claim every line in 0..selected.size { result[line] == is_wanted(line, selected, all_blocks) }

  var wanted = copy selected, is_needed = List.filled(all_blocks.size, false)
  for at, block in reverse all_blocks {
    invariant every line in 0..selected.size {
      is_wanted(line, selected, all_blocks)
        == (wanted[line] or any left in 0..at {
          (is_needed[left] or has_selected_line(all_blocks[left], selected))
            and frames(all_blocks, left, line)
        })
    }

    if is_needed[at] or selected[block.span.first..block.span.last + 1].has(true) {
      select(edit wanted, block.frame)
      spec before = is_needed
      for done, earlier in block.needs {
        invariant is_needed.size == before.size and every other in 0..before.size {
          is_needed[other] == (before[other] or block.needs[..done].has(other))
        }

        is_needed[earlier] = true
      }
    }
  }

  wanted
}

spec fn adds_only_blanks(wanted: [Bool], selected: [Bool], lines: [Line]) -> Bool {
  wanted.size == selected.size == lines.size and every at, line in lines {
    wanted[at] == selected[at] or (wanted[at] and (line.is_control or line.text.is_blank()))
  }
}

// Adds the gaps that are only blank lines, which are easier to read than a notice about them.
pub fn with_blank_gaps(selected: [Bool], lines: [Line]) -> List<Bool> {
  require selected.size == lines.size
  claim adds_only_blanks(result, selected, lines)

  var wanted = copy selected, gap_start: Int? = none
  for at, line in lines {
    invariant if gap_start is some(first) {
      0 <= first <= at and every blank in first..at { not lines[blank].has_content() }
    }

    if not line.has_content() { continue }
    if selected[at] and gap_start is some(first) { select(edit wanted, [Span(first, at - 1)]) }

    gap_start = if selected[at] { at + 1 } else { none }
  }

  wanted
}
