// Decides which lines of a file an excerpt shows. A selection has a flag for each line of the file.
import ./blocks { Block, Frame, Outline, Span }
import ./source_lines { Line }

pub spec fn covers(spans: [Span], line: Int) -> Bool {
  any span in spans { span.first <= line <= span.last }
}

spec fn has_selected_line(block: Block, selected: [Bool]) -> Bool {
  any line in 0..selected.size {
    selected[line] and block.span.first <= line <= block.span.last
  }
}

// The line is in the frame, or in one that it needs among the first `count` that are shared.
pub spec fn frames(frame: Frame, shared: [Frame], count: Int, line: Int) -> Bool {
  decreases max(count, 0)

  covers(frame.lines, line) or any at in 0..min(count, shared.size) {
    needs(frame, at) and frames(shared[at], shared, at, line)
  }
}

spec fn needs(frame: Frame, at: Int) -> Bool {
  any id in frame.needs { Int(id) == at }
}

spec fn is_wanted(line: Int, selected: [Bool], outline: Outline) -> Bool {
  selected.get(line) == true or any block in outline.blocks {
    has_selected_line(block, selected)
      and frames(block.frame, outline.shared, outline.shared.size, line)
  }
}

// One of the first `count` shared frames is needed, and will bring this line in.
spec fn is_pending(line: Int, is_needed: [Bool], shared: [Frame], count: Int) -> Bool {
  any at in 0..min(count, shared.size) {
    is_needed.get(at) == true and frames(shared[at], shared, at, line)
  }
}

pub fn select(edit selected: List<Bool>, spans: [Span]) {
  claim selected.size == (old selected).size
  claim every line in 0..selected.size {
    selected[line] == ((old selected)[line] or covers(spans, line))
  }

  for span in spans {
    for line in span.first..span.last + 1 { selected[line] = true }
  }
}

pub fn lines_in(spans: [Span], line_count: Size) -> List<Bool> {
  claim result.size == line_count
  claim every line in 0..line_count { result[line] == covers(spans, line) }

  var selected = List.filled(line_count, false)
  select(edit selected, spans)
  selected
}

// Adds the frame of each block that has a selected line in it, with those that it needs, and
// nothing else.
pub fn with_frames(selected: [Bool], outline: Outline) -> List<Bool> {
  claim result.size == selected.size
  claim every line in 0..selected.size { result[line] == is_wanted(line, selected, outline) }

  var wanted = copy selected, is_needed = List.filled(outline.shared.size, false)
  for done, block in outline.blocks {
    invariant every line in 0..selected.size {
      (wanted[line] or is_pending(line, is_needed, outline.shared, outline.shared.size))
        == (selected[line] or any passed in outline.blocks[..done] {
          has_selected_line(passed, selected)
            and frames(passed.frame, outline.shared, outline.shared.size, line)
        })
    }

    if selected[block.span.first..block.span.last + 1].has(true) {
      add_frame(block.frame, edit wanted, edit is_needed)
    }
  }

  for at, frame in reverse outline.shared {
    invariant every line in 0..selected.size {
      is_wanted(line, selected, outline)
        == (wanted[line] or is_pending(line, is_needed, outline.shared, at))
    }

    if is_needed[at] { add_frame(frame, edit wanted, edit is_needed) }
  }

  wanted
}

// `is_needed` has a flag for each shared frame.
fn add_frame(frame: Frame, edit wanted: List<Bool>, edit is_needed: List<Bool>) {
  claim wanted.size == (old wanted).size and is_needed.size == (old is_needed).size
  claim every line in 0..wanted.size {
    wanted[line] == ((old wanted)[line] or covers(frame.lines, line))
  }

  claim every at in 0..is_needed.size { is_needed[at] == ((old is_needed)[at] or needs(frame, at)) }

  select(edit wanted, frame.lines)
  for id in frame.needs { is_needed[Int(id)] = true }
}

spec fn adds_only_blanks(wanted: [Bool], selected: [Bool], lines: [Line]) -> Bool {
  wanted.size == selected.size == lines.size and every at, line in lines {
    wanted[at] == selected[at]
      or (wanted[at] and (line.fate is :dropped(_) or line.text.is_blank()))
  }
}

// Adds the gaps that are only blank lines, which are easier to read than a notice about them.
pub fn with_blank_gaps(selected: [Bool], lines: [Line]) -> List<Bool> {
  require selected.size == lines.size
  claim adds_only_blanks(result, selected, lines)

  var wanted = copy selected, gap_start: Int? = none
  for at, line in lines {
    invariant if gap_start is some(first) {
      0 <= first <= at and every blank in first..at { not lines[blank].has_content() }
    }

    if not line.has_content() { continue }
    if selected[at] and gap_start is some(first) { select(edit wanted, [Span(first, at - 1)]) }

    gap_start = if selected[at] { at + 1 } else { none }
  }

  wanted
}
