// What it means to take the marks out of a file. Only claims use this.
part of marks

// The lines are the file's, less its marks, its comments of only marks and the blanks beside those.
pub spec fn loses_just_its_marks(lines: [Line], originals: [Str], all_tokens: [Token]) -> Bool {
  any cuts: List<Cut> {
    are_cut(lines, originals, cuts) and are_cuts_of(cuts, all_tokens)
  }
}

// They take every mark in a comment, and nothing else but comments that have only marks.
pub spec fn are_cuts_of(cuts: [Cut], all_tokens: [Token]) -> Bool {
  every cut in cuts {
    any comment in all_tokens { is_cut_of(cut, comment) }
  } and every token in all_tokens { has_marks_cut(token, cuts) }
}

spec fn has_marks_cut(token: Token, cuts: [Cut]) -> Bool {
  token.kind != :comment or every from in 0..token.text.size {
    not directives.begins_at(token.text, from) or is_cut(cuts, token.from + from)
  }
}

spec fn is_cut_of(cut: Cut, comment: Token) -> Bool {
  from = cut.from - comment.from
  to = cut.to - comment.from
  comment.kind == :comment
    and if cut.is_whole_comment {
      from == 0 and to == comment.text.size and holds_only_marks(comment.text)
    } else {
      is_whole_directive(comment.text, from, to)
    }
}

spec fn is_in_mark(text: [u8], at: Int) -> Bool {
  any from in 0..=at {
    any to in at + 1..=text.size { is_whole_directive(text, from, to) }
  }
}

spec fn is_decoration(byte: u8) -> Bool {
  not is_visible(byte) or byte is '/' | '*' | '!' | '<' | '#' | '\\'
}

spec fn holds_only_marks(comment: [u8]) -> Bool {
  any at in 0..comment.size { is_in_mark(comment, at) }
    and every at, byte in comment { is_decoration(byte) or is_in_mark(comment, at) }
}

spec fn are_cut(lines: [Line], originals: [Str], cuts: [Cut]) -> Bool {
  lines.size == originals.size and every at, line in lines {
    is_cut_line(line, originals[at], line_start(originals, at), cuts)
      and is_rightly_blanked(line, originals[at])
  }
}

spec fn is_rightly_blanked(line: Line, original: Str) -> Bool {
  line.fate != :blanked or (line.text.is_blank() and not original.is_blank())
}

pub spec fn line_start(originals: [Str], at: Int) -> Int {
  require 0 <= at <= originals.size

  originals[..at].sum(original => original.size + 1)
}

// A line that no cut touches keeps its bytes. Any other keeps all that isn't cut, but for blanks.
spec fn is_cut_line(line: Line, original: [u8], start: Int, cuts: [Cut]) -> Bool {
  if any cut in cuts { touches(cut, original, start) } {
    left = visible(line.text)
    left == uncut(original, start, cuts, original.size)
      and keeps_stretches(line.text, original, start, cuts, original.size)
      and (left == "" or keeps_indentation(line.text, original))
      and if line.fate is :dropped(leftover) {
        left == match leftover {
          :nothing => ""
          :backslash => "\\"
          :star => "*"
        }
      }
  } else {
    line.text.bytes == original and line.fate == :kept
  }
}

// Part of a line loses its marks just as a whole line does.
pub spec fn is_cut_part(text: [u8], original: [u8], start: Int, cuts: [Cut]) -> Bool {
  any line: Line {
    line.text.bytes == text and is_cut_line(line, original, start, cuts)
  }
}

spec fn touches(cut: Cut, original: [u8], start: Int) -> Bool {
  cut.from < start + original.size and start < cut.to
}

spec fn is_visible(byte: u8) -> Bool { byte is not ' ' | '\t' | '\n' | '\r' | 0x0c }

spec fn visible(text: [u8]) -> [u8] { text.filter(byte => is_visible(byte)) }

spec fn is_cut(cuts: [Cut], offset: Int) -> Bool {
  any cut in cuts { cut.from <= offset < cut.to }
}

// The visible bytes that no cut covers, among the line's first `size`.
spec fn uncut(original: [u8], start: Int, cuts: [Cut], size: Int) -> [u8] {
  require size <= original.size

  if size <= 0 { return [] }
  last = original[size - 1]
  before = uncut(original, start, cuts, size - 1)
  if is_visible(last) and not is_cut(cuts, start + size - 1) { before + [last] } else { before }
}

// Blanks only change beside a cut: not in a string or the rest of the code.
spec fn keeps_stretches(text: [u8], original: [u8], start: Int, cuts: [Cut], size: Int) -> Bool {
  require size <= original.size

  every to in 1..=size {
    every from in 0..to {
      if is_visible(original[to - 1]) and is_whole(cuts, start + from, start + to) {
        (from > 0 or appears_at(text, original[from..to], 0))
          and (not is_visible(original[from]) or has_part(text, original[from..to]))
      }
    }
  }
}

// A line keeps its indentation even if it begins inside a comment that's removed.
spec fn keeps_indentation(text: [u8], original: [u8]) -> Bool {
  text.starts_with(original[..original.skip(0, blanks)])
}

spec fn has_part(text: [u8], part: [u8]) -> Bool {
  any at in 0..=text.size { appears_at(text, part, at) }
}

spec fn is_whole(cuts: [Cut], from: Int, to: Int) -> Bool {
  every cut in cuts { cut.to <= from or to <= cut.from }
}

pub spec fn are_in_order(cuts: [Cut]) -> Bool {
  every later, cut in cuts {
    cut.from < cut.to and every earlier in 0..later { cuts[earlier].to <= cut.from }
  }
}

pub spec fn text_of(originals: [Str]) -> [u8] {
  last = originals.last() else return []
  text_of(originals[..originals.size - 1]) + last.bytes + ['\n']
}

spec fn is_on_line(originals: [Str], offset: Int, line: Int) -> Bool {
  0 <= line < originals.size
    and line_start(originals, line) <= offset < line_start(originals, line + 1)
}

spec fn line_at(comment: Token, offset: Int) -> Int {
  require 0 <= offset <= comment.text.size

  comment.first_line + tokens.line_breaks(comment.text.bytes[..offset])
}

spec fn is_read(mark: Mark, directive: Directive) -> Bool {
  mark.kind.name == directive.word and directive.arguments is some([name]) and name == mark.name
}

spec fn are_read(marks: [Mark], found: [Directive], comment: Token) -> Bool {
  marks.size == found.size and every at, directive in found {
    0 <= directive.from <= comment.text.size
      and is_read(marks[at], directive)
      and marks[at].line == line_at(comment, directive.from)
  }
}

// Each mark is on a line where a comment has one.
spec fn are_from(marks: [Mark], all_tokens: [Token], originals: [Str]) -> Bool {
  every mark in marks {
    any token in all_tokens { is_from(mark, token, originals) }
  }
}

spec fn is_from(mark: Mark, comment: Token, originals: [Str]) -> Bool {
  comment.kind == :comment and any at in 0..comment.text.size {
    is_in_mark(comment.text, at) and is_on_line(originals, comment.from + at, mark.line)
  }
}

spec fn are_listed(found: [Directive], comment: Token, marks: [Mark], originals: [Str]) -> Bool {
  every directive in found {
    any mark in marks {
      is_read(mark, directive) and is_on_line(originals, comment.from + directive.from, mark.line)
    }
  }
}

pub spec fn are_by_line(marks: [Mark]) -> Bool {
  every later, mark in marks {
    every earlier in 0..later { marks[earlier].line <= mark.line }
  }
}
