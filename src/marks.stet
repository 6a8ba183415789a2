// Takes the marks out of a source file's comments, and says where each one was. removals.stet
// refuses a file whose code that would change.
part specs/marks, proofs/marks

import ./directives { Directive, is_whole_directive }
import ./mistakes { Mistake }
import ./source_lines { Fate, Line, blanks, ends_with_backslash }
import ./tokens { Token }

pub type MarkKind = begin | solution | end | callout
pub data Mark { kind: MarkKind, name: Text, line: Int }

pub data Stripped {
  lines: List<Line>,
  marks: List<Mark>,
  cuts: List<Cut>,
  shortened: List<Token>,  // These comments lose marks, and keep their words.
}

// A range of the file's bytes to remove. It's a mark, or a comment that holds only marks.
pub data Cut { from: Int, to: Int, is_whole_comment: Bool }

// What may stand beside the marks in a comment that has no words, as in /** … */ or //!< …
const decoration = ascii_set(" \t\n/*!<#\\")

// Returns the text that tokens are read from, which is what every offset here counts in.
pub fn joined(lines: [Str]) -> Text {
  claim result.bytes == text_of(lines)

  var code = ""
  for line in lines {
    code.add(line)
    code.push('\n')
  }

  code
}

// Only comments are searched, which is why a string that looks like a mark is left alone.
pub fn strip(originals: [Str], all_tokens: [Token]) -> Stripped {
  proved require every original in originals { not original.bytes.has('\n') }
  proved require tokens.are_tokens_of(all_tokens, text_of(originals))
  claim if succeeds { loses_just_its_marks(result.lines, originals, all_tokens) }
  claim if succeeds {
    are_in_order(result.cuts) and are_cuts_of(result.cuts, all_tokens)
  }

  // The marks are those in the comments, in order, each with the line that it's really on.
  claim if succeeds {
    are_by_line(result.marks) and are_from(result.marks, all_tokens, originals)
  }

  claim if succeeds {
    every token in all_tokens {
      if token.kind == :comment and directives.find(token.text) returns found {
        are_listed(found, token, result.marks, originals)
      }
    }
  }

  var marks = List<Mark>(), cuts = List<Cut>(), shortened = List<Token>()
  for at, token in all_tokens {
    invariant every cut in cuts {
      any comment in all_tokens[..at] { is_cut_of(cut, comment) }
    }

    invariant every passed in all_tokens[..at] { has_marks_cut(passed, cuts) }
    invariant are_by_line(marks) and are_from(marks, all_tokens, originals)
    invariant every mark in marks {
      every later in all_tokens[at..] { mark.line <= later.first_line }
    }

    if token.kind != :comment { continue }
    found = directives.find(token.text)
    proof lines_in_token(originals, all_tokens, at)
    marks.append(read_marks(token, found))
    own_cuts = cuts_in(token, found)
    if own_cuts.any(cut => not cut.is_whole_comment) { shortened.push(token) }
    cuts.append(own_cuts)
  }

  Stripped { lines: cut_lines(originals, cuts), marks, cuts, shortened }
}

fn read_marks(comment: Token, found: [Directive]) -> List<Mark> {
  claim if succeeds { are_read(result, found, comment) and are_by_line(result) }

  var marks = List<Mark>(), line = comment.first_line, counted = 0
  for directive in found {
    invariant 0 <= counted <= comment.text.size and line == line_at(comment, counted)
    invariant every mark in marks { mark.line <= line }

    line += comment.text[counted..directive.from].count("\n")
    counted = directive.from
    marks.push(read_mark(directive, line))
  }

  marks
}

fn read_mark(directive: Directive, line: Int) -> Mark {
  claim if succeeds { is_read(result, directive) and result.line == line }

  kind = MarkKind.from_name(directive.word) else {
    known = "@@begin, @@solution, @@end or @@callout"
    fail Mistake(line, "@@{directive.word} isn't a mark: use {known}")
  }

  some([name]) = directive.arguments else fail Mistake(line, "expected @@{kind.name}(NAME)")
  directives.check_name(name, line)
  Mark { kind, name, line }
}

fn cuts_in(comment: Token, found: [Directive]) -> List<Cut> {
  proved require comment.kind == :comment and directives.are_in_order(found)
  proved require every mark in found { is_whole_directive(comment.text, mark.from, mark.to) }
  claim are_in_order(result) and every cut in result { is_cut_of(cut, comment) }
  claim every mark in found { is_cut(result, comment.from + mark.from) }

  if found.is_empty() { return [] }
  if has_only_marks(comment.text, found) {
    return [
      Cut { from: comment.from, to: comment.from + comment.text.size, is_whole_comment: true },
    ]
  }

  found.map(mark => Cut {
    from: comment.from + mark.from,
    to: comment.from + mark.to,
    is_whole_comment: false,
  })
}

// Says whether a comment has anything in it but well-formed marks and what may stand beside them.
pub fn has_words(comment: Token) -> Bool {
  found = directives.find(comment.text)
  found.any(mark => mark.arguments is none) or not has_only_marks(comment.text, found)
}

// Says whether a comment goes altogether, since it has marks and no words.
pub fn is_removed(comment: Token) -> Bool { comment.text.contains("@@") and not has_words(comment) }

fn has_only_marks(comment: Str, found: [Directive]) -> Bool {
  proved require every mark in found { is_whole_directive(comment, mark.from, mark.to) }
  claim if result and found.size > 0 { holds_only_marks(comment) }

  var at = 0
  for mark in found {
    invariant every passed in 0..at {
      decoration.has(comment[passed]) or is_in_mark(comment, passed)
    }

    if comment.bytes.skip(at, decoration) < mark.from { return false }
    at = mark.to
  }

  comment.bytes.skip(at, decoration) == comment.size
}

// Every line of the file gets an entry, so a line's index never changes.
fn cut_lines(originals: [Str], cuts: [Cut]) -> List<Line> {
  proved require are_in_order(cuts)
  claim are_cut(result, originals, cuts)

  var lines = List<Line>(), from = 0, first_cut = 0, is_joined = false
  for at, original in originals {
    invariant from == line_start(originals, at) and are_cut(lines, originals[..at], cuts)
    invariant 0 <= first_cut <= cuts.size and every cut in cuts[..first_cut] { cut.to <= from }

    to = from + original.size
    while first_cut < cuts.size and cuts[first_cut].to <= from { first_cut += 1 }
    count = cuts[first_cut..].find_where(cut => cut.from >= to) else (cuts.size - first_cut)
    touching = cuts[first_cut..first_cut + count]
    var line = cut_line(original, from, touching)

    // A line that ends a macro stays, or the backslash above would join the next one to it.
    if is_joined and line.fate == :dropped(:nothing) and touching.all(cut => cut.to <= to) {
      line = shown_as("", original)
    }

    if not line.is_dropped() { is_joined = ends_with_backslash(line.text) }
    lines.push(line)
    from = to + 1
  }

  lines
}

// Takes the marks out of part of a line, which begins at the offset `start`. `cuts` are the file's.
pub fn cut_part(part: Str, start: Int, cuts: [Cut]) -> Text {
  proved require are_in_order(cuts)
  claim is_cut_part(result, part, start, cuts)

  later = cuts[cuts.partition_point(cut => cut.to <= start)..]
  count = later.find_where(cut => cut.from >= start + part.size) else later.size
  cut_line(part, start, later[..count]).text
}

// The line begins at the offset `start`, and `cuts` are those that touch it.
fn cut_line(original: Str, start: Int, cuts: [Cut]) -> Line {
  proved require are_in_order(cuts) and every cut in cuts { touches(cut, original, start) }
  claim is_cut_line(result, original, start, cuts) and is_rightly_blanked(result, original)

  first = cuts.first() else return Line { text: original }
  var text = copy original[..max(first.from - start, original.bytes.skip(0, blanks))]
  proof uncut_stretch(original, start, cuts, 0, max(first.from - start, 0))
  for at, cut in cuts {
    spec done = if at < cuts.size { max(cuts[at].from - start, 0) } else { original.size }

    invariant visible(text) == uncut(original, start, cuts, done)
    invariant keeps_stretches(text, original, start, cuts, done)
    invariant keeps_indentation(text, original)

    from = min(cut.to - start, original.size)
    end = if at + 1 < cuts.size { cuts[at + 1].from - start } else { original.size }
    proof cut_stretch(original, start, cuts, done, from)
    proof uncut_stretch(original, start, cuts, from, end)
    spec before = text
    close_gap(edit text, original[from..end], is_last: end == original.size)
    proof one_more_stretch(before, text, original, start, cuts, done, from, end)
  }

  match text.trim() {
    "" => Line { text, fate: :dropped(:nothing) }
    "\\" => Line { text, fate: :dropped(:backslash) }
    "*" if not first.is_whole_comment => Line { text, fate: :dropped(:star) }
    else => shown_as(text, original)
  }
}

// This is for a line that a cut touches, and that isn't dropped. It can also be blank if a no-break
// space is all that's left.
fn shown_as(take text: Text, original: Str) -> Line {
  fate = if text.is_blank() and not original.is_blank() { Fate.blanked } else { :kept }
  Line { text, fate }
}

// Adds what followed a cut. This keeps the indentation, leaves no doubled or trailing blanks, and
// never runs two tokens together.
fn close_gap(edit text: Text, rest: Str, is_last: Bool) {
  claim visible(text) == visible(old text) + visible(rest)
  claim is_extended(old text, text, rest) and keeps_indentation(text, old text)

  if text.bytes.skip(0, blanks) == text.size {
    text.add(rest.trim_start_chars(blanks))
  } else if is_last and rest.trim().is_empty() {
    text.truncate(text.trim_end_chars(blanks).size)
  } else if rest.get(0) is some(' ' | '\t' | ',' | ';' | ')' | ']') {
    text.truncate(text.trim_end_chars(blanks).size)
    text.add(rest)
  } else {
    if text.bytes.last() is not some(' ' | '\t' | '(' | '[') { text.push(' ') }
    text.add(rest)
  }
}
