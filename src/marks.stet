// Takes the marks out of a source file's comments, and says where each one was.
import ./directives { Directive }
import ./listing { Line }
import ./mistakes { Mistake }
import ./tokens { Token }

pub type MarkKind = begin | end | callout
pub data Mark { kind: MarkKind, name: Text, line: Int }
pub data Stripped { lines: List<Line>, marks: List<Mark> }

// A range of the file's bytes to remove. It's a mark, or a comment that holds only marks.
data Cut { from: Int, to: Int, is_whole_comment: Bool }

// What may stand beside the marks in a control comment, as in /** … */ or //!< …
const decoration = ascii_set(" \t\n/*!<#\\")
const blanks = ascii_set(" \t")

// Only comments are searched, which is why a string that looks like a mark is left alone.
pub fn strip(code: Str, all_tokens: [Token]) -> Stripped {
  var marks = List<Mark>(), cuts = List<Cut>()
  for token in all_tokens {
    if token.kind != :comment { continue }
    found = directives.find(token.text)
    var line = token.first_line, counted = 0
    for directive in found {
      line += token.text[counted..directive.from].count("\n")
      counted = directive.from
      marks.push(read_mark(directive, line))
    }

    cuts.append(cuts_in(token, found))
  }

  Stripped { lines: cut_lines(code, cuts), marks }
}

fn read_mark(directive: Directive, line: Int) -> Mark {
  kind = MarkKind.from_name(directive.word)
    else fail Mistake(line, "@@{directive.word} isn't a mark: use @@begin, @@end or @@callout")
  some([name]) = directive.arguments else fail Mistake(line, "expected @@{kind.name}(NAME)")
  directives.check_name(name, line)
  Mark { kind, name, line }
}

fn cuts_in(comment: Token, found: [Directive]) -> List<Cut> {
  if found.is_empty() { return [] }
  if is_control_comment(comment.text, found) {
    return [
      Cut { from: comment.from, to: comment.from + comment.text.size, is_whole_comment: true },
    ]
  }

  found.map(mark => Cut {
    from: comment.from + mark.from,
    to: comment.from + mark.to,
    is_whole_comment: false,
  })
}

fn is_control_comment(comment: Str, found: [Directive]) -> Bool {
  var at = 0
  for mark in found {
    if comment.bytes.skip(at, decoration) < mark.from { return false }
    at = mark.to
  }

  comment.bytes.skip(at, decoration) == comment.size
}

// Every line of the file gets an entry, so a line's index never changes.
fn cut_lines(code: Str, cuts: [Cut]) -> List<Line> {
  var lines = List<Line>(), from = 0, first_cut = 0
  while from < code.size {
    to = from + code[from..].find_or_end('\n')
    while first_cut < cuts.size and cuts[first_cut].to <= from { first_cut += 1 }
    count = cuts[first_cut..].find_where(cut => cut.from >= to) else (cuts.size - first_cut)
    lines.push(cut_line(code, from, to, cuts[first_cut..first_cut + count]))
    from = to + 1
  }

  lines
}

fn cut_line(code: Str, from: Int, to: Int, cuts: [Cut]) -> Line {
  first = cuts.first() else return Line { text: code[from..to] }
  var text = copy code[from..max(first.from, from)]
  for at, cut in cuts {
    end = if at + 1 < cuts.size { cuts[at + 1].from } else { to }
    close_gap(edit text, code[min(cut.to, to)..end], is_last: end == to)
  }

  // All that's left may be a macro's backslash, or the star that begins a line of a long comment.
  rest = text.trim()
  is_control = rest is "" | "\\" or (rest == "*" and not first.is_whole_comment)
  Line { text, is_control }
}

// Adds what followed a cut. This keeps the indentation, leaves no doubled or trailing blanks, and
// never runs two tokens together.
fn close_gap(edit text: Text, rest: Str, is_last: Bool) {
  if text.bytes.skip(0, blanks) == text.size {
    text.add(rest.trim_start_chars(blanks))
  } else if is_last and rest.trim().is_empty() {
    text.truncate(text.trim_end_chars(blanks).size)
  } else if rest.get(0) is some(' ' | '\t' | ',' | ';' | ')' | ']') {
    text.truncate(text.trim_end_chars(blanks).size)
    text.add(rest)
  } else {
    if text.bytes.last() is not some(' ' | '\t' | '(' | '[') { text.push(' ') }
    text.add(rest)
  }
}
