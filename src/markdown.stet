// Knows just enough Markdown to tell a handout's prose from its code and comments. The top of
// markdown_lines.stet says why it's looser than tables.stet.
import ./directives
import ./markdown_lines {
  Fence, code_indent, content_start, has_only_ruling, is_heading, margin_bytes, opening_fence,
  quote_depth, spaced_marker, width,
}
import ./mistakes { Mistake }

// The bytes of a whole fenced block or comment, with what opens and closes it.
pub data Enclosure { from: Int, to: Int }

// What touches the place where some code is to be written.
pub data Neighbors { follows_backtick: Bool, precedes_backtick: Bool }

// The prose has the handout's size and lines, but code has become backticks and <!-- comments -->
// have become spaces. There's none if a fence or a comment is never closed, and so hides the rest.
pub type Prose = found(Text) | unclosed(Mistake)

// `enclosures` has the fences and comments that close, as far as the first that doesn't.
pub data Reading { prose: Prose, enclosures: List<Enclosure> }

pub fn read(text: Str) -> Reading {
  var enclosures = List<Enclosure>()
  prose = Prose.found(hide_all(text, edit enclosures)) catch mistake { Prose.unclosed(mistake) }
  Reading { prose, enclosures }
}

fn hide_all(text: Str, edit enclosures: List<Enclosure>) -> Text {
  var prose = copy text.bytes, at = 0, span_limit = -1, comment_limit = -1
  while at < text.size {
    if at > span_limit { span_limit = paragraph_end(text, at, may_hang: false) }
    if at > comment_limit { comment_limit = paragraph_end(text, at, may_hang: true) }
    if (at == 0 or text[at - 1] == '\n') and opening_fence(line_at(text, at)) is some(fence) {
      end = fence_end(text, at, fence)
      enclosures.push(Enclosure { from: at, to: end })
      at = hide(edit prose, at, end, '`')
    } else if text.bytes[at..].starts_with("<!--") {
      end = comment_end(text, at, comment_limit)
      enclosures.push(Enclosure { from: at, to: end })
      at = hide(edit prose, at, end, ' ')
    } else if text[at] == '`' {
      run_end = text.bytes.skip(at, "`")
      end = code_span_end(text[..span_limit], run_end, run_end - at) else run_end
      at = hide(edit prose, at, end, '`')
    } else if text[at] == '\\' and text.get(at + 1) is some('\\' | '`' | '<') {
      at += 2
    } else {
      at += 1
    }
  }

  prose.into_text() else panic("only whole characters are hidden")
}

// The text is whole, between two runs of backticks that it doesn't have, and nothing touches those.
pub spec fn is_code_span(written: [u8], text: Str, beside: Neighbors, is_in_table: Bool) -> Bool {
  code = if is_in_table { text.replace("|", "\\|").bytes } else { text.bytes }
  padding = space_if(text.starts_with("`") or text.ends_with("`"))
  any run: Text {
    run.size > 0
      and every byte in run.bytes { byte == '`' }
      and not text.contains(run)
      and written
        == space_if(beside.follows_backtick)
          + run.bytes
          + padding
          + code
          + padding
          + run.bytes
          + space_if(beside.precedes_backtick)
  }
}

spec fn space_if(is_needed: Bool) -> [u8] {
  if is_needed { " " } else { "" }
}

// Writes one line of text as code. Markdown drops a space from each end, if both have one, and
// would read backticks that touch as one run. In a table, a bare | ends a cell even inside code.
pub fn code_span(text: Str, beside: Neighbors, is_in_table: Bool) -> Text {
  claim is_code_span(result, text, beside, is_in_table)

  var run = "`"
  while text.contains(run) {
    invariant run.size > 0 and every byte in run.bytes { byte == '`' }

    run.push('`')
  }

  padding = if text.starts_with("`") or text.ends_with("`") { " " } else { "" }
  before = if beside.follows_backtick { " " } else { "" }
  after = if beside.precedes_backtick { " " } else { "" }
  code = if is_in_table { text.replace("|", "\\|") } else { copy text }
  "{before}{run}{padding}{code}{padding}{run}{after}"
}

// Returns `to`, where the scan goes on.
fn hide(edit prose: List<u8>, from: Int, to: Int, filler: u8) -> Int {
  for at in from..to {
    if prose[at] != '\n' { prose[at] = filler }
  }

  to
}

fn never_closed(what: Str, text: Str, at: Int) -> Mistake {
  Mistake(text[..at].count("\n"), "this {what} is never closed")
}

fn line_at(text: Str, from: Int) -> Str { text[from..].cut('\n').0 }

fn content_of(line: Str) -> Str { line[content_start(line)..].trim_end() }

// Returns the column where a line's text or list marker begins, or none if it has only a margin. A
// > is part of the margin, since quotations aren't taken off a line first, as tables.stet does.
fn margin_width(line: Str) -> Int? {
  margin = line.bytes.skip(0, margin_bytes)
  if line[margin..].is_blank() { none } else { width(line[..margin]) }
}

// A line to the fence's left suggests that its author took it for closed, so it can't hide a
// directive from there on.
fn fence_end(text: Str, from: Int, fence: Fence) -> Int {
  var at = from + line_at(text, from).size, may_have_ended = false
  while at < text.size {
    line = line_at(text, at + 1)
    at += 1 + line.size
    if fence.is_closed_by(line) { return at }
    if quote_depth(line) < fence.quote_depth { break }
    if margin_width(line) is some(column) and column < fence.column { may_have_ended = true }
    if may_have_ended and not directives.find(line).is_empty() { break }
  }

  fail never_closed("code block", text, from)
}

// Only a comment that begins its line may go on past `limit`, where its paragraph ends.
fn comment_end(text: Str, from: Int, limit: Int) -> Int {
  size = text[from + 2..].find_bytes("-->") else fail never_closed("comment", text, from)
  end = from + 2 + size + "-->".size
  if end > limit and not begins_line(text, from) { fail never_closed("comment", text, from) }
  end
}

fn begins_line(text: Str, at: Int) -> Bool {
  (first_line, last_line) = text[..at].cut_last('\n')
  before = last_line else first_line
  content_start(before) == before.size
}

// A span ends at the next run of as many backticks, unless a directive begins a line before that.
// So a stray backtick above can't hide one.
fn code_span_end(text: Str, from: Int, backticks: Int) -> Int? {
  var at = from
  while at < text.size {
    if text[at] == '\n' and content_of(line_at(text, at + 1)).starts_with("@@") { return none }
    run_end = text.bytes.skip(at, "`")
    if run_end - at == backticks { return run_end }
    at = max(run_end, at + 1)
  }

  none
}

// Returns where the paragraph, heading or other block that begins at `from` ends. With `may_hang`,
// a line that hangs under its first is part of it, whatever that line looks like.
fn paragraph_end(text: Str, from: Int, may_hang: Bool) -> Int {
  first = line_at(text, from)
  var end = from + first.size
  if stands_alone(first) or content_of(first).starts_with("|") { return end }
  while end < text.size {
    line = line_at(text, end + 1)
    looks_new = stands_alone(line) or interrupts(line, first)
    if looks_new and not (may_hang and hangs_under(line, first)) { break }
    end += 1 + line.size
  }

  end
}

// No block can begin four columns to the right of a paragraph's text. An answer can, or a mistyped
// comment would pass it on to the students.
fn hangs_under(line: Str, first: Str) -> Bool {
  margin_width(line) is some(column)
    and column >= width(first[..content_start(first)]) + code_indent
    and quote_depth(line) <= quote_depth(first)
    and not is_answer_boundary(content_of(line))
}

fn is_answer_boundary(content: Str) -> Bool {
  (content.starts_with("@@answer(") or content.starts_with("@@end("))
    and content.find(')') == content.size - 1
}

// A blank line, a rule, a heading, a table's row, a comment, an excerpt and the lines that open and
// close an answer are in no paragraph.
fn stands_alone(line: Str) -> Bool {
  content = content_of(line)
  has_only_ruling(content)
    or is_heading(content)
    or (content.starts_with("|") and content.ends_with("|"))
    or ["<!--", "@@excerpt", "@@snippet"].any(start => content.starts_with(start))
    or is_answer_boundary(content)
}

// Says whether a line begins a fence, a quotation or a list item, under a paragraph's `first` line.
fn interrupts(line: Str, first: Str) -> Bool {
  if opening_fence(line) is not none or quote_depth(line) > quote_depth(first) { return true }
  margin = line.bytes.skip(0, margin_bytes)

  // Lists aren't followed here, so any marker to the left of the text is taken for a next item.
  spaced_marker(line, margin) is some(marker)
    and (marker.may_interrupt() or margin < content_start(first))
}
