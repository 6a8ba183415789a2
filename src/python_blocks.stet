// Finds the blocks of Python by following its indentation.
import ./blocks { Block, Span }
import ./mistakes { Mistake }
import ./tokens { Token }

const tab_width = 8  // This comes from Python's language reference.

// A statement or the header of one, which brackets or backslashes may spread over several lines, or
// else a comment that has a line to itself.
data LogicalLine {
  lines: Span,
  indent: Int,
  keyword: Str,
  has_colon: Bool,  // This leaves out any in brackets.
  is_header: Bool,
  is_comment: Bool,
}

data OpenBlock { block: Int, indent: Int }

pub fn find(code: Str, all_tokens: [Token]) -> List<Block> {
  var found = List<Block>(), open = List<OpenBlock>(), previous_keyword: Str = ""
  for line in logical_lines(code, all_tokens) {
    // A comment's indentation means nothing to Python, so it can't end a block.
    if not line.is_comment {
      continues = previous_keyword == "@" or line.keyword is "elif" | "else" | "except" | "finally"
      open.retain(
        outer => outer.indent < line.indent or (continues and outer.indent == line.indent)
      )
      if open.last()?.indent != line.indent {
        open.push(OpenBlock { block: found.size, indent: line.indent })
        found.push(Block.at(line.lines.first))
      }

      frame_statement(edit found[open[open.size - 1].block], line)
      previous_keyword = line.keyword
    }

    for outer in open {
      if outer.indent < line.indent { found[outer.block].reach(line.lines.last) }
    }
  }

  found.filter(block => block.is_context())
}

// A header is shown whole, but a long statement such as a table only by its two ends.
fn frame_statement(edit block: Block, line: LogicalLine) {
  if line.is_header {
    block.add_frame(line.lines)
  } else {
    block.add_frame(Span(line.lines.first, line.lines.first))
    block.add_frame(Span(line.lines.last, line.lines.last))
  }
}

fn logical_lines(code: Str, all_tokens: [Token]) -> List<LogicalLine> {
  var lines = List<LogicalLine>(), brackets = List<Int>()
  for token in all_tokens {
    if token.starts_line and brackets.is_empty() {
      lines.push(LogicalLine {
        lines: Span(token.first_line, token.last_line),
        indent: indent_before(code, token.from),
        keyword: token.text,
        has_colon: false,
        is_header: false,
        is_comment: token.kind == :comment,
      })
    }

    if token.kind == :comment { continue }
    edit line = lines.last() else panic("the first token starts a line")
    line.lines.last = token.last_line
    if token.text == ":" and brackets.is_empty() { line.has_colon = true }
    line.is_header = token.text == ":" or line.begins_header()
    if token.text is "(" | "[" | "\{" { brackets.push(token.first_line) }
    if token.text is ")" | "]" | "}" and brackets.pop() is none {
      fail Mistake(token.first_line, "this {token.text} closes nothing")
    }
  }

  if brackets.last() is some(line) { fail Mistake(line, "this bracket is never closed") }
  lines
}

// Such a line needn't end with its colon, since its body may follow on the same line.
fn LogicalLine.begins_header(self) -> Bool {
  if @keyword == "case" { return @has_colon }  // It may also be a variable's name.
  @keyword is "@" | "def" | "async" | "class" | "if" | "elif" | "for" | "while" | "with" | "except"
}

// CPython refuses a file whose meaning depends on a tab's width, but MicroPython doesn't.
fn indent_before(code: [u8], at: Int) -> Int {
  from = 1 + (code[..at].find_last_where(byte => byte is not ' ' | '\t') else -1)
  var column = 0
  for byte in code[from..at] {
    column = if byte == '\t' { (column + 1).round_up(tab_width) } else { column + 1 }
  }

  column
}
