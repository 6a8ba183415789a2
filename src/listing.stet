// Lays out chosen lines of a file as a numbered listing, with a notice for each skipped stretch,
// and for each task that's held back.
import ./source_lines { Line, indentation }

// Line numbers start at 1, and a stretch includes both of its ends.
pub type Row =
  | code(number: Int, text: Text)
  | skipped(first: Int, last: Int)
  | task(first: Int, last: Int)

pub data Listing { indent: Text, rows: List<Row> }

pub spec fn first_number(row: Row) -> Int {
  match row {
    :code(number, _) => number
    :skipped(first, _) | :task(first, _) => first
  }
}

spec fn last_number(row: Row) -> Int {
  match row {
    :code(number, _) => number
    :skipped(_, last) | :task(_, last) => last
  }
}

spec fn is_truthful(row: Row, lines: [Line], wanted: [Bool], hidden: [Bool], indent: Str) -> Bool {
  require wanted.size == lines.size == hidden.size

  match row {
    :code(number, text) => 1 <= number <= lines.size
      and wanted[number - 1]
      and not hidden[number - 1]
      and lines[number - 1].fate is not :dropped(_)
      and is_dedented(text, lines[number - 1].text, indent)
    :skipped(first, last) => 1 <= first <= last <= lines.size
      and every at in first - 1..last { lines[at].fate is :dropped(_) or not wanted[at] }
    :task(first, last) => is_whole_task(hidden, first, last)
      and any at in first - 1..last { wanted[at] and lines[at].fate is not :dropped(_) }
  }
}

// The lines with these numbers are hidden, and those on either side aren't.
pub spec fn is_whole_task(hidden: [Bool], first: Int, last: Int) -> Bool {
  1 <= first <= last <= hidden.size
    and every at in first - 1..last { hidden[at] }
    and (first == 1 or not hidden[first - 2])
    and (last == hidden.size or not hidden[last])
}

// A blank line may be shorter than the indentation, and is then shown as empty.
spec fn is_dedented(shown: Str, original: Str, indent: Str) -> Bool {
  original.bytes == indent.bytes + shown.bytes or (original.is_blank() and shown.is_empty())
}

pub spec fn shows(listing: Listing, line: Int) -> Bool {
  any row in listing.rows { row is :code(number, _) and number == line + 1 }
}

pub spec fn holds_back(listing: Listing, line: Int) -> Bool {
  any row in listing.rows { row is :task(first, last) and first <= line + 1 <= last }
}

// Each numbered row is that line of the file, less one shared indentation. The rows are in order,
// none repeats a line, and only a dropped line can be missing without a notice.
pub spec fn is_faithful(listing: Listing, lines: [Line]) -> Bool {
  every byte in listing.indent.bytes { byte == ' ' or byte == '\t' }
    and every row in listing.rows {
      1 <= first_number(row) <= last_number(row) <= lines.size
        and if row is :code(number, text) {
          is_dedented(text, lines[number - 1].text, listing.indent)
        }
    }
    and every at in 1..listing.rows.size {
      last_number(listing.rows[at - 1]) < first_number(listing.rows[at])
    }
    and every at, line in lines {
      line.fate is :dropped(_)
        or any row in listing.rows { first_number(row) <= at + 1 <= last_number(row) }
    }
}

// `wanted` says for each line whether to show it. Each run of `hidden` lines is a task, which
// becomes one notice if any of it is wanted.
pub fn lay_out(lines: [Line], wanted: [Bool], hidden: [Bool]) -> Listing {
  require wanted.size == lines.size == hidden.size
  claim is_faithful(result, lines)
  claim every at, line in lines {
    shows(result, at) == (wanted[at] and line.fate is not :dropped(_) and not hidden[at])
  }

  claim every at, line in lines {
    if wanted[at] and line.fate is not :dropped(_) and hidden[at] { holds_back(result, at) }
  }

  // Each numbered row is that line of the file, and no skip notice hides a line that was wanted.
  claim every row in result.rows { is_truthful(row, lines, wanted, hidden, result.indent) }

  indent = common_indent(lines, wanted, hidden)
  var rows = List<Row>(), done = 0
  for at, line in lines {
    invariant every passed in done..at { lines[passed].fate is :dropped(_) or not wanted[passed] }

    if line.is_dropped() or not wanted[at] or at < done { continue }
    (from, to) = if hidden[at] { task_around(hidden, at) } else { (at, at + 1) }
    if has_source(lines[done..from]) { rows.push(:skipped(done + 1, from)) }
    rows.push(if hidden[at] { :task(from + 1, to) } else { :code(to, dedent(line.text, indent)) })
    done = to
  }

  if has_source(lines[done..]) { rows.push(:skipped(done + 1, lines.size)) }
  Listing { indent, rows }
}

// Returns the index of the task's first line, and the one after its last.
fn task_around(hidden: [Bool], at: Int) -> (Int, Int) {
  require 0 <= at < hidden.size and hidden[at]
  claim result.0 <= at < result.1 and is_whole_task(hidden, result.0 + 1, result.1)

  var from = at, to = at + 1
  while from > 0 and hidden[from - 1] { from -= 1 }
  while to < hidden.size and hidden[to] { to += 1 }
  (from, to)
}

fn has_source(lines: [Line]) -> Bool { lines.any(line => not line.is_dropped()) }

// Tabs and spaces are compared as they are, since a tab's width isn't known.
fn common_indent(lines: [Line], wanted: [Bool], hidden: [Bool]) -> Text {
  var common: Text? = none
  for at, line in lines {
    if not wanted[at] or hidden[at] or not line.has_content() { continue }
    indent = indentation(line.text)
    common = if common is some(so_far) { copy indent.common_prefix(so_far) } else { copy indent }
  }

  common else ""
}

fn dedent(text: Str, indent: Str) -> Str {
  if text.is_blank() and not text.starts_with(indent) { return "" }
  text.strip_prefix(indent) else panic("every shown line has the common indentation")
}

// What a row reads as, after the spaces that line it up.
spec fn row_text(row: Row, callouts: [Int]) -> [u8] {
  match row {
    :code(number, text) => signed_decimal(number)
      + " |"
      + (if text.is_empty() { "" } else { " " + text.bytes })
      + arrow_text(callouts)
    :task(first, last) if first == last =>
      ": ... line " + signed_decimal(first) + " is yours to write ..."
    :task(first, last) => ": ... lines "
      + signed_decimal(first)
      + "-"
      + signed_decimal(last)
      + " are yours to write ..."
    :skipped(first, last) if first == last => ": ... line " + signed_decimal(first) + " skipped ..."
    :skipped(first, last) =>
      ": ... lines " + signed_decimal(first) + "-" + signed_decimal(last) + " skipped ..."
  }
}

spec fn arrow_text(callouts: [Int]) -> [u8] {
  last = callouts.last() else return []
  before = if callouts.size == 1 { "  <--" } else { arrow_text(callouts[..callouts.size - 1]) }
  before + " (" + signed_decimal(last) + ")"
}

pub spec fn is_printed(printed: [u8], row: Row, callouts: [Int]) -> Bool {
  text = row_text(row, callouts)
  printed == repeated_byte(' ', printed.size - text.size) + text
}

// Returns the lines to print. `callouts` gives the callouts' numbers for each line number.
pub fn Listing.render(self, callouts: Map<Int, List<Int>>) -> List<Text> {
  claim result.size == @rows.size
  claim every at, row in @rows {
    is_printed(result[at], row, callouts.get(first_number(row)) else [])
  }

  width = @number_width()
  @rows.map(row => match row {
    :code(number, text) => render_code(number, text, callouts.get(number) else [], width)
    :skipped(first, last) => render_notice(first, last, width)
    :task(first, last) => render_task(first, last, width)
  })
}

fn render_code(number: Int, text: Str, callouts: [Int], width: Int) -> Text {
  claim is_printed(result, :code(number, text), callouts)

  var printed = "{number}".pad_start(width) + " |"
  if not text.is_empty() { printed.add(" {text}") }
  printed + render_arrow(callouts)
}

fn render_arrow(callouts: [Int]) -> Text {
  claim result.bytes == arrow_text(callouts)

  var arrow = ""
  for at, number in callouts {
    if at == 0 { arrow.add("  <--") }
    arrow.add(" ({number})")
  }

  arrow
}

fn render_notice(first: Int, last: Int, width: Int) -> Text {
  claim is_printed(result, :skipped(first, last), [])

  stretch = if first == last { "line {first}" } else { "lines {first}-{last}" }
  "{"".pad_start(width)} : ... {stretch} skipped ..."
}

fn render_task(first: Int, last: Int, width: Int) -> Text {
  claim is_printed(result, :task(first, last), [])

  stretch = if first == last { "line {first} is" } else { "lines {first}-{last} are" }
  "{"".pad_start(width)} : ... {stretch} yours to write ..."
}

// Code with tabs has to start on a tab stop, or it wouldn't line up as it does in an editor.
fn Listing.number_width(self) -> Int {
  var width = 1, has_tabs = false
  for row in @rows {
    if row is :code(number, text) {
      width = max(width, "{number}".size)
      has_tabs = has_tabs or text.has('\t')
    }
  }

  if has_tabs { (width + " | ".size).round_up(8) - " | ".size } else { width }
}
