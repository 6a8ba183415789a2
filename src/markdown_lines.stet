// What one line of Markdown looks like. Two readers share this, and they differ on purpose:
// - markdown.stet reads the handout as it's written, to find what hides a directive. One reading
//   serves both editions, whose lists may differ, so it follows no lists and accepts any margin.
//   In doubt it ends a paragraph, since a stray backtick or <!-- then hides less.
// - tables.stet reads a finished edition, to find the rows where a | needs a backslash. A wrong
//   guess either way misquotes a value, so it follows lists and quotations as GitHub does.

// What may come before a block that's in a list or a quotation.
pub const margin_bytes = ascii_set(" \t>")

pub const code_indent = 4  // A line that's indented this far can't begin a block, other than code.

const tab_stop = 4
const digits = ascii_set("0123456789")
const ruling_bytes = ascii_set("-=*_|: \t")

fn tab_size(column: Int) -> Int { tab_stop - column % tab_stop }

// Returns the column that the start of a line reaches.
pub fn width(start: Str) -> Int {
  var column = 0
  for byte in start.bytes {
    column += if byte == '\t' { tab_size(column) } else { 1 }
  }

  column
}

// In the result, an offset is a column, so a list item can take just part of a tab.
pub fn without_tabs(line: Str) -> Text {
  var spaced = ""
  for at, piece in line.split('\t').list() {
    if at > 0 { spaced.add(" ".repeat(tab_size(spaced.size))) }
    spaced.add(piece)
  }

  spaced
}

// A bullet, or a number with its . or ). `end` is the offset just past it.
pub data ListMarker { number: Str, end: Int }

// A list that begins straight under a paragraph has bullets, or starts at 1.
pub fn ListMarker.may_interrupt(self) -> Bool { @number is "" | "1" }

// It's up to the caller to say what has to follow the marker. This and `spaced_marker` are inline,
// since each line of a handout is asked several times.
pub inline fn list_marker(line: Str, at: Int) -> ListMarker? {
  sign_at = line.bytes.skip(at, digits)
  sign = try line.get(sign_at)
  is_marker = if sign_at == at { sign is '-' | '*' | '+' } else { sign is '.' | ')' }
  if not is_marker { return none }
  ListMarker { number: line[at..sign_at], end: sign_at + 1 }
}

// Finds a marker that a blank follows. A bare one makes an empty item, which has no text and can't
// interrupt a paragraph, so it only matters to tables.stet, where it indents the lines below it.
pub inline fn spaced_marker(line: Str, at: Int) -> ListMarker? {
  marker = try list_marker(line, at)
  if line.get(marker.end) is some(' ' | '\t') { marker } else { none }
}

// Returns where a line's text begins, after any margin and list markers.
pub fn content_start(line: Str) -> Int {
  var at = line.bytes.skip(0, margin_bytes)
  while spaced_marker(line, at) is some(marker) { at = line.bytes.skip(marker.end, margin_bytes) }
  at
}

pub fn quote_depth(line: Str) -> Int { line[..content_start(line)].count(">") }

pub fn is_heading(content: Str) -> Bool {
  hashes = content.bytes.skip(0, "#")
  1 <= hashes <= 6 and content.get(hashes) is none | some(' ' | '\t')
}

// This is the loose test, for ending a paragraph. It accepts a blank line, a rule, an underline and
// a row such as |-|-|, and also what's left of a rule once each "- " is taken for a marker.
pub fn has_only_ruling(content: Str) -> Bool { content.bytes.skip(0, ruling_bytes) == content.size }

// These three are the exact tests, since each does something different to a table.
pub fn is_rule(line: Str) -> Bool {
  content = line.trim()
  content.get(0) is some(sign)
    and sign is '-' | '*' | '_'
    and content.bytes.all(byte => byte == sign or byte == ' ')
    and content.bytes.count(byte => byte == sign) >= 3
}

// This makes the paragraph above it a heading.
pub fn is_underline(content: Str) -> Bool { is_run(content, '-') or is_run(content, '=') }

// This is a cell of the row under a table's header, such as :--.
pub fn is_ruled_cell(cell: Str) -> Bool {
  is_run(cell.trim().trim_prefix(":").trim_suffix(":"), '-')
}

fn is_run(text: Str, sign: u8) -> Bool {
  not text.is_empty() and text.bytes.all(byte => byte == sign)
}

// `offset` counts the bytes before the run, and `column` is how far they reach.
pub type Fence { offset: Int, pub readonly column: Int, pub readonly quote_depth: Int, run: Str }

pub fn opening_fence(line: Str) -> Fence? {
  offset = content_start(line)
  is_backticks = line.get(offset) == '`'
  end = if is_backticks { line.bytes.skip(offset, "`") } else { line.bytes.skip(offset, "~") }
  if end - offset < 3 or (is_backticks and line[end..].has('`')) { return none }
  Fence {
    offset,
    column: width(line[..offset]),
    quote_depth: quote_depth(line),
    run: line[offset..end],
  }
}

pub fn Fence.is_closed_by(self, line: Str) -> Bool {
  offset = line.bytes.skip(0, margin_bytes)
  run = line[offset..].trim_end()
  offset < @offset + code_indent
    and line[..offset].count(">") == @quote_depth
    and run.starts_with(@run)
    and run.bytes.all(byte => byte == @run[0])
}
