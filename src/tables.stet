// Finds the values that are in an edition's tables, by following its blocks as GitHub's Markdown
// does. The only HTML that it knows is a comment. The top of markdown_lines.stet says why it's
// stricter than markdown.stet.
import ./handout_parts { Part }
import ./markdown_lines {
  Fence, code_indent, is_heading, is_rule, is_ruled_cell, is_underline, list_marker, opening_fence,
  without_tabs,
}

// An item's `indent` is how far its text is from the text of whatever holds it.
type Container = quotation | item(indent: Int)

// The block that the next line may go on with. Any paragraph's last line may be a table's header.
type Leaf = nothing | paragraph(last_line: Str) | rows | fence(Fence) | comment

// Returns the index of each value's part that's in a table. An answer can begin or end a table, so
// ask this of the edition that's being made.
pub fn quotes_in(parts: [Part]) -> Set<Int> {
  if not parts.any(part => part is :quote(_)) { return Set() }

  // Each directive is replaced by something that makes the same blocks as what it becomes.
  pieces = parts.map(part => match part {
    :prose(text) => copy text
    :boundary(_) => ""
    :excerpt(excerpt) => "```\n{excerpt.margin}```"
    :mention(_) | :quote(_) => "x"
  })

  table_lines = lines_in(pieces.join(""))
  var found = Set<Int>(), line = 0
  for at, piece in pieces {
    if parts[at] is :quote(_) and table_lines.has(line) { found.add(at) }
    line += piece.count("\n")
  }

  found
}

// Returns the index of each line that's in a table.
fn lines_in(text: Str) -> Set<Int> {
  lines = text.lines().map(line => without_tabs(line))
  var found = Set<Int>(), open = List<Container>(), leaf: Leaf = :nothing
  for at, line in lines {
    follows_paragraph = leaf is :paragraph(_)
    leaf = read_line(line, edit open, leaf)
    if leaf is not :rows { continue }
    if follows_paragraph { found.add(at - 1) }
    found.add(at)
  }

  found
}

fn read_line(line: Str, edit open: List<Container>, above: Leaf) -> Leaf {
  var rest = line, kept = 0
  while open.get(kept) is some(container) and container.inside(rest) is some(inner) {
    rest = inner
    kept += 1
  }

  if kept < open.size {
    // Only a paragraph can go on without its margin.
    if above is :paragraph(_) and (is_hanging(rest) or is_text(rest, in_paragraph: false)) {
      return :paragraph(rest)
    }

    open.truncate(kept)
  } else if next_leaf(above, rest) is some(leaf) {
    return leaf
  }

  while opening(rest, in_paragraph: false) is some(container) {
    open.push(container)
    rest = container.after_marker(rest)
  }

  first_leaf(rest)
}

fn leading_spaces(line: Str) -> Int { line.bytes.skip(0, " ") }

// Returns the rest of a line, if it's still in this container.
fn Container.inside(self, line: Str) -> Str? {
  is_inside = match self {
    :quotation => opening(line, in_paragraph: false) == :quotation
    :item(indent) => line.is_blank() or leading_spaces(line) >= indent
  }

  if is_inside { @after_marker(line) } else { none }
}

fn Container.after_marker(self, line: Str) -> Str {
  match self {
    :quotation => line[leading_spaces(line) + 1..].trim_prefix(" ")
    :item(indent) => line[line.first_bytes(indent).size..]  // A blank line may have wide spaces.
  }
}

// An item with no text can't interrupt a paragraph.
fn opening(line: Str, in_paragraph: Bool) -> Container? {
  start = leading_spaces(line)
  if start >= code_indent or is_rule(line) { return none }
  if line.get(start) == '>' { return :quotation }

  marker = try list_marker(line, start)
  text = line[marker.end..]
  gap = leading_spaces(text)
  if text.is_blank() {
    return if in_paragraph { none } else { :item(marker.end + 1) }
  }

  if gap == 0 or (in_paragraph and not marker.may_interrupt()) { return none }
  :item(marker.end + if gap > code_indent { 1 } else { gap })
}

// Reads a line that nothing above goes on through.
fn first_leaf(line: Str) -> Leaf {
  content = line.trim()
  if content.is_empty() or leading_spaces(line) >= code_indent { return :nothing }
  if is_heading(content) or is_rule(content) { return :nothing }
  if content.starts_with("<!--") { return comment_after(content) }
  if opening_fence(content) is some(fence) { :fence(fence) } else { :paragraph(line) }
}

// Returns none unless the line belongs to the block above it.
fn next_leaf(above: Leaf, line: Str) -> Leaf? {
  match above {
    :nothing => none
    :fence(fence) => if fence.is_closed_by(line) { :nothing } else { above }
    :comment => comment_after(line)
    :rows => if is_hanging(line) or is_text(line, in_paragraph: false) { :rows } else { none }
    :paragraph(_) if is_hanging(line) => :paragraph(line)
    :paragraph(_) if is_underline(line.trim()) => :nothing
    :paragraph(_) if not is_text(line, in_paragraph: true) => none
    :paragraph(header) => if is_under_header(line, header) { :rows } else { :paragraph(line) }
  }
}

fn is_hanging(line: Str) -> Bool { leading_spaces(line) >= code_indent and not line.is_blank() }

fn is_text(line: Str, in_paragraph: Bool) -> Bool {
  opening(line, in_paragraph) is none and first_leaf(line) is :paragraph(_)
}

fn comment_after(line: Str) -> Leaf {
  if line.contains("-->") { :nothing } else { :comment }
}

fn is_under_header(line: Str, header: Str) -> Bool {
  cells = cells_of(line)
  cells.all(cell => is_ruled_cell(cell))
    and cells.size == cells_of(header.replace("\\|", "\\")).size
}

fn cells_of(row: Str) -> List<Str> {
  row.trim().trim_prefix("|").trim_suffix("|").split('|').list()
}
