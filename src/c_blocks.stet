// Finds the blocks of C and C++ by following braces and statements. It doesn't try to tell a
// function from any other block, so ISR(TIMER0_OVF_vect) { … } needs no special case.
import ./blocks { Block, Frame, FrameId, Outline, Span }
import ./hash_lines { HashLine }
import ./mistakes { Mistake }
import ./tokens { Token }

// Every statement gets a block, which its else, its catch or its do's while goes on with.
data Statement {
  block: Int,
  lines: List<Span> = [],  // These have its tokens, since it began or last had a brace or a header.
  depth: Int = 0,  // This counts the open parentheses and brackets.
  open_dos: Int = 0,  // This counts the `do`s that haven't had their `while`.
  label: Label? = none,  // It has had a word such as `case`, so a colon would end a label.
  versions: List<Int> = [],  // The blocks that other branches of an #if ended with in its place.
  is_in_condition: Bool = false,
  is_controlled: Bool = false,   // It has had a header such as `if (a)` or `else`.
  has_value: Bool = false,       // Since its header, it has had an `=`, a `return` or a `<<`.
  outlasts_brace: Bool = false,  // Its next brace is a typedef's or a requires expression's.
  has_constraint: Bool = false,
  has_parentheses: Bool = false,
  has_initializers: Bool = false,  // It has reached the colon in Led(int pin) : pin{pin} { … }.
}

data Label {
  line: Int,
  joins: FrameId?,  // The labels before it that have the same body, as in `case 1: case 2:`.
}

data OpenBrace {
  owner: Statement,
  is_mid_statement: Bool,  // The owner goes on after it, as it does after a lambda in a call.
  is_list: Bool,           // It holds values between commas, and not statements.
}

// All that depends on the code that has been read so far.
data Place {
  open: List<OpenBrace> = [],
  labels: List<FrameId?> = [none],  // The labels in force, at each depth of braces.
  bare_labels: FrameId? = none,     // These are in force, and have had no code yet.
  statement: Statement? = none,
  finished: Statement? = none,
  previous: Text = "",
  old_style_header: Int? = none,  // The latest line like `int f(a) int a;`, whose body may follow.
  is_disabled: Bool = false,      // It's under #if 0, where braces needn't match.
}

// An #if that hasn't reached its #endif. Every branch is read from the same place, since each may
// have its own version of a function's header.
data Conditional {
  first_line: Int,
  frame: FrameId,
  before: Place,
  is_branch_disabled: Bool,
  has_else: Bool = false,
  branch_ends: List<Place> = [],  // This leaves out a disabled branch.
}

data Reader {
  found: List<Block> = [],
  place: Place = Place {},
  conditionals: List<Conditional> = [],
  outline: Outline = Outline {},
  stretch_start: Int = 0,
  previous_line: Int = 0,
}

pub fn find(all_tokens: [Token], all_hash_lines: [HashLine]) -> Outline {
  var reader = Reader {}, at = 0
  for hash_line in all_hash_lines {
    reader.read_code(all_tokens[at..hash_line.from])
    reader.read_hash_line(hash_line)
    at = hash_line.end()
  }

  reader.read_code(all_tokens[at..])
  if reader.conditionals.last() is some(conditional) {
    fail Mistake(conditional.first_line, "this #if has no #endif")
  }

  if reader.place.open.last() is some(brace) {
    fail Mistake(reader.found[brace.owner.block].span.first, "this block's \{ is never closed")
  }

  reader.found.retain(block => block.is_context())
  reader.outline.blocks.append(take reader.found)
  reader.outline
}

fn Reader.read_code(edit self, code: [Token]) {
  for token in code {
    if token.kind != :comment { @read(token) }
  }
}

// A macro's braces needn't balance, so they aren't followed.
fn Reader.read_hash_line(edit self, hash_line: HashLine) {
  words = hash_line.words()
  lines = tokens.lines_of(words)
  keyword = words.get(1)?.text else ""
  match keyword {
    "if" => @begin_conditional(lines, is_disabled: words.size == 3 and words[2].text == "0")
    "ifdef" | "ifndef" => @begin_conditional(lines, is_disabled: false)
    "else" | "elif" | "elifdef" | "elifndef" => {
      conditional = @end_branch(keyword, lines)
      @place = conditional.before
      has_else = keyword == "else"
      @conditionals.push(Conditional { ..conditional, is_branch_disabled: false, has_else })
    }
    "endif" => {
      conditional = @end_branch(keyword, lines)
      span = Span(conditional.first_line, lines.last)
      @outline.blocks.push(Block.needing(span, [conditional.frame]))
      @join_branches(conditional)
    }
    else => if lines.first < lines.last { @found.push(Block.between(lines.first, lines.last)) }
  }
}

fn Reader.begin_conditional(edit self, lines: Span, is_disabled: Bool) {
  frame = @link(lines, none)
  @conditionals.push(Conditional {
    first_line: lines.first,
    frame,
    before: @place,
    is_branch_disabled: is_disabled,
  })

  if is_disabled { @place = Place { is_disabled, labels: @place.labels } }
}

// Adds the frame of an #if or a label, which is always shown with the #ifs around it.
fn Reader.link(edit self, lines: Span, joins: FrameId?) -> FrameId {
  needs = [@conditionals.last()?.frame, joins].filter_map(frame => frame)
  @outline.share(Frame { lines: [lines], needs })
}

fn Reader.end_branch(edit self, word: Str, lines: Span) -> Conditional {
  var conditional = @conditionals.pop() else fail Mistake(lines.first, "this #{word} has no #if")
  @outline.shared[conditional.frame].lines.push(lines)
  @end_stretch(lines.last, next: lines.last + 1)
  if not conditional.is_branch_disabled { conditional.branch_ends.push(@place) }
  conditional
}

// Goes on from the first branch that opened or closed a brace, since a later #if probably undoes
// that. What the other branches left open is taken for another version of the same blocks.
fn Reader.join_branches(edit self, conditional: Conditional) {
  ends = conditional.branch_ends
  start = conditional.first_line
  @place = ends.first_where(end => end.open.size != conditional.before.open.size)
    else ends.first()
    else conditional.before
  for end in ends {
    for depth in 0..min(end.open.size, @place.open.size) {
      @share_frame(end.open[depth].owner.block, @place.open[depth].owner.block, start)
    }

    // They're only joined to it if an else or a do's while follows the #endif.
    if end.finished is some(version)
        and version.is_controlled
        and edit @place.finished is some(kept) {
      for block in [version.block] + version.versions { kept.versions.push_unique(block) }
    }

    if end.statement is some(other) and edit @place.statement is some(kept) {
      for span in other.lines.filter(span => span.first > start) { kept.lines.push_unique(span) }
      @share_frame(other.block, kept.block, start)
    }

    @go_on_under(end)
  }

  // An #if with no #else counts as having an empty one, which has no lines of its own to share.
  if not conditional.has_else { @go_on_under(conditional.before) }
}

// The code after the #endif is under this branch's labels too, and any header that has no body yet.
fn Reader.go_on_under(edit self, end: Place) {
  @place.bare_labels = @unite(@place.bare_labels, end.bare_labels)
  for depth in 0..min(end.labels.size, @place.labels.size) {
    @place.labels[depth] = @unite(@place.labels[depth], end.labels[depth])
  }

  if @place.statement is none
      and end.statement is some(header)
      and header.is_controlled
      and header.depth == 0
      and end.open.size == @place.open.size {
    @place.statement = header
  }
}

// Returns a set of labels that has those of both. Its frame has no lines of its own.
fn Reader.unite(edit self, labels: FrameId?, others: FrameId?) -> FrameId? {
  first = labels else return others
  if others is not some(second) or second == first { return first }
  @outline.share(Frame { needs: [first, second] })
}

// Gives the block `to` what the block `from` has framed below the line `start`.
fn Reader.share_frame(edit self, from: Int, to: Int, start: Int) {
  if from == to { return }
  for span in @found[from].frame.lines.filter(span => span.first > start) {
    @found[to].add_frame(span)
  }
}

fn Reader.read(edit self, token: Token) {
  bare_labels = @place.bare_labels.take()
  if token.text == "}" {
    @close_brace(token.first_line)
  } else {
    var statement = @place.statement.take() else @begin_statement(token)
    if token.kind == :word and @place.previous == ")" and statement.depth == 0 {
      @read_word_after_call(edit statement, token)
    }

    if @may_begin_label(statement, token) { @read_label_word(edit statement, token, bare_labels) }
    statement.add_line(token.first_line)
    @continue_statement(statement, token)
  }

  @place.previous = token.text
  @previous_line = token.last_line
}

// What came before may be the header of an old-style function, or a macro that stands for a loop.
fn Reader.read_word_after_call(edit self, edit statement: Statement, word: Token) {
  @place.old_style_header = @found[statement.block].span.first
  if word.starts_line { @frame_header(edit statement) }
}

fn Reader.begin_statement(edit self, token: Token) -> Statement {
  var statement = @continue_finished(token.text) else {
    @found.push(Block.at(token.first_line))
    Statement { block: @found.size - 1 }
  }

  is_old_style_body = token.text == "\{" and @place.previous == ";" and @place.open.is_empty()
  if is_old_style_body and @place.old_style_header is some(first) {
    statement.lines.push(Span(first, token.first_line))
  }

  statement
}

fn Reader.continue_finished(edit self, word: Str) -> Statement? {
  finished = try @place.finished
  if @place.previous == "}" and finished.goes_on_after_brace(word) { return finished }
  continues = match word {
    "else" | "catch" => true
    "while" => finished.open_dos > 0
    else => false
  }

  if not continues { return none }
  for version in finished.versions { @share_frame(version, finished.block, start: -1) }
  open_dos = if word == "while" { finished.open_dos - 1 } else { finished.open_dos }
  Statement { block: finished.block, open_dos }
}

// The braces may have been a value's, as in `x = Point{1, 2} + offset`.
fn Statement.goes_on_after_brace(self, symbol: Str) -> Bool {
  match symbol {
    ";" | "." | "?" | ":" | "<" | ">" | "=" | "/" | "%" | "&" | "|" | "^" => true
    "+" | "-" | "*" | "!" | "(" => @has_value   // These can also begin a statement,
    "," | "[" => @has_value and @is_controlled  // and these a table's next item or a declaration.
    else => false
  }
}

fn Statement.add_line(edit self, line: Int) {
  if edit @lines.last() is some(span) and line <= span.last + 1 {
    span.last = line
  } else {
    @lines.push(Span(line, line))
  }
}

fn Reader.continue_statement(edit self, take statement: Statement, token: Token) {
  is_outermost = statement.depth == 0
  match token.text {
    "\{" => return @open_brace(statement)
    ";" if is_outermost => return @end_statement(statement, token.first_line)
    "," if is_outermost and @is_in_list() => return
    ":" if is_outermost and statement.label is some(label) => return @end_label(label, token)
    ":" if is_outermost => statement.has_initializers = statement.has_parentheses
    "(" | "[" => {
      statement.depth += 1
      statement.has_parentheses = true
    }
    ")" | "]" if not is_outermost => {
      statement.depth -= 1
      if statement.depth == 0 and statement.is_in_condition { @end_control_header(edit statement) }
    }
    "if" | "for" | "while" | "switch" if is_outermost => statement.is_in_condition = true
    "=" | "<" | "return" if is_outermost => statement.has_value = true
    "typedef" if is_outermost => statement.outlasts_brace = true
    "requires" if is_outermost => {
      // The first begins a clause, in which any other begins an expression.
      statement.outlasts_brace =
        statement.has_constraint and @place.previous is "requires" | "&" | "|"
      statement.has_constraint = true
    }
    "else" if is_outermost => @end_control_header(edit statement)
    "do" if is_outermost => {
      statement.open_dos += 1
      @end_control_header(edit statement)
    }
    else => {}
  }

  @place.statement = statement
}

// A header is framed as soon as it ends, since no brace may follow it.
fn Reader.end_control_header(edit self, edit statement: Statement) {
  @frame_header(edit statement)
  statement.is_in_condition = false
  statement.is_controlled = true
  statement.has_value = false
}

fn Reader.is_in_list(self) -> Bool { @place.open.last() is some(brace) and brace.is_list }

// A long statement is shown by its two ends.
fn Reader.end_statement(edit self, take statement: Statement, line: Int) {
  first = statement.lines[0].first
  @found[statement.block].add_frame(Span(first, first))
  @found[statement.block].add_frame(Span(line, line))
  @place.finished = statement
}

fn Reader.frame_header(edit self, edit statement: Statement) {
  for span in statement.lines { @found[statement.block].add_frame(span) }
  statement.lines.clear()
}

// A label may follow a goto's label, a macro with no semicolon, or a header whose body was in an
// #if, and so not begin its statement. In C, a word such as `private` may be a name.
fn Reader.may_begin_label(self, statement: Statement, word: Token) -> Bool {
  is_in_body = statement.is_controlled and @place.previous is not ";" | "}"
  statement.depth == 0 and not is_in_body and match word.text {
    "case" | "default" => true
    "public" | "protected" | "private" =>
      statement.lines.is_empty() or word.starts_line or @place.previous == ")"
    else => false
  }
}

fn Reader.read_label_word(
  edit self,
  edit statement: Statement,
  word: Token,
  bare_labels: FrameId?,
) {
  joins = if word.text is "case" | "default" { bare_labels } else { none }
  if joins is none { @end_stretch_before(word.first_line) }
  statement.label = Label { line: word.first_line, joins }
}

fn Reader.end_label(edit self, label: Label, colon: Token) {
  lines = Span(label.line, colon.first_line)
  labels = @link(lines, label.joins)
  @outline.blocks.push(Block.needing(lines, [labels]))
  @place.labels[@place.labels.size - 1] = labels
  @place.bare_labels = labels
  @place.finished = none
}

// Call this before the labels in force change.
fn Reader.end_stretch(edit self, last: Int, next: Int) {
  needs = @place.labels.filter_map(labels => labels)
  if @stretch_start <= last and not needs.is_empty() {
    @outline.blocks.push(Block.needing(Span(@stretch_start, last), needs))
  }

  @stretch_start = next
}

// If there's earlier code on the line, it's in both stretches.
fn Reader.end_stretch_before(edit self, line: Int) {
  @end_stretch(max(line - 1, @previous_line), next: line)
}

fn Reader.open_brace(edit self, take owner: Statement) {
  @frame_header(edit owner)
  is_initializer = owner.has_initializers and @place.previous is not ")" | "}" | "."
  outlasts_brace = replace(edit owner.outlasts_brace, false)
  @place.open.push(OpenBrace {
    is_mid_statement: owner.depth > 0 or is_initializer or outlasts_brace,
    is_list: @place.previous == "=" or (@is_in_list() and @place.previous is "," | "\{"),
    owner,
  })

  @place.labels.push(none)
  @place.finished = none
}

fn Reader.close_brace(edit self, line: Int) {
  if @place.is_disabled and @place.open.is_empty() { return }
  brace = @place.open.pop() else fail Mistake(line, "this } closes nothing")
  if @place.labels[@place.labels.size - 1] is not none { @end_stretch_before(line) }
  _ = @place.labels.pop()
  @found[brace.owner.block].add_frame(Span(line, line))
  @place.statement = if brace.is_mid_statement { copy brace.owner } else { none }
  @place.finished = brace.owner
}
