// Follows the statements and braces of C and C++, and frames each statement. It doesn't try to tell
// a function from any other block, so ISR(TIMER0_OVF_vect) { … } needs no special case.
import ./blocks { Block, Span }
import ./c_labels { Event, Label, Labels }
import ./mistakes { Mistake }
import ./tokens { Token }

// Every statement gets a block, which its else, its catch or its do's while goes on with.
data Statement {
  block: BlockId,
  lines: List<Span> = [],  // These have its tokens, since it began or last had a brace or a header.
  depth: Int = 0,  // This counts the open parentheses and brackets.
  open_dos: Int = 0,  // This counts the `do`s that haven't had their `while`.
  label: Label? = none,  // It has had a word such as `case`, so a colon would end a label.
  versions: List<BlockId> = [],  // Other branches of an #if ended with these in its place.
  is_in_condition: Bool = false,
  is_controlled: Bool = false,   // It has had a header such as `if (a)` or `else`.
  has_value: Bool = false,       // Since its header, it has had an `=`, a `return` or a `<<`.
  outlasts_brace: Bool = false,  // Its next brace is a typedef's or a requires expression's.
  has_constraint: Bool = false,
  has_parentheses: Bool = false,
  has_initializers: Bool = false,  // It has reached the colon in Led(int pin) : pin{pin} { … }.
}

data OpenBrace {
  owner: Statement,
  is_mid_statement: Bool,  // The owner goes on after it, as it does after a lambda in a call.
  is_list: Bool,           // It holds values between commas, and not statements.
}

// The part of the state that each branch of an #if has its own version of.
pub type Place {
  open: List<OpenBrace> = [],
  statement: Statement? = none,
  finished: Statement? = none,
  previous: Text = "",
  old_style_header: Int? = none,  // The latest line like `int f(a) int a;`, whose body may follow.
  is_disabled: Bool = false,      // It's under #if 0, where braces needn't match.
}

pub fn Place.depth(self) -> Int { @open.size }

pub type Statements { pub place: Place = Place {}, found: List<Block> = [] }

type BlockId = index of Statements.found

pub fn Statements.new() -> Statements { Statements {} }

// Call this at the end of the file.
pub fn Statements.into_blocks(take self) -> List<Block> {
  if @place.open.last() is some(brace) {
    fail Mistake(@found[brace.owner.block].span.first, "this block's \{ is never closed")
  }

  @found.retain(block => block.is_context())
  @found
}

pub fn Statements.read(edit self, token: Token, labels: Labels) -> Event {
  event = if token.text == "}" {
    @close_brace(token.first_line)
  } else {
    @add_to_statement(token, labels)
  }

  @place.previous = token.text
  event
}

fn Statements.add_to_statement(edit self, token: Token, labels: Labels) -> Event {
  var statement = @place.statement.take() else @begin_statement(token)
  if token.kind == :word and @place.previous == ")" and statement.depth == 0 {
    @read_word_after_call(edit statement, token)
  }

  is_label_word = @may_begin_label(statement, token)
  statement.add_line(token.first_line)
  if not is_label_word { return @continue_statement(statement, token) }

  label = labels.label_at(token)
  statement.label = label
  @place.statement = statement
  :label_began(label)
}

// What came before may be the header of an old-style function, or a macro that stands for a loop.
fn Statements.read_word_after_call(edit self, edit statement: Statement, word: Token) {
  @place.old_style_header = @found[statement.block].span.first
  if word.starts_line { @frame_header(edit statement) }
}

fn Statements.begin_statement(edit self, token: Token) -> Statement {
  var statement = @continue_finished(token.text) else {
    @found.push(Block.at(token.first_line))
    Statement { block: BlockId(@found.size - 1) }
  }

  is_old_style_body = token.text == "\{" and @place.previous == ";" and @place.open.is_empty()
  if is_old_style_body and @place.old_style_header is some(first) {
    statement.lines.push(Span(first, token.first_line))
  }

  statement
}

fn Statements.continue_finished(edit self, word: Str) -> Statement? {
  finished = try @place.finished
  if @place.previous == "}" and finished.goes_on_after_brace(word) { return finished }
  continues = match word {
    "else" | "catch" => true
    "while" => finished.open_dos > 0
    else => false
  }

  if not continues { return none }
  for version in finished.versions { @copy_frame(version, finished.block) }
  open_dos = if word == "while" { finished.open_dos - 1 } else { finished.open_dos }
  Statement { block: finished.block, open_dos }
}

// The braces may have been a value's, as in `x = Point{1, 2} + offset`.
fn Statement.goes_on_after_brace(self, symbol: Str) -> Bool {
  match symbol {
    ";" | "." | "?" | ":" | "<" | ">" | "=" | "/" | "%" | "&" | "|" | "^" => true
    "+" | "-" | "*" | "!" | "(" => @has_value   // These can also begin a statement,
    "," | "[" => @has_value and @is_controlled  // and these a table's next item or a declaration.
    else => false
  }
}

fn Statement.add_line(edit self, line: Int) {
  if edit @lines.last() is some(span) and line <= span.last + 1 {
    span.last = line
  } else {
    @lines.push(Span(line, line))
  }
}

fn Statements.continue_statement(edit self, take statement: Statement, token: Token) -> Event {
  is_outermost = statement.depth == 0
  match token.text {
    "\{" => return @open_brace(statement)
    ";" if is_outermost => {
      @end_statement(statement, token.first_line)
      return :nothing
    }
    "," if is_outermost and @is_in_list() => return :nothing
    ":" if is_outermost and statement.label is some(label) => {
      @place.finished = none
      return :label_ended(label)
    }
    ":" if is_outermost => statement.has_initializers = statement.has_parentheses
    "(" | "[" => {
      statement.depth += 1
      statement.has_parentheses = true
    }
    ")" | "]" if not is_outermost => {
      statement.depth -= 1
      if statement.depth == 0 and statement.is_in_condition { @end_control_header(edit statement) }
    }
    "if" | "for" | "while" | "switch" if is_outermost => statement.is_in_condition = true
    "=" | "<" | "return" if is_outermost => statement.has_value = true
    "typedef" if is_outermost => statement.outlasts_brace = true
    "requires" if is_outermost => {
      // The first begins a clause, in which any other begins an expression.
      statement.outlasts_brace =
        statement.has_constraint and @place.previous is "requires" | "&" | "|"
      statement.has_constraint = true
    }
    "else" if is_outermost => @end_control_header(edit statement)
    "do" if is_outermost => {
      statement.open_dos += 1
      @end_control_header(edit statement)
    }
    else => {}
  }

  @place.statement = statement
  :nothing
}

// A header is framed as soon as it ends, since no brace may follow it.
fn Statements.end_control_header(edit self, edit statement: Statement) {
  @frame_header(edit statement)
  statement.is_in_condition = false
  statement.is_controlled = true
  statement.has_value = false
}

fn Statements.is_in_list(self) -> Bool { @place.open.last() is some(brace) and brace.is_list }

// A long statement is shown by its two ends.
fn Statements.end_statement(edit self, take statement: Statement, line: Int) {
  first = statement.lines[0].first
  @found[statement.block].add_frame(Span(first, first))
  @found[statement.block].add_frame(Span(line, line))
  @place.finished = statement
}

fn Statements.frame_header(edit self, edit statement: Statement) {
  for span in statement.lines { @found[statement.block].add_frame(span) }
  statement.lines.clear()
}

// A label may follow a goto's label, a macro with no semicolon, or a header whose body was in an
// #if, and so not begin its statement. In C, a word such as `private` may be a name.
fn Statements.may_begin_label(self, statement: Statement, word: Token) -> Bool {
  is_in_body = statement.is_controlled and @place.previous is not ";" | "}"
  statement.depth == 0 and not is_in_body and match word.text {
    "case" | "default" => true
    "public" | "protected" | "private" =>
      statement.lines.is_empty() or word.starts_line or @place.previous == ")"
    else => false
  }
}

fn Statements.open_brace(edit self, take owner: Statement) -> Event {
  @frame_header(edit owner)
  is_initializer = owner.has_initializers and @place.previous is not ")" | "}" | "."
  outlasts_brace = replace(edit owner.outlasts_brace, false)
  @place.open.push(OpenBrace {
    is_mid_statement: owner.depth > 0 or is_initializer or outlasts_brace,
    is_list: @place.previous == "=" or (@is_in_list() and @place.previous is "," | "\{"),
    owner,
  })

  @place.finished = none
  :brace_opened
}

fn Statements.close_brace(edit self, line: Int) -> Event {
  if @place.is_disabled and @place.open.is_empty() { return :nothing }
  brace = @place.open.pop() else fail Mistake(line, "this } closes nothing")
  @found[brace.owner.block].add_frame(Span(line, line))
  @place.statement = if brace.is_mid_statement { copy brace.owner } else { none }
  @place.finished = brace.owner
  :brace_closed
}

// Code under #if 0 is read as if it began the file.
pub fn Statements.disable(edit self) { @place = Place { is_disabled: true } }

// After an #endif, takes what a branch left open at its `end` for another version of the same
// blocks. Its own lines are those `below` the line of the #if.
pub fn Statements.add_versions(edit self, end: Place, below: Int) {
  for depth in 0..min(end.open.size, @place.open.size) {
    @copy_frame(end.open[depth].owner.block, @place.open[depth].owner.block, below)
  }

  // They're only joined to it if an else or a do's while follows the #endif.
  if end.finished is some(version)
      and version.is_controlled
      and edit @place.finished is some(kept) {
    for block in [version.block] + version.versions { kept.versions.push_unique(block) }
  }

  if end.statement is some(other) and edit @place.statement is some(kept) {
    for span in other.lines.filter(span => span.first > below) { kept.lines.push_unique(span) }
    @copy_frame(other.block, kept.block, below)
  }
}

// The code after an #endif is under any header that this branch left without a body.
pub fn Statements.go_on_under(edit self, end: Place) {
  if @place.statement is none
      and end.statement is some(header)
      and header.is_controlled
      and header.depth == 0
      and end.open.size == @place.open.size {
    @place.statement = header
  }
}

// Gives the block `to` all that the block `from` has framed, or just what's `below` a line.
fn Statements.copy_frame(edit self, from: BlockId, to: BlockId, below: Int? = none) {
  if from == to { return }
  for span in copy @found[from].frame.lines {
    if below is some(line) and span.first <= line { continue }
    @found[to].add_frame(span)
  }
}
