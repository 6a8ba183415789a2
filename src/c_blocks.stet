// Finds the blocks of C and C++. Statements, labels and #ifs each have a module that follows them,
// and this one hands each what it needs of the file and of the others.
import ./blocks { Block, Outline, Span }
import ./c_conditionals { Conditional, Conditionals, Place }
import ./c_labels { Labels }
import ./c_statements { Statements }
import ./hash_lines { HashLine }
import ./tokens { Token }

data Reader {
  statements: Statements = Statements(),
  labels: Labels = Labels(),
  conditionals: Conditionals = Conditionals(),
  outline: Outline = Outline {},
}

pub fn find(all_tokens: [Token], all_hash_lines: [HashLine]) -> Outline {
  var reader = Reader {}, at = 0
  for hash_line in all_hash_lines {
    reader.read_code(all_tokens[at..hash_line.from])
    reader.read_hash_line(hash_line)
    at = hash_line.end()
  }

  reader.read_code(all_tokens[at..])
  reader.conditionals.check_closed()
  reader.outline.blocks.append((take reader.statements).into_blocks())
  reader.outline
}

fn Reader.read_code(edit self, code: [Token]) {
  conditional = @conditionals.innermost_frame()
  for token in code {
    if token.kind == :comment { continue }
    event = @statements.read(token, @labels)
    @labels.read(token, event, conditional, edit @outline)
  }
}

// A macro's braces needn't balance, so they aren't followed.
fn Reader.read_hash_line(edit self, hash_line: HashLine) {
  lines = hash_line.code_lines()
  keyword = hash_line.word(1) else ""
  match keyword {
    "if" =>
      @begin_conditional(lines, is_disabled: hash_line.word(2) == "0" and hash_line.word(3) is none)
    "ifdef" | "ifndef" => @begin_conditional(lines, is_disabled: false)
    "else" | "elif" | "elifdef" | "elifndef" => {
      ended = @end_branch(lines)
      @go_to(@conditionals.next_branch(keyword, lines, ended, edit @outline))
    }
    "endif" => {
      ended = @end_branch(lines)
      @join_branches(@conditionals.end(lines, ended, edit @outline))
    }
    else => if lines.first < lines.last {
      @outline.blocks.push(Block.between(lines.first, lines.last))
    }
  }
}

fn Reader.place(self) -> Place {
  Place { statements: @statements.place, labels: @labels.place }
}

fn Reader.go_to(edit self, take place: Place) {
  @statements.place = place.statements
  @labels.place = place.labels
}

fn Reader.begin_conditional(edit self, lines: Span, is_disabled: Bool) {
  @conditionals.begin(lines, @place(), is_disabled, edit @outline)
  if is_disabled {
    @statements.disable()
    @labels.disable()
  }
}

// Returns the place that the branch above these lines has ended at.
fn Reader.end_branch(edit self, lines: Span) -> Place {
  @labels.end_stretch(lines.last, next: lines.last + 1, edit @outline)
  @place()
}

fn Reader.join_branches(edit self, conditional: Conditional) {
  @go_to(conditional.main_end())
  for end in conditional.ends {
    @statements.add_versions(end.statements, below: conditional.first_line)
    @go_on_under(end)
  }

  // An #if with no #else counts as having an empty one, which has no lines of its own to add.
  if not conditional.has_else { @go_on_under(conditional.before) }
}

fn Reader.go_on_under(edit self, end: Place) {
  @statements.go_on_under(end.statements)
  @labels.go_on_under(end.labels, edit @outline)
}
