// Pairs each #if of C or C++ with its branches and its #endif. Every branch is read from the same
// place, since each may have its own version of a function's header.
import ./blocks { Block, Frame, FrameId, Outline, Span }
import ./c_labels
import ./c_statements
import ./mistakes { Mistake }

// All that depends on which branches have been read.
pub data Place { statements: c_statements.Place, labels: c_labels.Place }

pub type Conditional {
  pub readonly first_line: Int,
  pub readonly before: Place,
  pub readonly ends: List<Place> = [],  // These are where its branches ended, but for an #if 0's.
  pub readonly has_else: Bool = false,
  frame: FrameId,  // It's shared, since each label and #if inside this one needs it.
  is_branch_disabled: Bool,
}

// The #ifs that haven't reached their #endif, from the outermost in.
pub type Conditionals { open: List<Conditional> = [] }

pub fn Conditionals.new() -> Conditionals { Conditionals {} }

pub fn Conditionals.innermost_frame(self) -> FrameId? { @open.last()?.frame }

pub fn Conditionals.begin(
  edit self,
  lines: Span,
  take before: Place,
  is_branch_disabled: Bool,
  edit outline: Outline,
) {
  needs: List<FrameId> = if @innermost_frame() is some(outer) { [outer] } else { [] }
  frame = outline.share(Frame { lines: [lines], needs })
  @open.push(Conditional { first_line: lines.first, before, frame, is_branch_disabled })
}

// Returns the place that the next branch is read from.
pub fn Conditionals.next_branch(
  edit self,
  keyword: Str,
  lines: Span,
  take ended: Place,
  edit outline: Outline,
) -> Place {
  var conditional = @end_branch(keyword, lines, ended, edit outline)
  conditional.is_branch_disabled = false
  conditional.has_else = keyword == "else"
  before = copy conditional.before
  @open.push(conditional)
  before
}

pub fn Conditionals.end(
  edit self,
  lines: Span,
  take ended: Place,
  edit outline: Outline,
) -> Conditional {
  conditional = @end_branch("endif", lines, ended, edit outline)
  outline.blocks.push(Block.needing(Span(conditional.first_line, lines.last), [conditional.frame]))
  conditional
}

fn Conditionals.end_branch(
  edit self,
  keyword: Str,
  lines: Span,
  take ended: Place,
  edit outline: Outline,
) -> Conditional {
  var conditional = @open.pop() else fail Mistake(lines.first, "this #{keyword} has no #if")
  outline.shared[conditional.frame].lines.push(lines)
  if not conditional.is_branch_disabled { conditional.ends.push(ended) }
  conditional
}

pub fn Conditionals.check_closed(self) {
  if @open.last() is some(conditional) {
    fail Mistake(conditional.first_line, "this #if has no #endif")
  }
}

// The code after the #endif goes on from the first branch that opened or closed a brace, since a
// later #if probably undoes that.
pub fn Conditional.main_end(self) -> Place {
  depth = @before.statements.depth()
  @ends.first_where(end => end.statements.depth() != depth) else @ends.first() else @before
}
