// The indexes of a run of lines, with both ends included.
pub data Span { first: Int, last: Int }

pub fn Span.new(first: Int, last: Int) -> Span { Span { first, last } }

// A function, a loop or anything else that code can be inside. Its frame is the lines that say what
// it is and where it ends, which are shown whenever some of it is.
pub data Block {
  span: Span,
  frame: List<Span> = [],

  // These earlier blocks in its list are framed whenever it is. Copying their frames would take
  // quadratic memory, since each of a run of #ifs can add a label to all those above it.
  needs: List<Int> = [],
}

pub fn Block.at(line: Int) -> Block { Block { span: Span(line, line) } }

pub fn Block.between(first: Int, last: Int) -> Block {
  Block { span: Span(first, last), frame: [Span(first, first), Span(last, last)] }
}

pub fn Block.reach(edit self, line: Int) {
  @span = Span(min(@span.first, line), max(@span.last, line))
}

pub fn Block.add_frame(edit self, lines: Span) {
  @reach(lines.first)
  @reach(lines.last)
  @frame.push(lines)
}

// A block on one line can't add anything to an excerpt.
pub fn Block.is_context(self) -> Bool { @span.first < @span.last and not @frame.is_empty() }
