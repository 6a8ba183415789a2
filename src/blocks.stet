// The indexes of a run of lines, with both ends included.
pub data Span { first: Int, last: Int }

pub fn Span.new(first: Int, last: Int) -> Span { Span { first, last } }

// The lines that say what a block is and where it ends, with any shared frames that go with them.
pub data Frame { lines: List<Span> = [], needs: List<FrameId> = [] }

// A function, a loop or anything else that code can be inside. Its frame is shown whenever some of
// its span is.
pub data Block { span: Span, frame: Frame = Frame {} }

// A file's blocks, in any order. A frame that several of them need is kept once, in `shared`.
// Copies would take quadratic memory, since each of a run of #ifs can add a label to those above.
pub data Outline { blocks: List<Block> = [], shared: List<Frame> = [] }

pub type FrameId = index of Outline.shared

// A frame can only need those that were shared before it.
pub fn Outline.share(edit self, take frame: Frame) -> FrameId {
  @shared.push(frame)
  FrameId(@shared.size - 1)
}

pub fn Block.at(line: Int) -> Block { Block { span: Span(line, line) } }

pub fn Block.between(first: Int, last: Int) -> Block {
  Block { span: Span(first, last), frame: Frame { lines: [Span(first, first), Span(last, last)] } }
}

pub fn Block.needing(span: Span, take needs: List<FrameId>) -> Block {
  Block { span, frame: Frame { needs } }
}

pub fn Block.reach(edit self, line: Int) {
  @span = Span(min(@span.first, line), max(@span.last, line))
}

pub fn Block.add_frame(edit self, lines: Span) {
  @reach(lines.first)
  @reach(lines.last)
  @frame.lines.push(lines)
}

// A statement on one line can't add anything to an excerpt.
pub fn Block.is_context(self) -> Bool { @span.first < @span.last and not @frame.lines.is_empty() }
