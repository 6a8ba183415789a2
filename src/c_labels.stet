// Follows which labels, such as `case 1:` or `public:`, each line of C or C++ is under.
import ./blocks { Block, Frame, FrameId, Outline, Span }
import ./tokens { Token }

// Labels that are shown together. Its frame has their lines, and needs those of their #ifs.
data LabelSet { frame: FrameId }

// A label whose word has been read.
pub type Label {
  line: Int,
  joins: LabelSet?,  // The labels before it that have the same body, as in `case 1: case 2:`.
}

// What a token of code has done, as far as labels go.
pub type Event = nothing | label_began(Label) | label_ended(Label) | brace_opened | brace_closed

// The part of the state that each branch of an #if has its own version of.
pub type Place {
  by_depth: List<LabelSet?> = [none],  // The labels in force, at each depth of braces.
  bare: LabelSet? = none,              // These are in force, and have had no code yet.
}

// An #if can interrupt a label's code, so each stretch of lines under the same labels is a block.
pub type Labels { pub place: Place = Place {}, stretch_start: Int = 0, previous_line: Int = 0 }

pub fn Labels.new() -> Labels { Labels {} }

// Returns the label that this word begins, if a colon ends it.
pub fn Labels.label_at(self, word: Token) -> Label {
  joins = if word.text is "case" | "default" { @place.bare } else { none }
  Label { line: word.first_line, joins }
}

// `conditional` is the frame of the innermost #if that the token is in.
pub fn Labels.read(
  edit self,
  token: Token,
  event: Event,
  conditional: FrameId?,
  edit outline: Outline,
) {
  @place.bare = none
  match event {
    :nothing => {}
    :label_began(label) => if label.joins is none { @end_stretch_before(label.line, edit outline) }
    :label_ended(label) => @end_label(label, token.first_line, conditional, edit outline)
    :brace_opened => @place.by_depth.push(none)
    :brace_closed => {
      innermost = @place.by_depth[@place.by_depth.size - 1]
      if innermost is not none { @end_stretch_before(token.first_line, edit outline) }
      _ = @place.by_depth.pop()
    }
  }

  @previous_line = token.last_line
}

fn Labels.end_label(
  edit self,
  label: Label,
  last: Int,
  conditional: FrameId?,
  edit outline: Outline,
) {
  lines = Span(label.line, last)
  needs = [conditional, label.joins?.frame].filter_map(frame => frame)
  labels = LabelSet { frame: outline.share(Frame { lines: [lines], needs }) }
  outline.blocks.push(Block.needing(lines, [labels.frame]))
  @place.by_depth[@place.by_depth.size - 1] = labels
  @place.bare = labels
}

// Call this before the labels in force change.
pub fn Labels.end_stretch(edit self, last: Int, next: Int, edit outline: Outline) {
  needs = @place.by_depth.filter_map(labels => labels?.frame)
  if @stretch_start <= last and not needs.is_empty() {
    outline.blocks.push(Block.needing(Span(@stretch_start, last), needs))
  }

  @stretch_start = next
}

// If there's earlier code on the line, it's in both stretches.
fn Labels.end_stretch_before(edit self, line: Int, edit outline: Outline) {
  @end_stretch(max(line - 1, @previous_line), line, edit outline)
}

// Code under #if 0 is under the labels above it, but adds no case to theirs.
pub fn Labels.disable(edit self) { @place.bare = none }

// The code after an #endif is also under the labels that this branch ended with.
pub fn Labels.go_on_under(edit self, end: Place, edit outline: Outline) {
  @place.bare = unite(@place.bare, end.bare, edit outline)
  for depth in 0..min(end.by_depth.size, @place.by_depth.size) {
    @place.by_depth[depth] = unite(@place.by_depth[depth], end.by_depth[depth], edit outline)
  }
}

fn unite(labels: LabelSet?, others: LabelSet?, edit outline: Outline) -> LabelSet? {
  first = labels else return others
  if others is not some(second) or second == first { return first }
  LabelSet { frame: outline.share(Frame { needs: [first.frame, second.frame] }) }
}
