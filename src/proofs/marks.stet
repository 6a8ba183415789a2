// The lemmas behind the claims about removing marks.
part of marks

// `after` is `before` and then `rest`, though the blanks where they meet may differ.
spec fn is_extended(before: [u8], after: [u8], rest: [u8]) -> Bool {
  every at, byte in before {
    if is_visible(byte) { at < after.size and after[..at + 1] == before[..at + 1] }
  }
    and every at, byte in rest {
      if is_visible(byte) { appears_at(after, rest[at..], after.size - rest.size + at) }
    }
}

proof fn one_more_stretch(
  before: [u8],
  after: [u8],
  original: [u8],
  start: Int,
  cuts: [Cut],
  done: Int,
  from: Int,
  end: Int,
) {
  require 0 <= done <= from <= end <= original.size
  require any cut in cuts {
    max(cut.from - start, 0) == done
      and min(cut.to - start, original.size) == from
      and cut.from < cut.to
      and touches(cut, original, start)
  }

  require keeps_stretches(before, original, start, cuts, done)
  require is_extended(before, after, original[from..end])
  claim keeps_stretches(after, original, start, cuts, end)
}

proof fn uncut_stretch(original: [u8], start: Int, cuts: [Cut], from: Int, to: Int) {
  require 0 <= from <= to <= original.size
  require every at in from..to { not is_cut(cuts, start + at) }
  claim uncut(original, start, cuts, to)
    == uncut(original, start, cuts, from) + visible(original[from..to])
}

proof fn cut_stretch(original: [u8], start: Int, cuts: [Cut], from: Int, to: Int) {
  require 0 <= from <= to <= original.size
  require every at in from..to { is_cut(cuts, start + at) }
  claim uncut(original, start, cuts, to) == uncut(original, start, cuts, from)
}
