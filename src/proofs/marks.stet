// The lemmas behind the claims about removing marks.
part of marks

// `after` is `before` and then `rest`, though the blanks where they meet may differ.
spec fn is_extended(before: [u8], after: [u8], rest: [u8]) -> Bool {
  every at, byte in before {
    if is_visible(byte) { at < after.size and after[..at + 1] == before[..at + 1] }
  }
    and every at, byte in rest {
      if is_visible(byte) { appears_at(after, rest[at..], after.size - rest.size + at) }
    }
}

proof fn one_more_stretch(
  before: [u8],
  after: [u8],
  original: [u8],
  start: Int,
  cuts: [Cut],
  done: Int,
  from: Int,
  end: Int,
) {
  require 0 <= done <= from <= end <= original.size
  require any cut in cuts {
    max(cut.from - start, 0) == done
      and min(cut.to - start, original.size) == from
      and cut.from < cut.to
      and touches(cut, original, start)
  }

  require keeps_stretches(before, original, start, cuts, done)
  require is_extended(before, after, original[from..end])
  claim keeps_stretches(after, original, start, cuts, end)
}

proof fn uncut_stretch(original: [u8], start: Int, cuts: [Cut], from: Int, to: Int) {
  require 0 <= from <= to <= original.size
  require every at in from..to { not is_cut(cuts, start + at) }
  claim uncut(original, start, cuts, to)
    == uncut(original, start, cuts, from) + visible(original[from..to])
}

proof fn cut_stretch(original: [u8], start: Int, cuts: [Cut], from: Int, to: Int) {
  require 0 <= from <= to <= original.size
  require every at in from..to { is_cut(cuts, start + at) }
  claim uncut(original, start, cuts, to) == uncut(original, start, cuts, from)
}

// Counting the line breaks before an offset gives the line that it's on.
proof fn breaks_give_line(originals: [Str], offset: Int) {
  require every original in originals { not original.bytes.has('\n') }

  spec code = text_of(originals)
  claim code.size == line_start(originals, originals.size)
  claim tokens.line_breaks(code) == originals.size
  claim if 0 <= offset < code.size {
    is_on_line(originals, offset, tokens.line_breaks(code[..offset]))
  }

  if originals.size > 0 { breaks_give_line(originals[..originals.size - 1], offset) }
}

proof fn lines_in_token(originals: [Str], all_tokens: [Token], at: Int) {
  require every original in originals { not original.bytes.has('\n') }
  require tokens.are_tokens_of(all_tokens, text_of(originals)) and 0 <= at < all_tokens.size

  spec token = all_tokens[at]
  claim every offset in 0..token.text.size {
    is_on_line(originals, token.from + offset, line_at(token, offset))
  } by {
    breaks_give_line(originals, token.from + offset)
  }

  claim every offset in 0..=token.text.size {
    every later in all_tokens[at + 1..] {
      token.first_line <= line_at(token, offset) <= later.first_line
    }
  }
}
