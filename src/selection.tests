fn flags(picture: Str) -> List<Bool> { picture.bytes.map(byte => byte == '#') }

test "spans may overlap and come in any order" {
  expect lines_in([Span(3, 4), Span(0, 0), Span(2, 3)], 6) == flags("#.###.")
}

test "only the blocks around a selected line are framed" {
  outer = Block { span: Span(0, 9), frame: Frame { lines: [Span(0, 1), Span(9, 9)] } }
  outline = Outline { blocks: [outer, Block.between(3, 5), Block.between(5, 7)] }
  expect with_frames(flags("....#......"), outline) == flags("##.###...#.")
}

test "blank lines are only added between lines that are shown" {
  lines = ["", "a", "", " ", "b", "", "c", "", "d", ""].map(text => Line { text })
  expect with_blank_gaps(flags(".#..#...#."), lines) == flags(".####...#.")
}

test "a block brings the frames that it needs, and those that they need" {
  var outline = Outline {}
  first = outline.share(Frame { lines: [Span(0, 1)] })
  _ = outline.share(Frame { lines: [Span(2, 3)] })
  third = outline.share(Frame { lines: [Span(4, 4)], needs: [first] })
  outline.blocks = [Block.needing(Span(0, 1), [first]), Block.needing(Span(5, 6), [third])]
  if each(false, true) { outline.blocks.reverse() }
  expect with_frames(flags("......#"), outline) == flags("##..#.#")
  expect with_frames(flags("#......"), outline) == flags("##.....")
}
