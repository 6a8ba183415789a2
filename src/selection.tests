fn flags(picture: Str) -> List<Bool> { picture.bytes.map(byte => byte == '#') }

test "spans may overlap and come in any order" {
  expect lines_in([Span(3, 4), Span(0, 0), Span(2, 3)], 6) == flags("#.###.")
}

test "only the blocks around a selected line are framed" {
  all_blocks = [
    Block { span: Span(0, 9), frame: [Span(0, 1), Span(9, 9)] },
    Block { span: Span(3, 5), frame: [Span(3, 3), Span(5, 5)] },
    Block { span: Span(5, 7), frame: [Span(5, 5), Span(7, 7)] },
  ]
  expect with_frames(flags("....#......"), all_blocks) == flags("##.###...#.")
}

test "blank lines are only added between lines that are shown" {
  lines = ["", "a", "", " ", "b", "", "c", "", "d", ""].map(text => Line { text })
  expect with_blank_gaps(flags(".#..#...#."), lines) == flags(".####...#.")
}

test "a block brings the frames of those that it needs, and of those that they need" {
  all_blocks = [
    Block.between(0, 1),
    Block.between(2, 3),
    Block { ..Block.between(4, 4), needs: [0] },
    Block { span: Span(5, 6), needs: [2] },
  ]
  expect with_frames(flags("......#"), all_blocks) == flags("##..#.#")
  expect with_frames(flags("#......"), all_blocks) == flags("##.....")
}
