// Decides which lines of a file an excerpt shows.
import ./sources { Span }

spec fn covers(spans: [Span], line: Int) -> Bool {
  any span in spans { span.first <= line <= span.last }
}

// Returns a flag for each line of the file.
pub fn lines_in(spans: [Span], line_count: Size) -> List<Bool> {
  claim result.size == line_count
  claim every line in 0..line_count { result[line] == covers(spans, line) }

  var wanted = List.filled(line_count, false)
  for span in spans {
    for line in span.first..span.last + 1 { wanted[line] = true }
  }

  wanted
}

expect lines_in(
  [Span { first: 3, last: 4 }, Span { first: 0, last: 0 }, Span { first: 2, last: 3 }],
  6,
) == [true, false, true, true, true, false]
