// Each line begins with + if it's wanted, - if it isn't, or @ if it's a wanted dropped line.
// A task's lines end with a !.
fn printed(lines: [Str], callouts: Map<Int, List<Int>> = Map()) -> List<Text> {
  listing = lay_out(
    lines.map(line => Line {
      text: line[1..],
      fate: if line.starts_with("@") { :dropped(:nothing) } else { :kept },
    }),
    lines.map(line => not line.starts_with("-")),
    lines.map(line => line.ends_with("!")),
  )
  listing.render(callouts)
}

test "stretches are shown at the start, in the middle and at the end" {
  expect printed(["-a", "+b", "-c", "-d", "+e", "-f"]) == [
    "  : ... line 1 skipped ...",
    "2 | b",
    "  : ... lines 3-4 skipped ...",
    "5 | e",
    "  : ... line 6 skipped ...",
  ]
}

test "dropped lines need no notice, but count in a stretch" {
  expect printed(["@", "+a", "@", "+b", "@", "-c", "@"])
    == ["2 | a", "4 | b", "  : ... lines 5-7 skipped ..."]
}

test "only the indentation that all shown lines share is removed" {
  expect printed(["+    a", "+", "+ ", "+      b  ", "-c"])
    == ["1 | a", "2 |", "3 |", "4 |   b  ", "  : ... line 5 skipped ..."]
}

test "a tab isn't taken for spaces, and code with tabs starts on a tab stop" {
  expect printed(["+\ta", "+  b"]) == ["    1 | \ta", "    2 |   b"]
}

test "numbers line up, and callouts follow their line" {
  var lines = List<Str>()
  for _ in 0..8 { lines.push("@") }
  expect printed(lines + ["+a", "+b"], Map.of_pairs([(10, [3, 4])]))
    == [" 9 | a", "10 | b  <-- (3) (4)"]
}

test "an empty file has no rows" { expect printed([]).is_empty() }

test "a task with a wanted line becomes one notice, and any other is skipped" {
  expect printed(["-a", "-b!", "+c!", "@!", "+d!", "-e!", "+f", "-g!", "@!", "-h!", "-i", "+j!"])
    == [
      "  : ... line 1 skipped ...",
      "  : ... lines 2-6 are yours to write ...",
      "7 | f",
      "  : ... lines 8-11 skipped ...",
      "  : ... line 12 is yours to write ...",
    ]
}

test "a task's indentation, tabs and numbers don't change the lines that are printed" {
  var lines: List<Str> = ["+    a"]
  for _ in 0..10 { lines.push("+\tb!") }
  expect printed(lines) == ["1 | a", "  : ... lines 2-11 are yours to write ..."]
}
