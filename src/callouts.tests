fn point(file: Str, name: Str) -> Point { Point { file, name, source_line: 6, handout_line: 1 } }

fn mention(kind: MentionKind, name: Str, line: Int, file: Text? = none) -> Mention {
  Mention { kind, file, name, line }
}

fn problems(points: [Point], mentions: [Mention]) -> List<Text> {
  var numbering = Numbering()
  for shown in points { _ = numbering.assign(shown) }
  numbering.check(mentions).map(mistake => mistake.describe("lab.md"))
}

test "a callout keeps its number when it's shown again" {
  var numbering = Numbering()
  expect numbering.assign(point("a.c", "x")) == 1
  expect numbering.assign(point("b.c", "x")) == 2
  expect numbering.assign(point("a.c", "x")) == 1
  expect numbering.number_of(mention(:ref, "x", 0, "b.c")) == 2
}

test "a reference isn't an explanation" {
  expect problems([point("a.c", "x")], [mention(:ref, "x", 2), mention(:line, "x", 3)])
    == ["lab.md:2: callout x (a.c:7) has no @@explain"]
}

test "a second explanation is refused, however it's spelled" {
  expect problems(
    [point("a.c", "x")],
    [mention(:explain, "x", 2), mention(:explain, "x", 4, "a.c")],
  ) == ["lab.md:5: callout x (a.c:7) is already explained on line 3"]
}

test "the prose can't be about a callout that the reader never sees" {
  expect problems([], [mention(:explain, "x", 0), mention(:ref, "x", 1, "a.c")]) == [
    "lab.md:1: no excerpt shows a callout named x",
    "lab.md:2: no excerpt of a.c shows a callout named x",
  ]
}

test "a name that two files use needs its file" {
  both = [point("a.c", "x"), point("b.c", "x")]
  expect problems(both, [mention(:explain, "x", 2)])
    == ["lab.md:3: callout x is in a.c and b.c: say which, as in @@explain(a.c, x)"]
  expect problems(both, [mention(:explain, "x", 2, "b.c"), mention(:explain, "x", 3, "a.c")]) == []
}
