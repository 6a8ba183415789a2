fn c_source(lines: [Str]) -> Source { parse(:c, lines.join("\n")) }

fn spans(source: Source, region: Str) -> List<(Int, Int)> {
  (source.regions.get(region) else panic("no such region")).map(span => (span.first, span.last))
}

test "regions may overlap and be scattered" {
  source = c_source([
    "// @@begin(a)",
    "one(); // @@begin(b)",
    "// @@end(a)",
    "two(); // @@end(b)",
    "three(); // @@begin(a) @@end(a)",
  ])
  expect spans(source, "a") == [(1, 1), (4, 4)]
  expect spans(source, "b") == [(1, 3)]
}

test "a region has to be closed once, and have something in it" {
  expect c_source(["a; // @@begin(a)", "// @@begin(b)"]) fails Mistake {
    line: 0,
    message: "@@begin(a) has no @@end",
  }

  expect c_source(["a;", "// @@end(a)"]) fails Mistake {
    line: 1,
    message: "@@end(a) has no @@begin before it",
  }

  expect c_source(["// @@begin(a)", "// @@begin(a)"]) fails Mistake {
    line: 1,
    message: "region a is already open, since line 1",
  }

  expect c_source(["// @@begin(a)", "", "// @@end(a)"]) fails Mistake {
    line: 0,
    message: "region a is empty",
  }
}

test "a callout points at its own line, or the next with something on it" {
  expect c_source(["a; // @@callout(x)", "// @@callout(y)", "", "b; // @@callout(z)"]).callouts == [
    Callout { name: "x", line: 0 },
    Callout { name: "y", line: 3 },
    Callout { name: "z", line: 3 },
  ]
}

test "a callout needs a line to point at, and a name of its own" {
  expect c_source(["a;", "// @@callout(x)", ""]) fails Mistake { line: 1, .. }
  expect c_source(["a; // @@begin(r)", "// @@callout(x)", "// @@end(r)", "b;"]) fails Mistake {
    line: 1,
    ..,
  }

  expect c_source(["a; // @@callout(x)", "b; // @@callout(x)"]) fails Mistake {
    line: 1,
    message: "callout x is already on line 1",
  }
}

test "a Windows file reads like any other" {
  expect parse(:c, "\u{feff}// @@callout(x)\r\na;\r\n\r\n") == parse(:c, "// @@callout(x)\na;\n\n")
}

test "text that can't be shown faithfully is refused" {
  expect parse(:c, ['a', '\n', 0xb5, 's']) fails Mistake { line: 1, .. }
  expect parse(:c, "a\nb\rc\n") fails Mistake { line: 1, .. }
}

test "the language comes from the extension" {
  expect language_of("lab.1/MAIN.C") == :c
  expect language_of("blink.ino") == :cpp
  expect language_of(each("start.s", "c", "a.c/Makefile")) is none
}
