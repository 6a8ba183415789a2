import ./mistakes { Mistake }
import ./sources { Language }

// Draws a # for each line that's in a task.
fn tasks(lines: [Str], language: Language = :c) -> Text {
  flags = sources.parse(language, lines.join("\n")).in_task
  flags.map(flag => if flag { "#" } else { "." }).join("")
}

test "a solution is a region, and has to be sound as one" {
  source = sources.parse(:c, "a;\n// @@solution(s)\nb;\n// @@end(s)")
  expect source.regions.get("s") == [Span(2, 2)]
  expect tasks(["a; // @@begin(s) @@end(s)", "b; // @@solution(s) @@callout(s)"]) fails Mistake {
    line: 1,
    message: "@@solution(s) has no @@end",
  }

  expect tasks(["// @@solution(s)", "", "// @@end(s)"]) fails Mistake { line: 0, .. }
  expect tasks(["a; // @@begin(s)", "b; // @@solution(s) @@end(s)"]) fails Mistake { line: 1, .. }
}

test "lines are secret whatever other regions they're in" {
  expect tasks([
    "a; // @@begin(r)",
    "b; // @@solution(s)",
    "c; // @@end(r)",
    "d; // @@end(s)",
    "e;",
  ]) == ".###."
}

test "a scattered region is secret only where a solution opens it" {
  open = "a; // @@begin(s) @@end(s)"
  expect tasks([open, "b; // @@solution(s) @@end(s)", open]) == ".#."
}

test "lines of only marks don't break a task, and don't count at its ends" {
  first = "// @@solution(s)\n// @@callout(x)\na;\n// @@end(s)"
  expect tasks([first, "/*\n @@solution(t)\n */\nb;\n// @@end(t)"]) == "..######."
}

test "nor do those that are shown empty, under a backslash" {
  expect tasks(["// @@solution(s)", "#define A \\", "  1 \\", "  /* @@end(s) */", "b;"]) == ".##.."
  expect tasks(["# __/--\\", "# @@solution(s)", "a", "# @@end(s)"], :python) == "..#."
}

test "a blank line counts in a solution, and parts two tasks" {
  expect tasks([
    "// @@solution(s)",
    "",
    "a;",
    "",
    "// @@end(s)",
    "",
    "b; // @@solution(t) @@end(t)",
  ]) == ".###..#"
}
