import ./labs { editions }
import ./mistakes { Mistake }
import ./sources { Language }

// Draws a # for each line that's in a task.
fn tasks(lines: [Str], language: Language = :c) -> Text {
  flags = sources.parse(language, lines.join("\n")).in_task
  flags.map(flag => if flag { "#" } else { "." }).join("")
}

test "a solution is a region, and has to be sound as one" {
  source = sources.parse(:c, "a;\n// @@solution(s)\nb;\n// @@end(s)")
  expect source.regions.get("s") == [Span(2, 2)]
  expect tasks(["a; // @@begin(s) @@end(s)", "b; // @@solution(s) @@callout(s)"]) fails Mistake {
    line: 1,
    message: "@@solution(s) has no @@end",
  }

  expect tasks(["// @@solution(s)", "", "// @@end(s)"]) fails Mistake { line: 0, .. }
  expect tasks(["a; // @@begin(s)", "b; // @@solution(s) @@end(s)"]) fails Mistake { line: 1, .. }
}

test "lines are secret whatever other regions they're in" {
  expect tasks([
    "a; // @@begin(r)",
    "b; // @@solution(s)",
    "c; // @@end(r)",
    "d; // @@end(s)",
    "e;",
  ]) == ".###."
}

test "a scattered region is secret only where a solution opens it" {
  open = "a; // @@begin(s) @@end(s)"
  expect tasks([open, "b; // @@solution(s) @@end(s)", open]) == ".#."
}

test "lines of only marks don't break a task, and don't count at its ends" {
  first = "// @@solution(s)\n// @@callout(x)\na;\n// @@end(s)"
  expect tasks([first, "/*\n @@solution(t)\n */\nb;\n// @@end(t)"]) == "..######."
}

test "nor do those that are shown empty, under a backslash" {
  expect tasks(["// @@solution(s)", "#define A \\", "  1 \\", "  /* @@end(s) */", "b;"]) == ".##.."
  expect tasks(["# __/--\\", "# @@solution(s)", "a", "# @@end(s)"], :python) == "..#."
}

test "a line of only marks that ends a macro is shown empty, under the task's notice" {
  source = "// @@solution(s)\n#define A \\\n  1 \\\n  /* @@end(s) */\nint b;\n"
  expect editions("@@excerpt(x.c)\n", source).students
    == "```c\nx.c\n  : ... lines 2-3 are yours to write ...\n4 |\n5 | int b;\n```\n"
}

test "a line that's left with only a no-break space doesn't count at a task's end" {
  expect tasks(["\u{a0}// @@solution(s)", "a;", "// @@end(s)"]) == ".#."
}

test "a line that was always blank counts in a task, even if a removed comment runs on to it" {
  expect tasks(["#define A \\", "// @@solution(s) \\", "  ", "b; // @@end(s)"]) fails Mistake {
    line: 1,
    message: "this solution takes only some lines of a macro: take all or none",
  }
}

test "a blank line counts in a solution, and parts two tasks" {
  expect tasks([
    "// @@solution(s)",
    "",
    "a;",
    "",
    "// @@end(s)",
    "",
    "b; // @@solution(t) @@end(t)",
  ]) == ".###..#"
}

test "a solution can't take only some lines of a macro" {
  macro = "#define PULSE() do \{ \\\n    /* @@solution(s) */ \\\n    on(); \\\n"
    + "    /* @@end(s) */ \\\n} while (0)\n"
  expect tasks([macro]) fails Mistake {
    line: 1,
    message: "this solution takes only some lines of a macro: take all or none",
  }
}

test "not even inside a solution that takes all of the macro" {
  expect tasks([
    "// @@solution(all)",
    "#define PULSE() do \{ \\",
    "    on(); /* @@solution(s) @@end(s) */ \\",
    "} while (0)",
    "// @@end(all)",
  ]) fails Mistake {
    line: 2,
    message: "this solution takes only some lines of a macro: take all or none",
  }
}

test "the mistake is at the first opening mark that has one, even inside another solution" {
  expect tasks([
    "// @@solution(outer)",
    "/* one",
    "   two @@solution(first)",
    "   three @@solution(second) @@end(second)",
    "*/",
    "// @@end(first) @@end(outer)",
  ]) fails Mistake { line: 2, .. }
}

// Each has two lines or more. A mark can go at the < on its first, and at the > on its last.
table Long         | text: Str                              | language: Language | what: Str? {
  raw_string       | "/*<*/ s = R\"(\n\n)\"; /*>*/"         | :cpp               | "string"
  joined_string    | "/*<*/ s = \"a\\\nb\"; /*>*/"          | :c                 | "string"
  macro            | "#define A /*<*/ \\\n  1 /*>*/"        | :c                 | "macro"
  condition        | "#if A /*<*/ \\\n  && B /*>*/\n#endif" | :c                 | "macro"
  macro_comment    | "#define A /*<*/ \\\n  // why >"       | :c                 | "macro"
  macro_of_comment | "#define A /*<*/ /*\n*/ 1 /*>*/"       | :c                 | "macro"
  comment          | "/* why <\n * so >*/"                  | :c                 | "comment"
  comment_ends     | "/*<\n * why\n >*/"                    | :c                 | "comment"
  joined_comment   | "// why < \\\n so >"                   | :c                 | "comment"
  marks_comment    | "a; /*<\n>*/ b;"                       | :c                 | none
  bare_comment     | "a; /*<*/ /*\n*/ b; /*>*/"             | :c                 | none
  statement        | "f(1, /*<*/ \\\n  2); /*>*/"           | :c                 | none
  two_strings      | "s = \"a\" /*<*/\n  \"b\"; /*>*/"      | :c                 | none
  two_macros       | "#define A /*<*/\n#define B /*>*/"     | :c                 | none
  two_comments     | "// why <\n// so >"                    | :c                 | none
  python_comments  | "# why < \\\n# so >"                   | :python            | none
}

test "a solution may take all of anything, and either end of what isn't one piece" {
  long = each(Long.all)
  (first, last) = each(
    (" @@solution(s) @@end(s) ", ""),
    ("", " @@solution(s) @@end(s) "),
    (" @@solution(s) ", " @@end(s) "),
  )
  code = "a\n" + long.text.replace("<", first).replace(">", last)
  if long.what is some(what) and (first.is_empty() or last.is_empty()) {
    expect tasks([code], long.language) fails mistake
      and mistake.line == code.cut_text("@@solution").0.count("\n")
      and mistake.message.contains("only some lines of a {what}")
  } else {
    expect tasks([code], long.language).has('#')
  }
}

test "a Python string is taken whole too" {
  strings = "s = '''a\n''' + '''b\n'''"
  expect tasks(["# @@solution(s)", strings, "# @@end(s)"], :python) == ".###."
  expect tasks(["a", "{strings}  # @@solution(s)", "b  # @@end(s)"], :python) fails Mistake {
    line: 3,
    ..,
  }
}

test "a solution may begin on a line of only marks that ends a macro" {
  expect tasks(["#define A \\", "  1 \\", "  /* @@solution(s) */", "b; // @@end(s)"]) == "...#"
}
