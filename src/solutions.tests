import ./labs { editions, filled, problems }
import ./mistakes { Mistake }
import ./sources { Language }

// Draws a # for each line that's in a task.
fn tasks(lines: [Str], language: Language = :c) -> Text {
  flags = sources.parse(language, lines.join("\n")).in_task
  flags.map(flag => if flag { "#" } else { "." }).join("")
}

test "a solution is a region, and has to be sound as one" {
  source = sources.parse(:c, "a;\n// @@solution(s)\nb;\n// @@end(s)")
  expect source.regions.get("s") == [Span(2, 2)]
  expect tasks(["a; // @@begin(s) @@end(s)", "b; // @@solution(s) @@callout(s)"]) fails Mistake {
    line: 1,
    message: "@@solution(s) has no @@end",
  }

  expect tasks(["// @@solution(s)", "", "// @@end(s)"]) fails Mistake { line: 0, .. }
  expect tasks(["a; // @@begin(s)", "b; // @@solution(s) @@end(s)"]) fails Mistake { line: 1, .. }
}

test "lines are secret whatever other regions they're in" {
  expect tasks([
    "a; // @@begin(r)",
    "b; // @@solution(s)",
    "c; // @@end(r)",
    "d; // @@end(s)",
    "e;",
  ]) == ".###."
}

test "a scattered region is secret only where a solution opens it" {
  open = "a; // @@begin(s) @@end(s)"
  expect tasks([open, "b; // @@solution(s) @@end(s)", open]) == ".#."
}

test "lines of only marks don't break a task, and don't count at its ends" {
  first = "// @@solution(s)\n// @@callout(x)\na;\n// @@end(s)"
  expect tasks([first, "/*\n @@solution(t)\n */\nb;\n// @@end(t)"]) == "..######."
}

test "a line of only marks under a backslash doesn't count at a task's end" {
  expect tasks(["// @@solution(s)", "#define A \\", "  1 \\", "  /* @@end(s) */", "b;"]) == ".##.."
  expect tasks(["# __/--\\", "# @@solution(s)", "a", "# @@end(s)"], :python) == "..#."
}

test "a line that's left with only a no-break space doesn't count at a task's end" {
  expect tasks(["\u{a0}// @@solution(s)", "a;", "// @@end(s)"]) == ".#."
}

test "a line that was always blank counts in a task, even if a removed comment runs on to it" {
  expect tasks(["#define A \\", "// @@solution(s) \\", "  ", "b; // @@end(s)"]) fails Mistake {
    line: 1,
    message: "this solution takes only some lines of a macro: take all or none",
  }
}

test "a blank line counts in a solution, and parts two tasks" {
  expect tasks([
    "// @@solution(s)",
    "",
    "a;",
    "",
    "// @@end(s)",
    "",
    "b; // @@solution(t) @@end(t)",
  ]) == ".###..#"
}

test "a solution can't take only some lines of a macro" {
  macro = "#define PULSE() do \{ \\\n    /* @@solution(s) */ \\\n    on(); \\\n"
    + "    /* @@end(s) */ \\\n} while (0)\n"
  expect tasks([macro]) fails Mistake {
    line: 1,
    message: "this solution takes only some lines of a macro: take all or none",
  }
}

test "a solution can't take part of a macro, even inside one that takes all of it" {
  expect tasks([
    "// @@solution(all)",
    "#define PULSE() do \{ \\",
    "    on(); /* @@solution(s) @@end(s) */ \\",
    "} while (0)",
    "// @@end(all)",
  ]) fails Mistake {
    line: 2,
    message: "this solution takes only some lines of a macro: take all or none",
  }
}

test "of several solutions that split a comment, the first to open is reported" {
  expect tasks([
    "// @@solution(outer)",
    "/* one",
    "   two @@solution(first)",
    "   three @@solution(second) @@end(second)",
    "*/",
    "// @@end(first) @@end(outer)",
  ]) fails Mistake { line: 2, .. }
}

// Each has two lines or more. A mark can go at the < on its first, and at the > on its last.
table Long         | text: Str                              | language: Language | what: Str? {
  raw_string       | "/*<*/ s = R\"(\n\n)\"; /*>*/"         | :cpp               | "string"
  joined_string    | "/*<*/ s = \"a\\\nb\"; /*>*/"          | :c                 | "string"
  macro            | "#define A /*<*/ \\\n  1 /*>*/"        | :c                 | "macro"
  condition        | "#if A /*<*/ \\\n  && B /*>*/\n#endif" | :c                 | "macro"
  macro_comment    | "#define A /*<*/ \\\n  // why >"       | :c                 | "macro"
  macro_of_comment | "#define A /*<*/ /*\n*/ 1 /*>*/"       | :c                 | "macro"
  comment          | "/* why <\n * so >*/"                  | :c                 | "comment"
  comment_ends     | "/*<\n * why\n >*/"                    | :c                 | "comment"
  joined_comment   | "// why < \\\n so >"                   | :c                 | "comment"
  marks_comment    | "a; /*<\n>*/ b;"                       | :c                 | none
  bare_comment     | "a; /*<*/ /*\n*/ b; /*>*/"             | :c                 | none
  statement        | "f(1, /*<*/ \\\n  2); /*>*/"           | :c                 | none
  two_strings      | "s = \"a\" /*<*/\n  \"b\"; /*>*/"      | :c                 | none
  two_macros       | "#define A /*<*/\n#define B /*>*/"     | :c                 | none
  two_comments     | "// why <\n// so >"                    | :c                 | none
  python_comments  | "# why < \\\n# so >"                   | :python            | none
}

test "a solution may take all of anything, and either end of what isn't one piece" {
  long = each(Long.all)
  (first, last) = each(
    (" @@solution(s) @@end(s) ", ""),
    ("", " @@solution(s) @@end(s) "),
    (" @@solution(s) ", " @@end(s) "),
  )
  code = "a\n" + long.text.replace("<", first).replace(">", last)
  if long.what is some(what) and (first.is_empty() or last.is_empty()) {
    expect tasks([code], long.language) fails mistake
      and mistake.line == code.cut_text("@@solution").0.count("\n")
      and mistake.message.contains("only some lines of a {what}")
  } else {
    expect tasks([code], long.language).has('#')
  }
}

test "a Python string is taken whole too" {
  strings = "s = '''a\n''' + '''b\n'''"
  expect tasks(["# @@solution(s)", strings, "# @@end(s)"], :python) == ".###."
  expect tasks(["a", "{strings}  # @@solution(s)", "b  # @@end(s)"], :python) fails Mistake {
    line: 3,
    ..,
  }
}

test "a solution may begin on a line of only marks that ends a macro" {
  expect tasks(["#define A \\", "  1 \\", "  /* @@solution(s) */", "b; // @@end(s)"]) == "...#"
}

// The rest of this file is about how the two editions show a task.
test "a task is held back even as an enclosing block's line, and another is only skipped" {
  source = `
    void setup(void) {
        init(); // @@solution(a) @@end(a)
    }
    void loop(void) {
        // @@solution(b)
        int level = adc_read();
        if (level > 512) {
        // @@end(b)
            alarm(); // @@begin(r) @@end(r)
        }
    }
    `
  both = editions("@@excerpt(a.c, r)\n", source)
  expect both.students == """
    ```c
    a.c
       : ... lines 1-3 skipped ...
     4 | void loop(void) \{
       : ... lines 6-7 are yours to write ...
     9 |         alarm();
    10 |     }
    11 | }
    ```

    """
  expect both.instructors == filled("@@excerpt(a.c, r)\n", source.replace("@@solution", "@@begin"))
}

test "a blank line beside a task's notice is shown only if the excerpt chose it" {
  source = "if a:  # @@solution(s)\n  b  # @@end(s)\n\n  c  # @@begin(r) @@end(r)\n"
  expect editions("@@excerpt(a.py, r)", source).students.lines()[2..5]
    == ["  : ... lines 1-2 are yours to write ...", "  : ... line 3 skipped ...", "4 | c"]
  expect editions("@@excerpt(a.py, r, s)", source).students.lines()[2..5]
    == ["  : ... lines 1-2 are yours to write ...", "3 |", "4 | c"]
}

test "the students' prose can't be about a callout in a task" {
  source = "// @@callout(x)\n// @@solution(s)\na;\n// @@end(s)\n"
  expect problems("@@excerpt(a.c)\n@@explain(x) Why.", source)
    == ["lab.md:2: in the students' edition, no excerpt shows a callout named x"]
  expect problems("@@excerpt(a.c)\n@@ref(y)", source) == [
    "lab.md:1: callout x (a.c:3) has no @@explain",
    "lab.md:2: no excerpt shows a callout named y",
  ]
}

const adc = `
  int adc_read(void)
  {
      // @@begin(read)
      ADMUX = 64; // @@callout(mux)
      // @@solution(convert)
      ADCSRA |= 64; // @@callout(start)
      while (ADCSRA & 64) {
      }
      // @@end(convert)
      return ADC; // 10 bits @@callout(result)
      // @@end(read)
  }
  `

const adc_lab = """
  @@excerpt(a.c, read)

  - @@explain(mux) Picks the reference.
  - @@explain(result) Is read last.
  @@answer(one)
  - @@explain(start) Starts it, on line @@line(start).
  @@end(one)

  Finish it before @@ref(result).

  """

test "students get no answers, and their callouts keep their numbers for the instructor" {
  both = editions(adc_lab, adc)
  expect both.students == """
    ```c
    a.c
     1 | int adc_read(void)
     2 | \{
     4 |     ADMUX = 64;  <-- (1)
       : ... lines 6-8 are yours to write ...
    10 |     return ADC; // 10 bits  <-- (2)
    12 | }
    ```

    - **(1)** Picks the reference.
    - **(2)** Is read last.

    Finish it before (2).

    """
  expect both.instructors == """
    ```c
    a.c
     1 | int adc_read(void)
     2 | \{
     4 |     ADMUX = 64;  <-- (1)
     6 |     ADCSRA |= 64;  <-- (3)
     7 |     while (ADCSRA & 64) \{
     8 |     }
    10 |     return ADC; // 10 bits  <-- (2)
    12 | }
    ```

    - **(1)** Picks the reference.
    - **(2)** Is read last.
    - **(3)** Starts it, on line 6.

    Finish it before (2).

    """
}

test "a hint can't give away where a secret callout is" {
  expect problems("{adc_lab}\nHint: look at line @@line(start).\n", adc)
    == ["lab.md:11: in the students' edition, no excerpt shows a callout named start"]
}

test "a callout that students see is explained once, outside the answers" {
  (excerpt, answer) = ("@@excerpt(a.c)\n", "@@answer(a)\n@@explain(x) Why.\n@@end(a)\n")
  source = "a; // @@callout(x)"
  expect problems("{excerpt}{answer}", source)
    == ["lab.md:1: in the students' edition, callout x (a.c:1) has no @@explain"]
  expect problems("{excerpt}@@explain(x) So.\n{answer}", source)
    == ["lab.md:4: callout x (a.c:1) is already explained on line 2"]
}

test "an excerpt in an answer is left out, and touching solutions are one task" {
  source = `
    class Led:
        def blink(self):
            # @@begin(r)
            for _ in range(3):  # @@solution(a) @@end(a)
                self.on()
                # @@solution(b)
                sleep(1)
                # @@end(b)
                self.off()  # @@solution(c) @@end(c)
            # @@end(r)
    `
  answer = "@@answer(all)\nIn full:\n\n@@snippet(a.py)\n\n@@end(all)\n"
  expect editions("@@snippet(a.py, r)\n\n{answer}@@snippet(a.py, b)", source).students == """
    ```python
    a.py
      : ... lines 1-3 skipped ...
      : ... line 4 is yours to write ...
    5 | self.on()
      : ... lines 7-9 are yours to write ...
    ```

    ```python
    a.py
      : ... lines 1-6 skipped ...
      : ... lines 7-9 are yours to write ...
    ```
    """
}

test "a line of only marks that ends a macro is shown empty, under the task's notice" {
  source = "// @@solution(s)\n#define A \\\n  1 \\\n  /* @@end(s) */\nint b;\n"
  expect editions("@@excerpt(x.c)\n", source).students
    == "```c\nx.c\n  : ... lines 2-3 are yours to write ...\n4 |\n5 | int b;\n```\n"
}
