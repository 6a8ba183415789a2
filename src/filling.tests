// Fills handouts with excerpts. Callouts, tasks, answers and values have tests of their own.
import ./labs { filled, problems }

const blink = """
  #include <avr/io.h>
  // @@begin(pins)
  #define LED 5
  // @@begin(timing)
  #define HALF_PERIOD 500
  // @@end(pins)
  #define DEBOUNCE 20
  // @@end(timing)
  int ticks;
  int button; // @@begin(pins) @@end(pins)
  """

test "overlapping and scattered regions are shown once, in the file's order" {
  expect filled("Before\n@@excerpt(a.c, timing, pins)\nAfter", blink) == """
    Before
    ```c
    a.c
       : ... lines 1-2 skipped ...
     3 | #define LED 5
     5 | #define HALF_PERIOD 500
     7 | #define DEBOUNCE 20
       : ... lines 8-9 skipped ...
    10 | int button;
    ```
    After
    """
}

test "with no region, the whole file is shown" {
  expect filled("@@excerpt(a.c)", "a;\n```\n") == "```c\na.c\n1 | a;\n2 | ```\n```"
  expect filled("@@excerpt(a.c)", "") == "```c\na.c\n```"
}

test "an excerpt keeps its margin and the handout's line endings" {
  expect filled("> - Look:\r\n>   @@excerpt(a.c)\r\n", "a;")
    == "> - Look:\r\n>   ```c\r\n>   a.c\r\n>   1 | a;\r\n>   ```\r\n"
}

test "prose is copied as it is, with any directives in code and comments" {
  handout = "é  \n`@@excerpt(x)` \\@@excerpt(x)\n<!--\n@@excerpt(x)\n-->\n```\n@@excerpt(x)\n```"
  expect filled(handout) == handout
}

test "one run reports all of the mistakes" {
  expect problems(
    """
      @@exerpt(a.c)
      @@excerpt a.c
      See @@excerpt(a.c)
      @@excerpt(a.c, pin)
      @@excerpt(gone.c)
      @@excerpt(start.s)
      @@excerpt(broken.c)
      @@excerpt(broken.c, x)
      """,
    blink,
    [("broken.c", "\n// @@end(x)")],
  )
    == [
      "lab.md:1: @@exerpt isn't a directive: use @@excerpt, @@snippet, @@explain, @@ref,"
        + " @@line, @@value, @@answer or @@end",
      "lab.md:2: expected @@excerpt(FILE, REGION, ...)",
      "lab.md:3: @@excerpt needs a line of its own",
      "lab.md:4: a.c has no region pin (it has pins, timing)",
      "lab.md:5: can't read gone.c: it's missing",
      "lab.md:6: start.s isn't named like a C, C++ or Python file",
      "broken.c:2: @@end(x) has no @@begin before it",
    ]
}

test "Python's marks are removed, and its strings are left alone" {
  expect filled(
    "@@excerpt(a.py, r)\n@@explain(x) Why.",
    `
      def main():
          setup()
          # @@begin(r)
          print("# @@end(r)")  # @@callout(x)
          # @@end(r)
      `,
  ) == """
    ```python
    a.py
    1 | def main():
      : ... lines 2-3 skipped ...
    4 |     print("# @@end(r)")  <-- (1)
    ```
    **(1)** Why.
    """
}

const nested = `
  void loop(void) { // @@callout(entry)
      read();
      if (high) { // @@begin(r)
          on();
      } // @@end(r)
  }
  `

test "an excerpt has its function's lines, with any callouts on them" {
  expect filled("@@excerpt(a.c, r)\n@@explain(entry) Why.", nested).lines()[2..8] == [
    "1 | void loop(void) \{  <-- (1)",
    "  : ... line 2 skipped ...",
    "3 |     if (high) \{",
    "4 |         on();",
    "5 |     }",
    "6 | }",
  ]
}

test "a snippet has only its regions, without their indentation" {
  expect filled("@@snippet(a.c, r)", nested).lines()[2..7] == [
    "  : ... lines 1-2 skipped ...",
    "3 | if (high) \{",
    "4 |     on();",
    "5 | }",
    "  : ... line 6 skipped ...",
  ]
}

test "an indented mark doesn't bring in the function above it" {
  source = "def f():\n  pass\n  # @@begin(r)\ng()\n# @@end(r)\n"
  expect filled("@@excerpt(a.py, r)", source).lines()[2..]
    == ["  : ... lines 1-3 skipped ...", "4 | g()", "```"]
}

// Markdown takes one space after a > as part of the quotation, if there is one.
test "the rows line up in any quotation" {
  margin = each(">", "> ", ">>", "> >", "  >", ">   ")
  rows = filled("{margin}@@excerpt(a.c)", "a;\n".repeat(10)).lines()[2..12]
  for row in rows {
    quoted = (row.cut_last('>').1 else panic("it's quoted")).trim_prefix(" ")
    expect quoted.find('|') == (if margin == ">   " { 5 } else { 3 })
  }
}
