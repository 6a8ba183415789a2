import ./labs { editions, filled, problems }

const blink = """
  #include <avr/io.h>
  // @@begin(pins)
  #define LED 5
  // @@begin(timing)
  #define HALF_PERIOD 500
  // @@end(pins)
  #define DEBOUNCE 20
  // @@end(timing)
  int ticks;
  int button; // @@begin(pins) @@end(pins)
  """

test "overlapping and scattered regions are shown once, in the file's order" {
  expect filled("Before\n@@excerpt(a.c, timing, pins)\nAfter", blink) == """
    Before
    ```c
    a.c
       : ... lines 1-2 skipped ...
     3 | #define LED 5
     5 | #define HALF_PERIOD 500
     7 | #define DEBOUNCE 20
       : ... lines 8-9 skipped ...
    10 | int button;
    ```
    After
    """
}

test "with no region, the whole file is shown" {
  expect filled("@@excerpt(a.c)", "a;\n```\n") == "```c\na.c\n1 | a;\n2 | ```\n```"
  expect filled("@@excerpt(a.c)", "") == "```c\na.c\n```"
}

test "an excerpt keeps its margin and the handout's line endings" {
  expect filled("> - Look:\r\n>   @@excerpt(a.c)\r\n", "a;")
    == "> - Look:\r\n>   ```c\r\n>   a.c\r\n>   1 | a;\r\n>   ```\r\n"
}

test "prose is copied as it is, with any directives in code and comments" {
  handout = "é  \n`@@excerpt(x)` \\@@excerpt(x)\n<!--\n@@excerpt(x)\n-->\n```\n@@excerpt(x)\n```"
  expect filled(handout) == handout
}

test "one run reports all of the mistakes" {
  expect problems(
    """
      @@exerpt(a.c)
      @@excerpt a.c
      See @@excerpt(a.c)
      @@excerpt(a.c, pin)
      @@excerpt(gone.c)
      @@excerpt(start.s)
      @@excerpt(broken.c)
      @@excerpt(broken.c, x)
      """,
    blink,
    [("broken.c", "\n// @@end(x)")],
  )
    == [
      "lab.md:1: @@exerpt isn't a directive: use @@excerpt, @@snippet, @@explain, @@ref,"
        + " @@line, @@value, @@answer or @@end",
      "lab.md:2: expected @@excerpt(FILE, REGION, ...)",
      "lab.md:3: @@excerpt needs a line of its own",
      "lab.md:4: a.c has no region pin (it has pins, timing)",
      "lab.md:5: can't read gone.c: it's missing",
      "lab.md:6: start.s isn't named like a C, C++ or Python file",
      "broken.c:2: @@end(x) has no @@begin before it",
    ]
}

const marked = """
  one(); // @@callout(first)
  // @@begin(rest) @@callout(second)
  two(); // again @@callout(third)
  // @@end(rest)
  """

test "callouts are numbered as the reader meets them, and the prose follows" {
  expect filled(
    """
      Watch @@ref(first), on line @@line(first).
      @@excerpt(a.c, rest)
      - @@explain(second) Two, on line @@line(a.c, second).
      - @@explain(third) Again.
      @@excerpt(a.c)
      @@explain(first) `one` comes before @@ref(second).
      """,
    marked,
  ) == """
    Watch (3), on line 1.
    ```c
    a.c
      : ... lines 1-2 skipped ...
    3 | two(); // again  <-- (1) (2)
    ```
    - **(1)** Two, on line 3.
    - **(2)** Again.
    ```c
    a.c
    1 | one();  <-- (3)
    3 | two(); // again  <-- (1) (2)
    ```
    **(3)** `one` comes before (1).
    """
}

test "only the callouts that are shown are explained, and a hidden explanation doesn't count" {
  expect problems(
    """
      @@excerpt(a.c, rest)
      @@explain(first) One.
      <!-- @@explain(second) Two. -->
      @@explain(third) Again.
      """,
    marked,
  )
    == [
      "lab.md:1: callout second (a.c:3) has no @@explain",
      "lab.md:2: no excerpt shows a callout named first",
    ]
}

test "an explanation has to say something" {
  rest = each("", " ...", "\nNext line", " <!-- to do -->", " @@explain(y) About y.")
  expect problems("@@explain(x){rest}")
    == ["lab.md:1: @@explain(x) needs its explanation after it, on the same line"]
}

test "other directives aren't an explanation's words, and nor is punctuation beyond ASCII" {
  rest = each(
    " @@ref(x)",
    " @@line(x), @@ref(a.c, x).",
    " @@ref(x)\nNext @@ref(x) line",
    " @@ref(x) @@explain(y) About y.",
    " — …",
    "\u{a0}",
  )
  expect problems("@@explain(x){rest}")
    == ["lab.md:1: @@explain(x) needs its explanation after it, on the same line"]
}

test "an explanation's words may follow other directives, and be in any script" {
  rest = each("@@ref(x) is it.", "@@line(x), @@ref(x): why @@ref(x)", "— 割り込み", "`a`", "16")
  expect problems("@@excerpt(a.c)\n@@explain(x) {rest}", "a; // @@callout(x)") == []
}

test "Python's marks are removed, and its strings are left alone" {
  expect filled(
    "@@excerpt(a.py, r)\n@@explain(x) Why.",
    `
      def main():
          setup()
          # @@begin(r)
          print("# @@end(r)")  # @@callout(x)
          # @@end(r)
      `,
  ) == """
    ```python
    a.py
    1 | def main():
      : ... lines 2-3 skipped ...
    4 |     print("# @@end(r)")  <-- (1)
    ```
    **(1)** Why.
    """
}

const nested = `
  void loop(void) { // @@callout(entry)
      read();
      if (high) { // @@begin(r)
          on();
      } // @@end(r)
  }
  `

test "an excerpt has its function's lines, with any callouts on them" {
  expect filled("@@excerpt(a.c, r)\n@@explain(entry) Why.", nested).lines()[2..8] == [
    "1 | void loop(void) \{  <-- (1)",
    "  : ... line 2 skipped ...",
    "3 |     if (high) \{",
    "4 |         on();",
    "5 |     }",
    "6 | }",
  ]
}

test "a snippet has only its regions, without their indentation" {
  expect filled("@@snippet(a.c, r)", nested).lines()[2..7] == [
    "  : ... lines 1-2 skipped ...",
    "3 | if (high) \{",
    "4 |     on();",
    "5 | }",
    "  : ... line 6 skipped ...",
  ]
}

test "an indented mark doesn't bring in the function above it" {
  source = "def f():\n  pass\n  # @@begin(r)\ng()\n# @@end(r)\n"
  expect filled("@@excerpt(a.py, r)", source).lines()[2..]
    == ["  : ... lines 1-3 skipped ...", "4 | g()", "```"]
}

test "code that's wrapped onto another line doesn't hide the directive after it" {
  code = each("`DDRB\n|= 1`", "`\n#define A`", "`f(a,\n2) + 1`")
  expect filled(
    "@@excerpt(a.c)\n@@explain(x) Put {code} on line @@line(x) of `f`.",
    "a; // @@callout(x)",
  ).ends_with("Put {code} on line 1 of `f`.")
}

test "nor does a backtick in the block above" {
  above = each("# The ` key\n", "The ` key\n---\n", "The ` key\n> ")
  expect problems("{above}See @@ref(x) in `f`.").size == 1
}

test "nor do two fences that aren't a pair" {
  block = each("- 1. ```\n     a\n\n     ```", "> ```\n> a")
  expect problems("{block}\n\n@@excerpt(gone.c)\n\n{block}").size == 1
}

// Markdown takes one space after a > as part of the quotation, if there is one.
test "the rows line up in any quotation" {
  margin = each(">", "> ", ">>", "> >", "  >", ">   ")
  rows = filled("{margin}@@excerpt(a.c)", "a;\n".repeat(10)).lines()[2..12]
  for row in rows {
    quoted = (row.cut_last('>').1 else panic("it's quoted")).trim_prefix(" ")
    expect quoted.find('|') == (if margin == ">   " { 5 } else { 3 })
  }
}

const lesson_source = """
  int main(void)
  \{
      // @@begin(r)
      go(); // @@callout(x)
      // @@end(r)
  }
  """

// These are the lines of a handout that show `lesson_source`, and what they become.
const lesson = "@@excerpt(a.c, r)\n\n@@explain(x) Starts it.\n"
const filled_lesson = """
  ```c
  a.c
  1 | int main(void)
  2 | \{
  4 |     go();  <-- (1)
  6 | }
  ```

  **(1)** Starts it.

  """

test "a fence that's forgotten in a list of steps doesn't swallow an excerpt" {
  first_step = "1. Flash it:\n   ```\n   make flash\n"
  second_step = "2. Watch it:\n   ```sh\n   make monitor\n   ```\n"
  expect problems("{first_step}\n{lesson}\n{second_step}", lesson_source)
    == ["lab.md:2: this code block is never closed"]
}

test "nor do two indented lines of backticks" {
  expect problems(
    "Open a block with:\n\n    ```\n\n{lesson}\nClose it with:\n\n    ```\n",
    lesson_source,
  ) == ["lab.md:3: this code block is never closed"]
}

test "an indented fence may hold directives, or lines to its left" {
  steps = "1. Write:\n   ```\n   @@ref(none)\n\n   @@excerpt(no.c)\n   ```\n\n"
    + "Then run:\n\n  ```\nmake flash\n  ```\n\n"
  expect filled(steps + lesson, lesson_source) == steps + filled_lesson
}

test "a mistyped comment doesn't hide the paragraphs up to an arrow" {
  expect problems(
    "# Lab\n\nWire it. <!-- check the pin ->\n\n{lesson}\nPB5 --> LED\n",
    lesson_source,
  ) == ["lab.md:3: this comment is never closed"]
}

test "a comment may be wrapped, and one that begins its line may hide paragraphs" {
  comments = "Wire it. <!-- was\nat @@ref(none) --> Then look.\n\n"
    + "<!-- Last year:\n\n@@excerpt(no.c)\n\n-->\n\n"
  expect filled("{comments}{lesson}\nPB5 --> LED\n", lesson_source)
    == "{comments}{filled_lesson}\nPB5 --> LED\n"
}

test "removing a mark doesn't comment out the next line" {
  source =
    "void pulse(void) \{\n    // SCK __/--\\ @@begin(r)\n    PORTB |= 1;\n    // @@end(r)\n}\n"
  expect problems("@@excerpt(a.c, r)\n", source) == [
    "a.c:2: without its marks, this comment would end with a backslash and swallow the next line:"
      + " put the mark on a line of its own",
  ]
}

test "a backslash before a mark is harmless in Python, in mid-comment, or with only marks" {
  python = "def pulse():\n    # SCK __/--\\ @@begin(r)\n    sck.on()\n    # @@end(r)\n"
  expect filled("@@excerpt(a.py, r)\n", python)
    == "```python\na.py\n1 | def pulse():\n2 |     # SCK __/--\\\n3 |     sck.on()\n```\n"

  c =
    "void pulse(void) \{\n    // SCK __/--\\__ @@begin(r)\n    PORTB |= 1;\n    // \\ @@end(r)\n}\n"
  expect filled("@@excerpt(a.c, r)\n", c)
    == "```c\na.c\n1 | void pulse(void) \{\n2 |     // SCK __/--\\__\n3 |     PORTB |= 1;\n5 | }\n```\n"
}

test "a reference after a bracket doesn't become a link" {
  prose = "Fills buf[i]@@ref(x), buf[j] @@ref(x) and `buf[k]`@@ref(x), at [line]@@line(x)."
  expected = "Fills buf[i] (1), buf[j] (1) and `buf[k]`(1), at [line]4."
  expect filled(lesson.replace("Starts it.", prose), lesson_source)
    == filled_lesson.replace("Starts it.", expected)
}

// A piece of prose, and what it becomes by itself.
table Phrase      | written: Str    | shown: Str {
  word            | "é"             | "é"
  space           | " "             | " "
  line_break      | "\nand"         | "\nand"
  index           | "[i]"           | "[i]"
  escaped_bracket | `\]`            | `\]`
  opening_bracket | "["             | "["
  code            | " `a[k]`"       | " `a[k]`"
  comment         | "<!--]-->"      | "<!--]-->"
  reference       | "@@ref(x)"      | "(1)"
  full_reference  | "@@ref(a.c, x)" | "(1)"
  line_number     | "@@line(x)"     | "4"
}

test "no number ever makes a link, and no other space is added" (
  before: List<Phrase>,
  after: List<Phrase>,
) {
  written = [before, after].map(side => side.map(phrase => phrase.written).join(""))
  shown = [before, after].map(side => side.map(phrase => phrase.shown).join(""))
  result = filled("@@excerpt(a.c, r)\n\n{written.join("@@explain(x) So")}", lesson_source)
  expect result.ends_with("```\n\n" + shown.join("**(1)** So").replace("](", "] ("))
}

test "a C file and a Python file may each have a callout of the same name" {
  c = """
    void f(void) \{
      a(); // @@begin(x) @@callout(go)
      b(); // @@begin(y) @@end(x)
      c(); // @@end(y)
      d();
      e(); // @@begin(x) @@end(x)
    }
    """
  python = `
    def f():
        try:
            a()
        except OSError:
            b("# @@end(r)")  # @@begin(r) @@callout(go) @@end(r)
        c()
    `
  handout = """
    > @@excerpt(a.c, y, x)

    @@excerpt(b.py, r)

    - @@explain(b.py, go) Polls, unlike @@ref(a.c, go).
    - @@explain(a.c, go) Starts on line @@line(a.c, go).
    """
  expect filled(handout, c, [("b.py", python)]) == """
    > ```c
    > a.c
    > 1 | void f(void) \{
    > 2 |   a();  <-- (1)
    > 3 |   b();
    > 4 |   c();
    >   : ... line 5 skipped ...
    > 6 |   e();
    > 7 | }
    > ```

    ```python
    b.py
    1 | def f():
    2 |     try:
      : ... line 3 skipped ...
    4 |     except OSError:
    5 |         b("# @@end(r)")  <-- (2)
      : ... line 6 skipped ...
    ```

    - **(2)** Polls, unlike (1).
    - **(1)** Starts on line 2.
    """
}
