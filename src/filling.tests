import ./labs { editions, filled, problems }

const blink = """
  #include <avr/io.h>
  // @@begin(pins)
  #define LED 5
  // @@begin(timing)
  #define HALF_PERIOD 500
  // @@end(pins)
  #define DEBOUNCE 20
  // @@end(timing)
  int ticks;
  int button; // @@begin(pins) @@end(pins)
  """

test "overlapping and scattered regions are shown once, in the file's order" {
  expect filled("Before\n@@excerpt(a.c, timing, pins)\nAfter", blink) == """
    Before
    ```c
    a.c
       : ... lines 1-2 skipped ...
     3 | #define LED 5
     5 | #define HALF_PERIOD 500
     7 | #define DEBOUNCE 20
       : ... lines 8-9 skipped ...
    10 | int button;
    ```
    After
    """
}

test "with no region, the whole file is shown" {
  expect filled("@@excerpt(a.c)", "a;\n```\n") == "```c\na.c\n1 | a;\n2 | ```\n```"
  expect filled("@@excerpt(a.c)", "") == "```c\na.c\n```"
}

test "an excerpt keeps its margin and the handout's line endings" {
  expect filled("> - Look:\r\n>   @@excerpt(a.c)\r\n", "a;")
    == "> - Look:\r\n>   ```c\r\n>   a.c\r\n>   1 | a;\r\n>   ```\r\n"
}

test "prose is copied as it is, with any directives in code and comments" {
  handout = "é  \n`@@excerpt(x)` \\@@excerpt(x)\n<!--\n@@excerpt(x)\n-->\n```\n@@excerpt(x)\n```"
  expect filled(handout) == handout
}

test "one run reports all of the mistakes" {
  expect problems(
    """
      @@exerpt(a.c)
      @@excerpt a.c
      See @@excerpt(a.c)
      @@excerpt(a.c, pin)
      @@excerpt(gone.c)
      @@excerpt(start.s)
      @@excerpt(broken.c)
      @@excerpt(broken.c, x)
      """,
    blink,
    [("broken.c", "\n// @@end(x)")],
  )
    == [
      "lab.md:1: @@exerpt isn't a directive: use @@excerpt, @@snippet, @@explain, @@ref,"
        + " @@line, @@value, @@answer or @@end",
      "lab.md:2: expected @@excerpt(FILE, REGION, ...)",
      "lab.md:3: @@excerpt needs a line of its own",
      "lab.md:4: a.c has no region pin (it has pins, timing)",
      "lab.md:5: can't read gone.c: it's missing",
      "lab.md:6: start.s isn't named like a C, C++ or Python file",
      "broken.c:2: @@end(x) has no @@begin before it",
    ]
}

const marked = """
  one(); // @@callout(first)
  // @@begin(rest) @@callout(second)
  two(); // again @@callout(third)
  // @@end(rest)
  """

test "callouts are numbered as the reader meets them, and the prose follows" {
  expect filled(
    """
      Watch @@ref(first), on line @@line(first).
      @@excerpt(a.c, rest)
      - @@explain(second) Two, on line @@line(a.c, second).
      - @@explain(third) Again.
      @@excerpt(a.c)
      @@explain(first) `one` comes before @@ref(second).
      """,
    marked,
  ) == """
    Watch (3), on line 1.
    ```c
    a.c
      : ... lines 1-2 skipped ...
    3 | two(); // again  <-- (1) (2)
    ```
    - **(1)** Two, on line 3.
    - **(2)** Again.
    ```c
    a.c
    1 | one();  <-- (3)
    3 | two(); // again  <-- (1) (2)
    ```
    **(3)** `one` comes before (1).
    """
}

test "only the callouts that are shown are explained, and a hidden explanation doesn't count" {
  expect problems(
    """
      @@excerpt(a.c, rest)
      @@explain(first) One.
      <!-- @@explain(second) Two. -->
      @@explain(third) Again.
      """,
    marked,
  )
    == [
      "lab.md:1: callout second (a.c:3) has no @@explain",
      "lab.md:2: no excerpt shows a callout named first",
    ]
}

test "an explanation has to say something" {
  rest = each("", " ...", "\nNext line", " <!-- to do -->", " @@explain(y) About y.")
  expect problems("@@explain(x){rest}")
    == ["lab.md:1: @@explain(x) needs its explanation after it, on the same line"]
}

test "other directives aren't an explanation's words, and nor is punctuation beyond ASCII" {
  rest = each(
    " @@ref(x)",
    " @@line(x), @@ref(a.c, x).",
    " @@ref(x)\nNext @@ref(x) line",
    " @@ref(x) @@explain(y) About y.",
    " — …",
    "\u{a0}",
  )
  expect problems("@@explain(x){rest}")
    == ["lab.md:1: @@explain(x) needs its explanation after it, on the same line"]
}

test "an explanation's words may follow other directives, and be in any script" {
  rest = each("@@ref(x) is it.", "@@line(x), @@ref(x): why @@ref(x)", "— 割り込み", "`a`", "16")
  expect problems("@@excerpt(a.c)\n@@explain(x) {rest}", "a; // @@callout(x)") == []
}

test "Python's marks are removed, and its strings are left alone" {
  expect filled(
    "@@excerpt(a.py, r)\n@@explain(x) Why.",
    `
      def main():
          setup()
          # @@begin(r)
          print("# @@end(r)")  # @@callout(x)
          # @@end(r)
      `,
  ) == """
    ```python
    a.py
    1 | def main():
      : ... lines 2-3 skipped ...
    4 |     print("# @@end(r)")  <-- (1)
    ```
    **(1)** Why.
    """
}

const nested = `
  void loop(void) { // @@callout(entry)
      read();
      if (high) { // @@begin(r)
          on();
      } // @@end(r)
  }
  `

test "an excerpt has its function's lines, with any callouts on them" {
  expect filled("@@excerpt(a.c, r)\n@@explain(entry) Why.", nested).lines()[2..8] == [
    "1 | void loop(void) \{  <-- (1)",
    "  : ... line 2 skipped ...",
    "3 |     if (high) \{",
    "4 |         on();",
    "5 |     }",
    "6 | }",
  ]
}

test "a snippet has only its regions, without their indentation" {
  expect filled("@@snippet(a.c, r)", nested).lines()[2..7] == [
    "  : ... lines 1-2 skipped ...",
    "3 | if (high) \{",
    "4 |     on();",
    "5 | }",
    "  : ... line 6 skipped ...",
  ]
}

test "an indented mark doesn't bring in the function above it" {
  source = "def f():\n  pass\n  # @@begin(r)\ng()\n# @@end(r)\n"
  expect filled("@@excerpt(a.py, r)", source).lines()[2..]
    == ["  : ... lines 1-3 skipped ...", "4 | g()", "```"]
}

test "code that's wrapped onto another line doesn't hide the directive after it" {
  code = each("`DDRB\n|= 1`", "`\n#define A`", "`f(a,\n2) + 1`")
  expect filled(
    "@@excerpt(a.c)\n@@explain(x) Put {code} on line @@line(x) of `f`.",
    "a; // @@callout(x)",
  ).ends_with("Put {code} on line 1 of `f`.")
}

test "nor does a backtick in the block above" {
  above = each("# The ` key\n", "The ` key\n---\n", "The ` key\n> ")
  expect problems("{above}See @@ref(x) in `f`.").size == 1
}

test "nor do two fences that aren't a pair" {
  block = each("- 1. ```\n     a\n\n     ```", "> ```\n> a")
  expect problems("{block}\n\n@@excerpt(gone.c)\n\n{block}").size == 1
}

// Markdown takes one space after a > as part of the quotation, if there is one.
test "the rows line up in any quotation" {
  margin = each(">", "> ", ">>", "> >", "  >", ">   ")
  rows = filled("{margin}@@excerpt(a.c)", "a;\n".repeat(10)).lines()[2..12]
  for row in rows {
    quoted = (row.cut_last('>').1 else panic("it's quoted")).trim_prefix(" ")
    expect quoted.find('|') == (if margin == ">   " { 5 } else { 3 })
  }
}

const starter = """
  int main(void)
  \{
      // @@begin(r)
      go(); // @@callout(x)
      // @@end(r)
  }
  """

// These are the lines of a handout that show `starter`, and what they become.
const lesson = "@@excerpt(a.c, r)\n\n@@explain(x) Starts it.\n"
const filled_lesson = """
  ```c
  a.c
  1 | int main(void)
  2 | \{
  4 |     go();  <-- (1)
  6 | }
  ```

  **(1)** Starts it.

  """

test "a fence that's forgotten in a list of steps doesn't swallow an excerpt" {
  first_step = "1. Flash it:\n   ```\n   make flash\n"
  second_step = "2. Watch it:\n   ```sh\n   make monitor\n   ```\n"
  expect problems("{first_step}\n{lesson}\n{second_step}", starter)
    == ["lab.md:2: this code block is never closed"]
}

test "nor do two indented lines of backticks" {
  expect problems("Open a block with:\n\n    ```\n\n{lesson}\nClose it with:\n\n    ```\n", starter)
    == ["lab.md:3: this code block is never closed"]
}

test "an indented fence may hold directives, or lines to its left" {
  steps = "1. Write:\n   ```\n   @@ref(none)\n\n   @@excerpt(no.c)\n   ```\n\n"
    + "Then run:\n\n  ```\nmake flash\n  ```\n\n"
  expect filled(steps + lesson, starter) == steps + filled_lesson
}

test "a mistyped comment doesn't hide the paragraphs up to an arrow" {
  expect problems("# Lab\n\nWire it. <!-- check the pin ->\n\n{lesson}\nPB5 --> LED\n", starter)
    == ["lab.md:3: this comment is never closed"]
}

test "a comment may be wrapped, and one that begins its line may hide paragraphs" {
  comments = "Wire it. <!-- was\nat @@ref(none) --> Then look.\n\n"
    + "<!-- Last year:\n\n@@excerpt(no.c)\n\n-->\n\n"
  expect filled("{comments}{lesson}\nPB5 --> LED\n", starter)
    == "{comments}{filled_lesson}\nPB5 --> LED\n"
}

test "removing a mark doesn't comment out the next line" {
  source =
    "void pulse(void) \{\n    // SCK __/--\\ @@begin(r)\n    PORTB |= 1;\n    // @@end(r)\n}\n"
  expect problems("@@excerpt(a.c, r)\n", source) == [
    "a.c:2: without its marks, this comment would end with a backslash and swallow the next line:"
      + " put the mark on a line of its own",
  ]
}

test "a backslash before a mark is harmless in Python, in mid-comment, or with only marks" {
  python = "def pulse():\n    # SCK __/--\\ @@begin(r)\n    sck.on()\n    # @@end(r)\n"
  expect filled("@@excerpt(a.py, r)\n", python)
    == "```python\na.py\n1 | def pulse():\n2 |     # SCK __/--\\\n3 |     sck.on()\n```\n"

  c =
    "void pulse(void) \{\n    // SCK __/--\\__ @@begin(r)\n    PORTB |= 1;\n    // \\ @@end(r)\n}\n"
  expect filled("@@excerpt(a.c, r)\n", c)
    == "```c\na.c\n1 | void pulse(void) \{\n2 |     // SCK __/--\\__\n3 |     PORTB |= 1;\n5 | }\n```\n"
}

test "a reference after a bracket doesn't become a link" {
  prose = "Fills buf[i]@@ref(x), buf[j] @@ref(x) and `buf[k]`@@ref(x), at [line]@@line(x)."
  expected = "Fills buf[i] (1), buf[j] (1) and `buf[k]`(1), at [line]4."
  expect filled(lesson.replace("Starts it.", prose), starter)
    == filled_lesson.replace("Starts it.", expected)
}

// A piece of prose, and what it becomes by itself.
table Phrase      | written: Str    | shown: Str {
  word            | "é"             | "é"
  space           | " "             | " "
  line_break      | "\nand"         | "\nand"
  index           | "[i]"           | "[i]"
  escaped_bracket | `\]`            | `\]`
  opening_bracket | "["             | "["
  code            | " `a[k]`"       | " `a[k]`"
  comment         | "<!--]-->"      | "<!--]-->"
  reference       | "@@ref(x)"      | "(1)"
  full_reference  | "@@ref(a.c, x)" | "(1)"
  line_number     | "@@line(x)"     | "4"
}

test "no number ever makes a link, and no other space is added" (
  before: List<Phrase>,
  after: List<Phrase>,
) {
  written = [before, after].map(side => side.map(phrase => phrase.written).join(""))
  shown = [before, after].map(side => side.map(phrase => phrase.shown).join(""))
  result = filled("@@excerpt(a.c, r)\n\n{written.join("@@explain(x) So")}", starter)
  expect result.ends_with("```\n\n" + shown.join("**(1)** So").replace("](", "] ("))
}

test "a task is held back even as an enclosing block's line, and another is only skipped" {
  source = `
    void setup(void) {
        init(); // @@solution(a) @@end(a)
    }
    void loop(void) {
        // @@solution(b)
        int level = adc_read();
        if (level > 512) {
        // @@end(b)
            alarm(); // @@begin(r) @@end(r)
        }
    }
    `
  both = editions("@@excerpt(a.c, r)\n", source)
  expect both.students == """
    ```c
    a.c
       : ... lines 1-3 skipped ...
     4 | void loop(void) \{
       : ... lines 6-7 are yours to write ...
     9 |         alarm();
    10 |     }
    11 | }
    ```

    """
  expect both.instructors == filled("@@excerpt(a.c, r)\n", source.replace("@@solution", "@@begin"))
}

test "a blank line beside a task's notice is shown only if the excerpt chose it" {
  source = "if a:  # @@solution(s)\n  b  # @@end(s)\n\n  c  # @@begin(r) @@end(r)\n"
  expect editions("@@excerpt(a.py, r)", source).students.lines()[2..5]
    == ["  : ... lines 1-2 are yours to write ...", "  : ... line 3 skipped ...", "4 | c"]
  expect editions("@@excerpt(a.py, r, s)", source).students.lines()[2..5]
    == ["  : ... lines 1-2 are yours to write ...", "3 |", "4 | c"]
}

test "the students' prose can't be about a callout in a task" {
  source = "// @@callout(x)\n// @@solution(s)\na;\n// @@end(s)\n"
  expect problems("@@excerpt(a.c)\n@@explain(x) Why.", source)
    == ["lab.md:2: in the students' edition, no excerpt shows a callout named x"]
  expect problems("@@excerpt(a.c)\n@@ref(y)", source) == [
    "lab.md:1: callout x (a.c:3) has no @@explain",
    "lab.md:2: no excerpt shows a callout named y",
  ]
}

const adc = `
  int adc_read(void)
  {
      // @@begin(read)
      ADMUX = 64; // @@callout(mux)
      // @@solution(convert)
      ADCSRA |= 64; // @@callout(start)
      while (ADCSRA & 64) {
      }
      // @@end(convert)
      return ADC; // 10 bits @@callout(result)
      // @@end(read)
  }
  `

const adc_lab = """
  @@excerpt(a.c, read)

  - @@explain(mux) Picks the reference.
  - @@explain(result) Is read last.
  @@answer(one)
  - @@explain(start) Starts it, on line @@line(start).
  @@end(one)

  Finish it before @@ref(result).

  """

test "students get no answers, and their callouts keep their numbers for the instructor" {
  both = editions(adc_lab, adc)
  expect both.students == """
    ```c
    a.c
     1 | int adc_read(void)
     2 | \{
     4 |     ADMUX = 64;  <-- (1)
       : ... lines 6-8 are yours to write ...
    10 |     return ADC; // 10 bits  <-- (2)
    12 | }
    ```

    - **(1)** Picks the reference.
    - **(2)** Is read last.

    Finish it before (2).

    """
  expect both.instructors == """
    ```c
    a.c
     1 | int adc_read(void)
     2 | \{
     4 |     ADMUX = 64;  <-- (1)
     6 |     ADCSRA |= 64;  <-- (3)
     7 |     while (ADCSRA & 64) \{
     8 |     }
    10 |     return ADC; // 10 bits  <-- (2)
    12 | }
    ```

    - **(1)** Picks the reference.
    - **(2)** Is read last.
    - **(3)** Starts it, on line 6.

    Finish it before (2).

    """
}

test "a hint can't give away where a secret callout is" {
  expect problems("{adc_lab}\nHint: look at line @@line(start).\n", adc)
    == ["lab.md:11: in the students' edition, no excerpt shows a callout named start"]
}

test "a callout that students see is explained once, outside the answers" {
  (excerpt, answer) = ("@@excerpt(a.c)\n", "@@answer(a)\n@@explain(x) Why.\n@@end(a)\n")
  source = "a; // @@callout(x)"
  expect problems("{excerpt}{answer}", source)
    == ["lab.md:1: in the students' edition, callout x (a.c:1) has no @@explain"]
  expect problems("{excerpt}@@explain(x) So.\n{answer}", source)
    == ["lab.md:4: callout x (a.c:1) is already explained on line 2"]
}

test "an excerpt in an answer is left out, and touching solutions are one task" {
  source = `
    class Led:
        def blink(self):
            # @@begin(r)
            for _ in range(3):  # @@solution(a) @@end(a)
                self.on()
                # @@solution(b)
                sleep(1)
                # @@end(b)
                self.off()  # @@solution(c) @@end(c)
            # @@end(r)
    `
  answer = "@@answer(all)\nIn full:\n\n@@snippet(a.py)\n\n@@end(all)\n"
  expect editions("@@snippet(a.py, r)\n\n{answer}@@snippet(a.py, b)", source).students == """
    ```python
    a.py
      : ... lines 1-3 skipped ...
      : ... line 4 is yours to write ...
    5 | self.on()
      : ... lines 7-9 are yours to write ...
    ```

    ```python
    a.py
      : ... lines 1-6 skipped ...
      : ... lines 7-9 are yours to write ...
    ```
    """
}

test "an answer's two lines go whole, wherever they are" {
  margin = each("", "  ", "> ", "\t")
  newline = each("\n", "\r\n", " \n")
  (open, end) = ("{margin}@@answer(a){newline}", "{margin}@@end(a)")
  expect editions("{open}One\n{end}{newline}Two\n{open}{end}{newline}{open}Three\n{end}", "")
    == Filled { students: "Two\n", instructors: "One\nTwo\nThree\n" }
}

test "answers have to be well formed and paired, and a mistake in one refuses both editions" {
  expect problems("""
    @@end(a)
    @@answer(a)
    @@answer(b)
    @@end(b)
    @@end(c)
    @@excerpt(gone.c)
    @@end(a)
    @@answer(d)
    So @@end(d)
    @@answer(e) 42
    @@answer
    """)
    == [
      "lab.md:1: @@end(a) has no @@answer before it",
      "lab.md:3: this answer is inside answer a, which is open since line 2",
      "lab.md:5: @@end(c) has no @@answer before it",
      "lab.md:8: @@answer(d) has no @@end",
      "lab.md:9: @@end needs a line of its own",
      "lab.md:10: @@answer needs a line of its own",
      "lab.md:11: expected @@answer(NAME)",
      "lab.md:6: can't read gone.c: it's missing",
    ]
}

test "an @@end is left alone in code and comments, and an @@answer in backticks or escaped" {
  handout = "```\n\\@@answer(a)\n```\n<!--\n@@end(a)\n-->\n`@@answer(a)`\n\\@@end(a)\n"
  expect filled(handout) == handout
}

test "a mistyped comment can't pass an answer on to the students" {
  margin = each("", "        ")
  answer = "{margin}@@answer(a)\n{margin}42\n{margin}@@end(a)\n"
  expect problems("Wire it. <!-- check ->\n{answer}PB5 --> LED\n")
    == ["lab.md:1: this comment is never closed"]
}

test "a comment may be wrapped in the paragraph under an answer's line" {
  comment = "So <!-- was\n@@ref(none) --> it is.\n"
  expect editions("@@answer(a)\n{comment}@@end(a)\n{comment}", "")
    == Filled { students: comment, instructors: comment + comment }
}

// Both lines count from 1.
fn enclosed_answer(line: Int, opens_on: Int) -> Text {
  "lab.md:{line}: this @@answer would be ignored: put the answer's two lines outside the fence or"
    + " comment that opens on line {opens_on}"
}

test "an answer in fenced code is refused" {
  expect problems("Finish this:\n\n```c\n@@answer(top)\nOCR0A = 249;\n@@end(top)\n```\n")
    == [enclosed_answer(4, opens_on: 3)]
}

test "so is one that's commented out with its question" {
  expect problems(
    "# Lab\n\n<!-- What is the top?\n\n@@answer(top)\nIt is 249.\n@@end(top) -->\n\nDone.\n"
  ) == [enclosed_answer(5, opens_on: 3)]
}

test "so is one that's marked as a source would be" {
  expect problems("What is the top?\n\n<!-- @@answer(top) -->\nIt is 249.\n<!-- @@end(top) -->\n")
    == [enclosed_answer(3, opens_on: 3)]
}

test "so is one under a forgotten fence that a later block closes" {
  question = "What is the top?\n\n@@answer(top)\nIt is 249.\n@@end(top)\n"
  expect problems("```\nmake flash\n\n{question}\n```sh\nmake clean\n```\n")
    == [enclosed_answer(6, opens_on: 1)]
}

test "a fence that's forgotten in one answer doesn't drop the next question" {
  first = "What is the top?\n@@answer(q)\n```c\nOCR0A = 249;\n@@end(q)\n"
  second = "What is the mode?\n@@answer(q)\n```c\nTCCR0A = 2;\n```\n@@end(q)\n"
  expect problems("{first}\n{second}") == [enclosed_answer(8, opens_on: 3)]
}

test "an answer under a forgotten fence is listed with the one that's then never closed" {
  expect problems("```\nmake\n\n@@answer(q)\n249\n@@end(q)\n\n```\nmake clean\n```\n")
    == [enclosed_answer(4, opens_on: 1), "lab.md:10: this code block is never closed"]
}

test "an answer in a fence or a comment is listed with the other mistakes" {
  expect problems("@@ref\n<!-- @@answer(q) -->\n249\n@@end(q)\n@@excerpt(gone.c)\n") == [
    "lab.md:1: expected @@ref(NAME) or @@ref(FILE, NAME)",
    enclosed_answer(2, opens_on: 2),
    "lab.md:4: @@end(q) has no @@answer before it",
    "lab.md:5: can't read gone.c: it's missing",
  ]
}

test "a handout may show an answer's syntax, and an answer may hold fences and comments" {
  syntax =
    "Write `@@answer(q)` above it.\n\n```\n\\@@answer(q)\nx(); // @@end(r)\n@@end(q)\n```\n\n"
      + "<!-- \\@@answer(q) @@ref(old) -->\n\nWhat is the top?\n"
  answer = "```c\nOCR0A = 249;\n```\n<!-- 250 counts -->\n"
  expect editions("{syntax}@@answer(top)\n{answer}@@end(top)\nDone.\n", "")
    == Filled { students: "{syntax}Done.\n", instructors: "{syntax}{answer}Done.\n" }
}

// Both lines count from 1.
fn enclosed_solution(line: Int, opens_on: Int) -> Text {
  "lab.md:{line}: this @@solution would be ignored: use an excerpt or an answer instead of the"
    + " fence or comment that opens on line {opens_on}"
}

test "a solution that's pasted into a fence is refused" {
  code = "void setup(void) \{\n  // @@solution(s)\n  OCR0A = 249;\n  // @@end(s)\n}\n"
  expect problems("Start from this:\n\n```c\n{code}```\n") == [enclosed_solution(5, opens_on: 3)]
}

test "a handout may show a solution's syntax, and other marks in a fence" {
  handout = "Write `// @@solution(s)` above it.\n\n"
    + "```c\n// \\@@solution(s)\n// @@begin(r)\nblink();\n// @@end(r)\n```\n\n"
    + "<!-- \\@@solution(s) -->\n"
  expect filled(handout) == handout
}

test "a C file and a Python file may each have a callout of the same name" {
  c = """
    void f(void) \{
      a(); // @@begin(x) @@callout(go)
      b(); // @@begin(y) @@end(x)
      c(); // @@end(y)
      d();
      e(); // @@begin(x) @@end(x)
    }
    """
  python = `
    def f():
        try:
            a()
        except OSError:
            b("# @@end(r)")  # @@begin(r) @@callout(go) @@end(r)
        c()
    `
  handout = """
    > @@excerpt(a.c, y, x)

    @@excerpt(b.py, r)

    - @@explain(b.py, go) Polls, unlike @@ref(a.c, go).
    - @@explain(a.c, go) Starts on line @@line(a.c, go).
    """
  expect filled(handout, c, [("b.py", python)]) == """
    > ```c
    > a.c
    > 1 | void f(void) \{
    > 2 |   a();  <-- (1)
    > 3 |   b();
    > 4 |   c();
    >   : ... line 5 skipped ...
    > 6 |   e();
    > 7 | }
    > ```

    ```python
    b.py
    1 | def f():
    2 |     try:
      : ... line 3 skipped ...
    4 |     except OSError:
    5 |         b("# @@end(r)")  <-- (2)
      : ... line 6 skipped ...
    ```

    - **(2)** Polls, unlike (1).
    - **(1)** Starts on line 2.
    """
}
