import ./labs { filled, filled_lesson, lesson, lesson_source, problems }

fn point(file: Str, name: Str) -> Point { Point { file, name, source_line: 6, handout_line: 1 } }

fn mention(kind: MentionKind, name: Str, line: Int, file: Text? = none) -> Mention {
  Mention { kind, file, name, line }
}

fn mismatches(points: [Point], mentions: [Mention]) -> List<Text> {
  var numbering = Numbering()
  for shown in points { _ = numbering.assign(shown) }
  numbering.check(mentions).map(mistake => mistake.describe("lab.md"))
}

test "a callout keeps its number when it's shown again" {
  var numbering = Numbering()
  expect numbering.assign(point("a.c", "x")) == 1
  expect numbering.assign(point("b.c", "x")) == 2
  expect numbering.assign(point("a.c", "x")) == 1
  expect numbering.number_of(mention(:ref, "x", 0, "b.c")) == 2
}

test "a reference isn't an explanation" {
  expect mismatches([point("a.c", "x")], [mention(:ref, "x", 2), mention(:line, "x", 3)])
    == ["lab.md:2: callout x (a.c:7) has no @@explain"]
}

test "a second explanation is refused, however it's spelled" {
  expect mismatches(
    [point("a.c", "x")],
    [mention(:explain, "x", 2), mention(:explain, "x", 4, "a.c")],
  ) == ["lab.md:5: callout x (a.c:7) is already explained on line 3"]
}

test "the prose can't be about a callout that the reader never sees" {
  expect mismatches([], [mention(:explain, "x", 0), mention(:ref, "x", 1, "a.c")]) == [
    "lab.md:1: no excerpt shows a callout named x",
    "lab.md:2: no excerpt of a.c shows a callout named x",
  ]
}

test "a name that two files use needs its file" {
  both = [point("a.c", "x"), point("b.c", "x")]
  expect mismatches(both, [mention(:explain, "x", 2)])
    == ["lab.md:3: callout x is in a.c and b.c: say which, as in @@explain(a.c, x)"]
  expect mismatches(both, [mention(:explain, "x", 2, "b.c"), mention(:explain, "x", 3, "a.c")])
    == []
}

// The rest of this file fills whole handouts.
const marked = """
  one(); // @@callout(first)
  // @@begin(rest) @@callout(second)
  two(); // again @@callout(third)
  // @@end(rest)
  """

test "callouts are numbered as the reader meets them, and the prose follows" {
  expect filled(
    """
      Watch @@ref(first), on line @@line(first).
      @@excerpt(a.c, rest)
      - @@explain(second) Two, on line @@line(a.c, second).
      - @@explain(third) Again.
      @@excerpt(a.c)
      @@explain(first) `one` comes before @@ref(second).
      """,
    marked,
  ) == """
    Watch (3), on line 1.
    ```c
    a.c
      : ... lines 1-2 skipped ...
    3 | two(); // again  <-- (1) (2)
    ```
    - **(1)** Two, on line 3.
    - **(2)** Again.
    ```c
    a.c
    1 | one();  <-- (3)
    3 | two(); // again  <-- (1) (2)
    ```
    **(3)** `one` comes before (1).
    """
}

test "only the callouts that are shown are explained, and a hidden explanation doesn't count" {
  expect problems(
    """
      @@excerpt(a.c, rest)
      @@explain(first) One.
      <!-- @@explain(second) Two. -->
      @@explain(third) Again.
      """,
    marked,
  )
    == [
      "lab.md:1: callout second (a.c:3) has no @@explain",
      "lab.md:2: no excerpt shows a callout named first",
    ]
}

test "an explanation has to say something" {
  rest = each("", " ...", "\nNext line", " <!-- to do -->", " @@explain(y) About y.")
  expect problems("@@explain(x){rest}")
    == ["lab.md:1: @@explain(x) needs its explanation after it, on the same line"]
}

test "other directives aren't an explanation's words, and nor is punctuation beyond ASCII" {
  rest = each(
    " @@ref(x)",
    " @@line(x), @@ref(a.c, x).",
    " @@ref(x)\nNext @@ref(x) line",
    " @@ref(x) @@explain(y) About y.",
    " — …",
    "\u{a0}",
  )
  expect problems("@@explain(x){rest}")
    == ["lab.md:1: @@explain(x) needs its explanation after it, on the same line"]
}

test "an explanation's words may follow other directives, and be in any script" {
  rest = each("@@ref(x) is it.", "@@line(x), @@ref(x): why @@ref(x)", "— 割り込み", "`a`", "16")
  expect problems("@@excerpt(a.c)\n@@explain(x) {rest}", "a; // @@callout(x)") == []
}

test "a C file and a Python file may each have a callout of the same name" {
  c = """
    void f(void) \{
      a(); // @@begin(x) @@callout(go)
      b(); // @@begin(y) @@end(x)
      c(); // @@end(y)
      d();
      e(); // @@begin(x) @@end(x)
    }
    """
  python = `
    def f():
        try:
            a()
        except OSError:
            b("# @@end(r)")  # @@begin(r) @@callout(go) @@end(r)
        c()
    `
  handout = """
    > @@excerpt(a.c, y, x)

    @@excerpt(b.py, r)

    - @@explain(b.py, go) Polls, unlike @@ref(a.c, go).
    - @@explain(a.c, go) Starts on line @@line(a.c, go).
    """
  expect filled(handout, c, [("b.py", python)]) == """
    > ```c
    > a.c
    > 1 | void f(void) \{
    > 2 |   a();  <-- (1)
    > 3 |   b();
    > 4 |   c();
    >   : ... line 5 skipped ...
    > 6 |   e();
    > 7 | }
    > ```

    ```python
    b.py
    1 | def f():
    2 |     try:
      : ... line 3 skipped ...
    4 |     except OSError:
    5 |         b("# @@end(r)")  <-- (2)
      : ... line 6 skipped ...
    ```

    - **(2)** Polls, unlike (1).
    - **(1)** Starts on line 2.
    """
}

test "a reference after a bracket doesn't become a link" {
  prose = "Fills buf[i]@@ref(x), buf[j] @@ref(x) and `buf[k]`@@ref(x), at [line]@@line(x)."
  expected = "Fills buf[i] (1), buf[j] (1) and `buf[k]`(1), at [line]4."
  expect filled(lesson.replace("Starts it.", prose), lesson_source)
    == filled_lesson.replace("Starts it.", expected)
}

// A piece of prose, and what it becomes by itself.
table Phrase      | written: Str    | shown: Str {
  word            | "é"             | "é"
  space           | " "             | " "
  line_break      | "\nand"         | "\nand"
  index           | "[i]"           | "[i]"
  escaped_bracket | `\]`            | `\]`
  opening_bracket | "["             | "["
  code            | " `a[k]`"       | " `a[k]`"
  comment         | "<!--]-->"      | "<!--]-->"
  reference       | "@@ref(x)"      | "(1)"
  full_reference  | "@@ref(a.c, x)" | "(1)"
  line_number     | "@@line(x)"     | "4"
}

test "no number ever makes a link, and no other space is added" (
  before: List<Phrase>,
  after: List<Phrase>,
) {
  written = [before, after].map(side => side.map(phrase => phrase.written).join(""))
  shown = [before, after].map(side => side.map(phrase => phrase.shown).join(""))
  result = filled("@@excerpt(a.c, r)\n\n{written.join("@@explain(x) So")}", lesson_source)
  expect result.ends_with("```\n\n" + shown.join("**(1)** So").replace("](", "] ("))
}
