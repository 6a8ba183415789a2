import ./labs { filled, filled_lesson, lesson, lesson_source, problems }

fn prose_of(text: Str) -> Text {
  match read(text).prose {
    :found(prose) => prose
    :unclosed(mistake) => fail mistake
  }
}

// In these cases, Y is in the prose, and N is in code or a comment.
fn is_read_rightly(text: Str) -> Bool {
  prose = prose_of(text)
  prose.size == text.size
    and prose.count("\n") == text.count("\n")
    and prose.count("Y") == text.count("Y")
    and not prose.has('N')
}

test "fenced code isn't prose" {
  expect is_read_rightly(
    each(
      "Y\n```c N\nN\n```\nY",
      "~~~\r\nN\r\n```\r\nN\r\n~~~~\r\nY",
      "````\n```\nN\n```\n````\nY",
      "```\n``` N\n    ```\n> ```\nN\n```\nY",
      "1. ```\n   N\n   ```\n2. Y",
      "> ```\n> N\n> ```\nY",
      "```N``` Y",
    )
  )
}

test "a code span isn't prose" {
  expect is_read_rightly(each("Y `Né` Y ``N ` N`` Y", "`N\nN` Y `N`", "`N\\` Y", "`<!--` Y"))
}

test "a stray backtick hides nothing" {
  expect is_read_rightly(
    each("` Y", "\\` Y \\`", "` Y\n\nY `", "- ` Y\n- Y `", "` Y\n@@Y `", "| ` Y\n| Y `")
  )
}

test "a comment isn't prose" {
  expect is_read_rightly(
    each("<!-- N `\n\n```\nN --> Y `", "Y <!-- N ` --> Y `", "<!--> Y", "\\<!-- Y")
  )
  expect prose_of("Y <!-- N `\n\n```\nN --> Y `") fails Mistake { line: 0, .. }
}

test "what's never closed is refused" {
  expect prose_of("a\n```\nb\n") fails Mistake {
    line: 1,
    message: "this code block is never closed",
  }

  expect prose_of("a\n\n<!-- b") fails Mistake { line: 2, message: "this comment is never closed" }
}

test "the fences and comments above one that's never closed are still listed" {
  expect read("<!-- a -->\n```\n```\n<!-- b\n```\n```").enclosures
    == [Enclosure { from: 0, to: 10 }, Enclosure { from: 11, to: 18 }]
}

// Each is a block's first line, and what its other lines begin with.
const containers: List<(Text, Text)> = [
  ("", ""),
  ("> ", "> "),
  ("> ", ""),
  ("- ", "  "),
  ("- ", ""),
  ("12. ", "    "),
  ("> 1) ", ">    "),
  ("- 1. ", "     "),
]

test "a span may be wrapped before any character that doesn't begin a block" {
  (first, other) = each(containers)
  for byte in u8(33)..127 {
    if byte is '`' | '>' | 'Y' { continue }
    char = Char(byte)
    expect is_read_rightly("{first}Y `N\n{other}{char}N` Y `N`")
    expect is_read_rightly("{first}Y `N\n{other}{char}= N` Y `N`")
  }
}

test "a span may be wrapped before a number, if that's in the same list item" {
  (first, other) = each(containers.filter(pair => pair.0.size == pair.1.size))
  expect is_read_rightly("{first}Y `N\n{other}{each("2)", "10.")} N` Y `N`")
}

// Each can follow any of the others, or a paragraph, with no blank line between them.
const stray_blocks: List<Text> = [
  "# Y ` Y",
  "###### Y ` Y",
  "***\nY ` Y",
  "_ _ _\nY ` Y",
  "- Y ` Y",
  "+ Y\nY ` Y",
  "1. Y ` Y\n2. Y ` Y",
  "1) Y\nY ` Y\n2) Y ` Y",
  "| Y ` | Y |\n|---|---|\n| Y ` | Y |",
  "<!-- N -->\nY ` Y",
  "```\nN `\n```\nY ` Y",
  "- 1. ~~~\n     N\n\n     ~~~",
  "\nY ` Y\n===\nY ` Y",
  "\nY ` Y\n> Y ` Y\n> > Y ` Y",
  "\n# Y ` Y\nY ` Y",
]

test "a backtick never pairs with one in another block" (picks: List<u8>, is_quoted: Bool) {
  text = picks.map(pick => stray_blocks[Int(pick) % stray_blocks.size]).join("\n")
  whole = "Y ` Y\n{text}"
  expect is_read_rightly(if is_quoted { "> " + whole.replace("\n", "\n> ") } else { whole })
}

test "a fence may be in any list or quotation, and can't outlast the quotation" {
  (first, other) = each(containers.filter(pair => pair.0.size == pair.1.size))
  expect is_read_rightly("{first}```\n{other}N\n{other}\n{other}N\n{other}```\n\nY")
  if first.has('>') {
    expect prose_of("{first}```\n\nY\n\n{other}```") fails Mistake { line: 0, .. }
  }
}

// What may come before a line's text, and the column that it reaches. A tab stops at each fourth.
table Indent    | text: Str | column: Int {
  flush         | ""        | 0
  two           | "  "      | 2
  three         | "   "     | 3
  four          | "    "    | 4
  five          | "     "   | 5
  tab           | "\t"      | 4
  spaced_tab    | "  \t"    | 4
  tight_quote   | ">"       | 1
  quote         | "> "      | 2
  quoted_tab    | ">\t"     | 4
  quoted_deeper | ">    "   | 5
}

table Content | text: Str           | has_directive: Bool {
  blank       | ""                  | false
  command     | "make"              | false
  item        | "2. Watch it:"      | false
  lookalikes  | `\@@ref(x) @ref(x)` | false
  excerpt     | "@@excerpt(a.c)"    | true
  reference   | "See `@@ref(x)`."   | true
  misspelled  | "@@exerpt(a.c)"     | true
}

type FewRows = List<(Indent, Content)> where it.size <= 5

test "a fence hides directives only until a line begins to its left" (rows: FewRows) {
  set_time_limit(120s)
  indent = each(Indent.all)
  marker = each("", "- ", "12. ")
  newline = each("\n", "\r\n")
  run = each("```", "~~~~")

  var lines: List<Text> = ["Y", "{indent.text}{marker}{run}"], has_strayed = false, is_sound = true
  for (margin, content) in rows {
    if indent.text.has('>') and not margin.text.has('>') { continue }
    lines.push("{margin.text}{content.text}")
    if content != :blank and margin.column < indent.column + marker.size { has_strayed = true }
    if has_strayed and content.has_directive { is_sound = false }
  }

  lines.extend(["{indent.text}{" ".repeat(marker.size)}{run}", "Y"])
  text = lines.join(newline)
  if is_sound {
    expect is_read_rightly(text) and not prose_of(text).has('@')
  } else {
    expect prose_of(text) fails Mistake { line: 1, message: "this code block is never closed" }
  }
}

// What may come between a comment's first line and its last, and whether a paragraph ends there.
table Between     | lines: Str           | ends_paragraph: Bool {
  words           | "N"                  | false
  reference       | "@@ref(N)"           | false
  stray_backtick  | "` N"                | false
  hanging_item    | "    - N"            | false
  hanging_heading | "\t\t# N"            | false
  blank           | ""                   | true
  deep_blank      | "        "           | true
  heading         | "# N"                | true
  rule            | "***"                | true
  item            | "- N"                | true
  indented_item   | "   1. N"            | true
  quotation       | "> N"                | true
  fence           | "```\nN\n```"        | true
  comment         | "<!-- N"             | true
  excerpt         | "@@excerpt(N)"       | true
  answer          | "@@answer(N)"        | true
  answer_end      | "@@end(N) "          | true
  hanging_answer  | "      @@answer(N)"  | true
  hanging_end     | "\t\t@@end(N)"       | true
  hanging_excerpt | "      @@excerpt(N)" | false
  longer_word     | "@@endif(N)"         | false
  words_after_end | "@@end(N) (N)"       | false
}

type FewBetween = List<Between> where it.size <= 3

test "a comment outlasts its paragraph only if it begins its line" (middle: FewBetween) {
  (first, other) = each(containers.filter(pair => pair.0.size == pair.1.size))
  before = each("", "Y ", "`N`", "Y\nY ", "Y\n", "Y <!-- N\n      - N --> ")
  newline = each("\n", "\r\n")

  comment = "<!-- N\n" + middle.map(between => "{between.lines}\n").join("") + "N -->"
  text = "Y\n\n{first}" + "{before}{comment} Y".replace("\n", "\n{other}")
  begins_line = before is "" | "Y\n"
  if begins_line or not middle.any(between => between.ends_paragraph) {
    expect is_read_rightly(text.replace("\n", newline))
  } else {
    expect prose_of(text.replace("\n", newline)) fails mistake
      and mistake == Mistake(2 + before.count("\n"), "this comment is never closed")
  }
}

test "a comment in a heading, a table's row or a comment's line has to close on that line" {
  before = each("# Y", "| Y |", "<!-- N -->")
  expect is_read_rightly("{before} <!-- N --> Y\nY")
  expect prose_of("{before} <!-- N\n{each("", "      ")}N -->") fails Mistake { line: 0, .. }
}

// The rest of this file fills whole handouts.
test "code that's wrapped onto another line doesn't hide the directive after it" {
  code = each("`DDRB\n|= 1`", "`\n#define A`", "`f(a,\n2) + 1`")
  expect filled(
    "@@excerpt(a.c)\n@@explain(x) Put {code} on line @@line(x) of `f`.",
    "a; // @@callout(x)",
  ).ends_with("Put {code} on line 1 of `f`.")
}

test "a backtick in the block above doesn't hide a directive" {
  above = each("# The ` key\n", "The ` key\n---\n", "The ` key\n> ")
  expect problems("{above}See @@ref(x) in `f`.").size == 1
}

test "two fences that aren't a pair don't hide the directive between them" {
  block = each("- 1. ```\n     a\n\n     ```", "> ```\n> a")
  expect problems("{block}\n\n@@excerpt(gone.c)\n\n{block}").size == 1
}

test "a fence that's forgotten in a list of steps doesn't swallow an excerpt" {
  first_step = "1. Flash it:\n   ```\n   make flash\n"
  second_step = "2. Watch it:\n   ```sh\n   make monitor\n   ```\n"
  expect problems("{first_step}\n{lesson}\n{second_step}", lesson_source)
    == ["lab.md:2: this code block is never closed"]
}

test "two indented lines of backticks don't swallow the excerpt between them" {
  expect problems(
    "Open a block with:\n\n    ```\n\n{lesson}\nClose it with:\n\n    ```\n",
    lesson_source,
  ) == ["lab.md:3: this code block is never closed"]
}

test "an indented fence may hold directives, or lines to its left" {
  steps = "1. Write:\n   ```\n   @@ref(none)\n\n   @@excerpt(no.c)\n   ```\n\n"
    + "Then run:\n\n  ```\nmake flash\n  ```\n\n"
  expect filled(steps + lesson, lesson_source) == steps + filled_lesson
}

test "a mistyped comment doesn't hide the paragraphs up to an arrow" {
  expect problems(
    "# Lab\n\nWire it. <!-- check the pin ->\n\n{lesson}\nPB5 --> LED\n",
    lesson_source,
  ) == ["lab.md:3: this comment is never closed"]
}

test "a comment may be wrapped, and one that begins its line may hide paragraphs" {
  comments = "Wire it. <!-- was\nat @@ref(none) --> Then look.\n\n"
    + "<!-- Last year:\n\n@@excerpt(no.c)\n\n-->\n\n"
  expect filled("{comments}{lesson}\nPB5 --> LED\n", lesson_source)
    == "{comments}{filled_lesson}\nPB5 --> LED\n"
}
