import ./filling { Filled }
import ./labs { editions, filled }

// In these, @T is a value that's in a table, and @P is one that isn't.
fn check_pipes(handout: Str) {
  for margin in ["", "> ", "   "] {
    for newline in ["\n", "\r\n"] {
      lines = handout.lines().map(line => "{margin}{line}{newline}").join("")
      written = lines.replace("@T", "@@value(x.c, A)").replace("@P", "@@value(x.c, A)")
      shown = lines.replace("@T", "`(B \\| C)`").replace("@P", "`(B | C)`")
      expect filled(written, "#define A (B | C)") == shown
    }
  }
}

test "a value's | doesn't end a table's cell" {
  check_pipes(
    each(
      "@P\n| @T | b |\n|-|-|\n| @T | @T |\n| | |\n|-|-|\n| @T |",
      "@T | b\n:-- | --:\n`a` | @T\n@T",
      "1. | a |\n   | - |\n   | @T |",
    )
  )
}

test "a value's | is left bare after a table, and where there's none" {
  end = each("\n@P", "# @P", "- @P", "2. @P", "> @P", "```\n```\n@P", "<!-- a -->\n@P", "---\n@P")
  check_pipes("| a |\n|-|\n| @T |\n{end}")
  check_pipes("| @P | b |\n| @P | d |\n\n@P\n---\n@P\n<!--\n|-|\n-->\n@P")
}

test "a table needs a header with as many cells, in the same list item or quotation" {
  above = each("", "@P\n\n", "# @P\n", "| @P | b | c |\n", "@P \\| b\n", "- @P | b\n", "> @P | b\n")
  check_pipes("{above}|-|-|\n| @P | b |")
}

test "an answer's lines don't end a table" {
  (top, row) = ("| a |\n|-|\n", "| @@value(x.c, A) |\n")
  shown = "| `B\\|C` |\n"
  expect editions("{top}@@answer(q)\n{row}@@end(q)\n{row}", "#define A B|C")
    == Filled { students: "{top}{shown}", instructors: "{top}{shown}{shown}" }
}

const mask = "#define MASK (A | B)\n"

test "a table in an answer has no say in the students' sentence under it" {
  (question, table) = ("Which bits are set?\n\n", "| Bit | Why |\n|-|-|\n| 4 | LED |\n")
  expect editions("{question}@@answer(q)\n{table}@@end(q)\nThe mask is @@value(x.c, MASK).\n", mask)
    == Filled {
      students: "{question}The mask is `(A | B)`.\n",
      instructors: "{question}{table}The mask is `(A \\| B)`.\n",
    }
}

test "a blank line in an answer doesn't end the students' table" {
  (top, answer) = ("| Register | Value |\n|-|-|\n", "| DDRB | 0 |\n\nIt resets to 0.\n")
  expect editions("{top}@@answer(p)\n{answer}@@end(p)\n| PORTB | @@value(x.c, MASK) |\n", mask)
    == Filled {
      students: "{top}| PORTB | `(A \\| B)` |\n",
      instructors: "{top}{answer}| PORTB | `(A | B)` |\n",
    }
}

test "a table in a list item ends at a line to the left of that item's text" {
  check_pipes("1. Fill in:\n\n   | a | b |\n   |-|-|\n   | 1 | @T |\nUse @P again.")
}

test "a table ends with its item or quotation, and a wrapped code span still hides a value" {
  handout = """
    -\t| a |
    \t|-|
    \t| @T |
    - @P

    > | a |
    > |-|
    > | @T |
    @P

    | a | b | c |
    |-|-|
    | @P | d |

    Set `f(a,
    2) or @@value(x.c, NO)` to @P.
    """
  written = handout.replace("@T", "@@value(x.c, M)").replace("@P", "@@value(x.c, M)")
  expect filled(written, "#define M (A | B)\n")
    == handout.replace("@T", "`(A \\| B)`").replace("@P", "`(A | B)`")
}

const piped = "#define A B|C\n"

// Each V becomes a directive that quotes the value in `piped`.
fn handout_of(lines: [Text]) -> Text {
  lines.map(line => "{line}\n").join("").replace("V", "@@value(x.c, A)")
}

table Passage | text: Str {
  blank       | ""
  sentence    | "It's V."
  row         | "| a | V |"
  under_row   | "|-|-|"
  whole_table | "| V | b |\n|-|-|"
  heading     | "# V"
  item        | "1. V"
  item_table  | "   | a | V |\n   |-|-|"
  item_row    | "   | a | V |"
  quoted_row  | "> | a | V |"
  fence       | "```\n|-|-|\n```"
  comment     | "<!-- a -->"
  excerpt     | "@@excerpt(x.c)"
}

test "each edition is what a handout of just its own lines would give" (
  passages: List<(Passage, Bool)>,
) {
  var written = List<Text>(), students = List<Text>(), instructors = List<Text>()
  for (passage, is_answer) in passages {
    written.push(if is_answer { "@@answer(q)\n{passage.text}\n@@end(q)" } else { passage.text })
    instructors.push(passage.text)
    if not is_answer { students.push(passage.text) }
  }

  expect editions(handout_of(written), piped) == Filled {
    students: filled(handout_of(students), piped),
    instructors: filled(handout_of(instructors), piped),
  }
}

// What comes above a table, and the column where the text of the list item that it's in begins.
table Above     | text: Str              | column: Int {
  nothing       | ""                     | 0
  sentence      | "Fill in:"             | 0
  bullet        | "- Fill in:"           | 2
  number        | "1. Fill in:"          | 3
  long_number   | "10) Fill in:"         | 4
  wide_gap      | "*   Fill in:"         | 4
  tab           | "+\tFill in:"          | 4
  indented_item | "  1. Fill in:"        | 5
  empty_first   | "1.\n   Fill in:"      | 3
  wrapped       | "1. Fill\nin:"         | 3
  inner         | "1. a\n   - Fill in:"  | 5
  two_markers   | "- 1. Fill in:"        | 5
  after_inner   | "- a\n  1. b\n\n  So:" | 2
  next_item     | "10. a\n- Fill in:"    | 2
  after_list    | "1. a\n\nFill in:"     | 0
  after_heading | "1. a\n# Fill in"      | 0
  rule          | "- - -"                | 0
  no_item       | "In\n2027. Fill in:"   | 0
  fenced_item   | "```\n1. a\n```"       | 0
  hidden_item   | "<!--\n\n1. a\n-->"    | 0
}

test "a table ends just at a line that begins to the left of its item's text" {
  above = each(Above.all)
  margin = each("", "> > ")
  for gap in ["\n", "\n\n"] {
    for extra in 0..4 {
      for column in 0..10 {
        indent = " ".repeat(above.column + extra)
        text = "{above.text}{gap}{indent}| a |\n{indent}|-|\n{" ".repeat(column)}So V."
        lines = text.lines().map(line => "{margin}{line}")
        is_in_table = column >= above.column
        expect (text, filled(handout_of(lines), piped).contains("\\|")) == (text, is_in_table)
      }
    }
  }
}

test "a list item's indentation may end in the middle of a wide space" {
  above = each("1. Fill in:\n  \u{a0}", "- Fill in:\n\u{3000}", "-\u{a0}")
  expect filled(handout_of([above, "", "So V."]), piped) == "{above}\n\nSo `B|C`.\n"
}
