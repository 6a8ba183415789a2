import ./labs { filled, problems }
import ./meanings { Word, check_meaning, meaning, shown_code, stripped }
import ./sources
import ./starters

test "removing a mark doesn't comment out the next line" {
  source =
    "void pulse(void) \{\n    // SCK __/--\\ @@begin(r)\n    PORTB |= 1;\n    // @@end(r)\n}\n"
  expect problems("@@excerpt(a.c, r)\n", source) == [
    "a.c:2: without its marks, this comment would end with a backslash and swallow the next line:"
      + " put the mark on a line of its own",
  ]
}

test "a backslash before a mark is harmless in Python, in mid-comment, or with only marks" {
  python = "def pulse():\n    # SCK __/--\\ @@begin(r)\n    sck.on()\n    # @@end(r)\n"
  expect filled("@@excerpt(a.py, r)\n", python)
    == "```python\na.py\n1 | def pulse():\n2 |     # SCK __/--\\\n3 |     sck.on()\n```\n"

  c =
    "void pulse(void) \{\n    // SCK __/--\\__ @@begin(r)\n    PORTB |= 1;\n    // \\ @@end(r)\n}\n"
  expect filled("@@excerpt(a.c, r)\n", c)
    == "```c\na.c\n1 | void pulse(void) \{\n2 |     // SCK __/--\\__\n3 |     PORTB |= 1;\n5 | }\n```\n"
}

table CommentPiece | written: Str {
  word             | "é"
  backslash        | "\\ "
  star             | "*"
  tab              | "\t"
  mark             | "@@end(a)"
}

type CommentRow = List<CommentPiece> where it.size <= 4
type JoinedRows = List<CommentRow> where it.size <= 2

fn written(row: [CommentPiece]) -> Text { row.map(piece => piece.written).join("") }

test "a // comment is refused if it would swallow the next line, and otherwise compiles alike" (
  joined_rows: JoinedRows,
  last_row: CommentRow,
) {
  comment = joined_rows.map(row => "{written(row)}\\\n").join("") + written(last_row)
  code = "first();\n{each("", "f(); ", "#define F 1 ", "/* a\n */ ")}//{comment}\nnext();\n"

  // A line with only marks and a star is dropped, which leaves the backslash above it.
  left = last_row.filter(piece => piece is not :tab | :mark)
  would_join = left.last() == :backslash
    or (left == [:star] and last_row.has(:mark) and not joined_rows.is_empty())
  if would_join and comment.contains("é") and not comment.trim_end().ends_with("\\") {
    expect stripped(code) fails mistake
      and mistake.line == code.lines().size - 2
      and mistake.message.ends_with("put the mark on a line of its own")
  } else {
    check_meaning(code)
  }
}

const cut_short = "removing this comment would cut its # line short: keep the comment on one line"

const run_together =
  "removing this comment would run two lines together: put a space before the \\ above it"

test "a comment whose removal would cut a macro short is refused, even if it isn't shown" {
  macro = each(
    "#define A 1 /* @@callout(a)\n */ + 2",
    "#define BLINK() do \{ /* @@begin(r)\n       @@callout(a) */ \\\n    toggle(); \\\n"
      + "} while (0) /* @@end(r) */",
    "#define A /* @@solution(s)\n @@end(s) */ 1",
    "#if A /* @@callout(a) \\\n */ && B\n#endif",
  )
  code = "int n; // @@begin(n) @@end(n)\n{macro}\n"
  expect starters.make(:c, code) fails mistake and mistake == Mistake(1, cut_short)
  expect problems("@@excerpt(a.c, n)", code) == ["a.c:2: {cut_short}"]
}

test "a long comment that cuts nothing short is removed, and code after it stays indented" {
  code = "#define A 1 /* @@begin(r)\n */\nvoid f(void) \{\n  a(); /* @@end(r)\n  */ b();\n}\n"
  expect filled("@@excerpt(a.c)", code).lines()[2..]
    == ["1 | #define A 1", "3 | void f(void) \{", "4 |   a();", "5 |   b();", "6 | }", "```"]
  expect starters.make(:c, code) == "#define A 1\n\nvoid f(void) \{\n  a();\n  b();\n}\n"
}

test "a comment that's all that keeps two of a macro's words apart is refused" {
  rest = each("/* @@callout(a) */\\\nX(A)", "/* @@callout(a) */ (1)", "  /* @@callout(a)\n*/ X")
  expect sources.parse(:c, "#define PINS\\\n{rest}\n") fails mistake
    and mistake == Mistake(1, run_together)
  expect sources.parse(:c, "#define PINS \\\n{rest}\n") succeeds
}

test "a starter is refused if two of a macro's lines would run together" {
  expect starters.make(:c, "int n;\n#define PINS\\\n/* @@callout(a) */\\\nX(A)\n") fails mistake
    and mistake == Mistake(2, run_together)
}

test "a swallowed line is reported before a file's other mistakes, and a cut # line after them" {
  expect problems("@@excerpt(a.c)", "// @@end(r)\n// why \\ @@callout(a)\nf();\n")[0]
    .starts_with("a.c:2: without its marks")
  expect problems("@@excerpt(a.c)", "#define A 1 /* @@callout(a)\n */ + 2\n}\n")
    == ["a.c:3: this } closes nothing"]
}

// Each M becomes a mark.
table Piece    | written: Str {
  word         | "x"
  plus         | "+"
  parenthesis  | "("
  semicolon    | ";"
  space        | " "
  join         | "\\\n"
  line_break   | "\n"
  mark         | "/*M*/"
  line_mark    | "// M\n"
  long_mark    | "/*M\n*/"
  late_mark    | "/*\n\n M */"
  joined_mark  | "/*M \\\n */"
  long_words   | "/* é\n * M\n*/"
  long_nothing | "/*\n*/"
}

// Returns the meaning of just the first line of code, once the compiler has joined the lines.
fn first_line(code: Str) -> List<Word> {
  all = meaning(code.replace("\\\n", ""))
  all[..1 + (all[1..].find_where(word => word.starts_line) else panic("another line follows"))]
}

fn check_pieces(start: Str, pieces: [Piece]) {
  var code = copy start
  for at, piece in pieces { code.add(piece.written.replace("M", "@@callout(c{at})")) }
  code.add("\n\nnext;\n")

  if first_line(shown_code(stripped(code).lines)) == first_line(code) {
    expect (code, first_line(shown_code(sources.parse(:c, code).lines))) == (code, first_line(code))
    expect (code, first_line(starters.make(:c, code))) == (code, first_line(code))
  } else {
    expect sources.parse(:c, code) fails Mistake { .. }
  }
}

test "a # line means the same without its marks, and is refused only if it couldn't" (
  pieces: List<Piece>,
) {
  check_pieces(each("#define A", "  #pragma", "#"), pieces)
}

test "every # line of four pieces means the same without its marks, or has to be refused" {
  first = each(Piece.all)
  for second in Piece.all {
    for third in Piece.all {
      for fourth in Piece.all { check_pieces("#define A", [first, second, third, fourth]) }
    }
  }
}
