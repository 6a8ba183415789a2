// Fills handouts that quote values. Those in tables are in tables.tests.
import ./filling { Filled }
import ./labs { editions, filled, problems }

test "a value is quoted as code" {
  source = "#define DEBOUNCE_MS 30  // long enough for our buttons\n"
  expect filled("Wait @@value(x.c, DEBOUNCE_MS) ms.\n", each(copy source, "\u{feff}{source}"))
    == "Wait `30` ms.\n"
}

test "a value may be in an excerpt, or in a file that no excerpt shows" {
  explanation =
    "- @@explain(top) It counts to @@value(x.c, TOP), at @@value(lib/board.h, F_CPU) Hz."
  source = "// @@begin(r)\n#define TOP 249 // @@callout(top)\n// @@end(r)\nint n;\n"
  board = "#ifndef F_CPU\n#define F_CPU 16000000UL\n#endif\n"
  expect filled("@@excerpt(x.c, r)\n\n{explanation}\n", source, [("lib/board.h", board)]) == """
    ```c
    x.c
    2 | #define TOP 249  <-- (1)
      : ... lines 3-4 skipped ...
    ```

    - **(1)** It counts to `249`, at `16000000UL` Hz.

    """
}

test "a value is the real #define's, as written" {
  source = """
    // #define TOP 1
    /*
    #define TOP 2
    */
    #define TOP_MAX 255
      #  define TOP\t(F_CPU / 64 - 1) /* ticks */
    #define URL "http://lab/a" // ours

    """
  expect filled("| @@value(x.ino, TOP) | @@value(x.ino, URL) |\n", source)
    == "| `(F_CPU / 64 - 1)` | `\"http://lab/a\"` |\n"
}

test "a #define may have comments around its #, but can't be inside another" {
  source = "/* ours */ # /* so */ define LED 13\n#define OLD \\\n#define LED 7\n#define KEY '`'\n"
  expect filled("Pin @@value(x.c, LED), key @@value(x.c, KEY).\n", source)
    == "Pin `13`, key ``'`'``.\n"
}

test "a value loses its marks, but a comment keeps its words and a string is untouched" {
  source = `
    #define MID (A /* @@callout(a) */ + B)
    #define SUM (A /* base @@callout(b) */ + B)
    #define TAG "/* @@callout(c) */"
    `
  expect filled("@@value(x.c, MID), @@value(x.c, SUM) and @@value(x.c, TAG).\n", source)
    == "`(A + B)`, `(A /* base */ + B)` and `\"/* @@callout(c) */\"`.\n"
}

test "an @@value is left alone in backticks, fences and comments, and when escaped" {
  hidden = "Write `@@value(x.c, NO)` or \\@@value(x.c, NO). <!-- @@value(x.c, NO) -->\n\n"
    + "```\n@@value(x.c, NO)\n```\n\n"
  expect filled("{hidden}Pin @@value(x.c, LED).\n", "#define LED 13\r\n") == "{hidden}Pin `13`.\n"
}

test "a name has to have just one #define" {
  baud = "#define BAUD_RATE 9600\n// #define BAUD 9600\n"
  expect problems("# Lab\n\nUse @@value(x.c, BAUD) baud.\n", baud)
    == ["lab.md:3: x.c has no #define BAUD"]
  expect problems("@@value(x.py, BAUD)", "#define BAUD 9600\n#\n")
    == ["lab.md:1: x.py has no #define BAUD"]

  led = "#ifdef MEGA\n#define LED 7\n#else\n#define LED 5\n#endif\n"
  expect problems("# Lab\n\nPin @@value(x.c, LED).\n", led)
    == ["lab.md:3: x.c has more than one #define LED, as on lines 2 and 4"]
}

test "a #define with no value on its line is a mistake only if it's quoted" {
  (name, define, reason) = each(
    ("TICKS", "TICKS(ms) ((ms) * 250)", "has parameters"),
    ("DEBUG", "DEBUG // 1", "has no value"),
    ("MASK", "MASK (_BV(PB4) | \\\n              _BV(PB5))", "goes on to another line"),
  )
  source = "#define {define}\n#define A 1\n"
  expect problems("It is @@value(x.c, {name}).\n", source)
    == ["lab.md:1: {name} (x.c:1) can't be quoted: it {reason}"]
  expect filled("@@value(x.c, A)", source) == "`1`"
}

test "an @@value needs a file and a name" {
  rest = each("", "()", "(A)", "(, A)", "(x.c, )", "(x.c, A, B)", "(x.c,\nA)", "(x.c, A(1))")
  expect problems("@@value{rest}", "#define A 1") == ["lab.md:1: expected @@value(FILE, NAME)"]
}

test "a name is whatever C allows" {
  name = each("_a1", "A$", "TIME_µS")
  expect filled("@@value( x.c ,{name} )", "#define {name} 1") == "`1`"
}

test "a value's file is read as for an excerpt, and its mistake is listed once" {
  handout =
    "@@value(gone.c, A)\n@@value(x.s, A)\n@@value(x.c, A)\n@@excerpt(x.c)\n@@excerpt(gone.c)"
  expect problems(handout, "#define A 1\n// @@end(r)") == [
    "lab.md:1: can't read gone.c: it's missing",
    "lab.md:2: x.s isn't named like a C, C++ or Python file",
    "x.c:2: @@end(r) has no @@begin before it",
  ]
}

test "a value is no explanation, and isn't read as directives or comments" {
  source = "#define A \"<!-- @@ref(c)\" // @@callout(c)"
  expect filled("@@value(x.c, A)", source) == "`\"<!-- @@ref(c)\"`"
  expect problems("@@excerpt(x.c)\n@@explain(c) @@value(x.c, A)", source)
    == ["lab.md:2: @@explain(c) needs its explanation after it, on the same line"]
}

test "a value's backticks don't end its code" {
  (value, code) = each(("'`'", "``'`'``"), ("\"`` `\"", "```\"`` `\"```"), ("a`", "`` a` ``"))
  expect filled("@@value(x.c, A)", "#define A {value}") == code
}

test "a space parts a value from code that touches it, and from nothing else" {
  (written, shown) = each(
    ("`n`@V", "`n` `1`"),
    ("@V`u`", "`1` `u`"),
    ("@V@V@V", "`1` `1` `1`"),
    ("(@V)x@Vms, **@V**<!---->@V\n`n`", "(`1`)x`1`ms, **`1`**<!---->`1`\n`n`"),
  )
  expect filled(written.replace("@V", "@@value(x.c, A)"), "#define A 1") == shown
}

test "a value in a solution can be quoted only in an answer" {
  source = "#define A 1\n"
    + each(
      "// @@solution(s)\n#define TOP 249\n// @@end(s)\n",
      "\n#define TOP 249 // @@solution(s) @@end(s)\n",
      "int n; // @@solution(s)\n/* @@end(s) */ #define TOP 249\n",
    )
    + "#define B 2\n"
  question = "Is it @@value(x.c, A) or @@value(x.c, B)?\n"
  answer = "@@answer(q)\nIt's @@value(x.c, TOP).\n@@end(q)\n"
  expect editions(question + answer, source)
    == Filled { students: "Is it `1` or `2`?\n", instructors: "Is it `1` or `2`?\nIt's `249`.\n" }
  expect problems("{answer}Hint: @@value(x.c, TOP).", source) == [
    "lab.md:4: in the students' edition, TOP (x.c:3) can't be quoted: it is in a solution, so put"
      + " this @@value in an answer",
  ]
}

test "a value's mistake in an answer refuses both editions" {
  expect problems("@@answer(q)\n@@value(x.c, A)\n@@end(q)", "")
    == ["lab.md:2: x.c has no #define A"]
}

// Each M becomes a mark.
table Piece   | written: Str {
  word        | "é"
  plus        | "+"
  opening     | "("
  closing     | ")"
  comma       | ","
  space       | " "
  tab         | "\t"
  decoy       | `"/* @@end(a)  */"`
  words       | "/*  why */"
  escaped     | `/* \@@end(a) */`
  mark        | "/*M*/"
  spaced_mark | " /** M */ "
  mixed       | "/* why M so M*/"
}

test "a value is just what an excerpt shows of it, wherever its line has marks" (
  pieces: List<Piece>,
) {
  middle = pieces.map(piece => piece.written).join("")
  (before, after) = each(("", ""), ("/*M*/", "/*M*/"), ("/* M */ ", " // M"))
  var source = ""
  for at, stretch in "#define A {before}1{middle}2{after}\n".split('M').list() {
    if at > 0 { source.add("@@begin(r{at}) @@end(r{at})") }
    source.add(stretch)
  }

  [_, _, row, _, quoted] =
    filled("@@excerpt(x.c)\n@@value(x.c, A)", source).lines() else panic("there's one row")
  expect quoted == "`{row.trim_start().trim_prefix("1 | #define A ")}`"
}
