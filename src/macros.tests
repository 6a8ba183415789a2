import ./filling
import ./mistakes { Mistake }
import ./starters

// Returns the rows of an excerpt of the whole file.
fn rows_of(code: Str) -> List<Text> {
  both = filling.fill("lab.md", "@@excerpt(a.c)", _ => copy code.bytes)
  lines = both.students.lines()
  lines[2..lines.size - 1].map(line => copy line)
}

const cut_short = "removing this comment would cut its # line short: keep the comment on one line"

test "a comment whose removal would cut a macro short is refused, even if it isn't shown" {
  code = "int n; // @@begin(n) @@end(n)\n" + each(
    "#define A 1 /* @@callout(a)\n */ + 2\n",
    "#define BLINK() do \{ /* @@begin(r)\n       @@callout(a) */ \\\n    toggle(); \\\n"
      + "} while (0) /* @@end(r) */\n",
  )
  expect starters.make(:c, code) fails mistake and mistake == Mistake(1, cut_short)
  expect filling.fill("lab.md", "@@excerpt(a.c, n)", _ => copy code.bytes) fails rejected
    and rejected.problems == ["a.c:2: {cut_short}"]
}

test "one that cuts nothing short is accepted, and code after it keeps its line's indentation" {
  code = "#define A 1 /* @@begin(r)\n */\nvoid f(void) \{\n  a(); /* @@end(r)\n  */ b();\n}\n"
  expect rows_of(code)
    == ["1 | #define A 1", "3 | void f(void) \{", "4 |   a();", "5 |   b();", "6 | }"]
  expect starters.make(:c, code) == "#define A 1\n\nvoid f(void) \{\n  a();\n  b();\n}\n"
}
