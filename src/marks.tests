import ./meanings { check_meaning, stripped }

// A dropped line is written as ~.
fn shown(code: Str) -> Text {
  stripped(code).lines.map(line => if line.is_dropped() { "~" } else { line.text }).join("\n")
}

test "marks are listed with their lines" {
  expect stripped("// @@begin(a)\nf(); /* x\n @@callout(b) @@end(a) */").marks == [
    Mark { kind: :begin, name: "a", line: 0 },
    Mark { kind: :callout, name: "b", line: 2 },
    Mark { kind: :end, name: "a", line: 2 },
  ]
}

test "a comment with only marks is removed" {
  expect shown("  // @@begin(a) @@begin(b)\n\nf();  ///< @@callout(c)") == "~\n\nf();"
  expect shown("/**\n * @@begin(a)\n\n */\nf();") == "~\n~\n~\n~\nf();"
  expect shown("f(); /* @@end(a)\n @@begin(b) */ g();") == "f();\n g();"
  expect shown("#define F \\\n  /* @@begin(a) */ \\\n  f() /* @@end(a) */ \\\n  g()")
    == "#define F \\\n~\n  f() \\\n  g()"
}

test "an ordinary comment loses only its marks" {
  expect shown("f();  // turn it on @@callout(a) ") == "f();  // turn it on"
  expect shown("// @@callout(a) µs @@callout(b) here") == "// µs here"
  expect shown("/* on @@callout(a)*/") == "/* on */"
  expect shown("/* Timer\n * @@begin(a)\n *\n */") == "/* Timer\n~\n *\n */"
}

test "the code around a removed comment keeps its meaning" {
  expect shown("int/*@@callout(a)*/x = -/*@@callout(b)*/-y;") == "int x = - -y;"
  expect shown("f(/*@@callout(a)*/1 /*@@callout(b)*/, 2);") == "f(1, 2);"
  expect shown("  /* @@callout(a) */ f();") == "  f();"
  expect shown("a\n* // @@callout(a)\nb") == "a\n*\nb"
}

test "strings and comments without marks are untouched" {
  code = each(
    `puts("// @@begin(a)");  `,
    `puts("/* @@nonsense */");`,
    "R\"(\n// @@end(a)\n)\"",
    "//\n/***/",
    `// write \@@begin(a) here`,
  )
  expect shown(code) == code
  expect stripped(code).marks == []
}

test "a mark that's misspelled or malformed is refused" {
  expect stripped("\n// @@calout(a)") fails Mistake {
    line: 1,
    message: "@@calout isn't a mark: use @@begin, @@solution, @@end or @@callout",
  }

  expect stripped(each("// @@begin a", "// @@begin(a, b)")) fails Mistake {
    message: "expected @@begin(NAME)",
    ..,
  }

  expect stripped("// @@end()") fails Mistake { line: 0, .. }
}

// What each piece of a line should leave behind, apart from blanks.
table Piece | written: Str              | left: Str          | marks: Int {
  word      | "x"                       | "x"                | 0
  star      | " * "                     | "*"                | 0
  space     | " "                       | ""                 | 0
  quote     | `'"'`                     | `'"'`              | 0
  decoy     | `"\"/*@@end(a)*/"`        | `"\"/*@@end(a)*/"` | 0
  raw_decoy | ` R"("//@@end(a))"`       | `R"("//@@end(a))"` | 0
  comment   | `/*"*/`                   | `/*"*/`            | 0
  mark      | "/*@@end(a)*/"            | ""                 | 1
  mixed     | "/*é@@end(a) @@end(b)'*/" | "/*é'*/"           | 2
}

test "any mix of code, strings and marks loses just the marks" (rows: List<List<Piece>>) {
  result = stripped(rows.map(row => row.map(piece => piece.written).join("") + "\n").join(""))
  expect result.lines.size == rows.size
  for at, row in rows {
    left = row.map(piece => piece.left).join("")
    marks = row.sum(piece => piece.marks)
    expect result.lines[at].text.replace(" ", "") == left
    expect result.lines[at].is_dropped() == (marks > 0 and left.is_empty())
    expect result.marks.count(mark => mark.line == at) == marks
  }
}

test "a macro that ends with a mark doesn't swallow the next line" {
  expect shown("#define F \\\n  f(); \\\n  /* @@end(a) */\nint next;")
    == "#define F \\\n  f(); \\\n\nint next;"
}

test "the code that's shown compiles as the source does" (rows: List<(List<Piece>, Bool)>) {
  var code = ""
  for (pieces, is_joined) in rows {
    code.add(pieces.map(piece => piece.written).join("") + if is_joined { " \\\n" } else { "\n" })
  }

  check_meaning(code)
}

test "a macro compiles as its source does around a long comment of only marks" {
  comment = "/* @@end(a){each("", " \\")}\n@@begin(b) */{each("", " \\")}"
  check_meaning("#define F \\\n{comment}\nf()\n")
}

test "a backslash may be left at the end of a line that's not in a // comment" {
  expect shown("#define F \\ // @@begin(a)") == "#define F \\"
  expect shown("/* --\\ @@begin(a)\n */ f();") == "/* --\\\n */ f();"
}
