import ./c_tokens

fn defines_of(name: Str, code: Str) -> List<Define> {
  text = "{code}\n"
  all_tokens = c_tokens.scan(text)
  cuts = marks.strip(text.lines(), all_tokens).cuts
  find(text, all_tokens, hash_lines.find(all_tokens), cuts).get(name) else []
}

fn bodies(code: Str) -> List<Body> { defines_of("A", code).map(define => define.body) }

test "a value is as written, without the blanks and comments at its ends" {
  value = each(
    "30",
    "(F_CPU  /\t64)",
    "(1 /* one */ + 2)",
    `"http://lab/a /* b */ "`,
    `'\\'`,
    `R"(" // é)"`,
    "16'000'000",
    "#define A 2",
  )
  for before in [" ", "\t ", "/**/", " /* a */ /* b */ "] {
    for after in ["", " \t", "// c", " /* c */ // d", " /* c\n d */", " // c \\\n d"] {
      expect bodies("#define A{before}{value}{after}\nint b;") == [:value(value)]
    }
  }
}

test "a value loses its marks" {
  expect bodies("#define A (1 /* @@callout(c) */ + 2)") == [:value("(1 + 2)")]
}

test "a value may touch its name, and a lone apostrophe takes the rest of its line" {
  expect bodies("#define A-1") == [:value("-1")]
  expect bodies("#define A don't // no \t") == [:value("don't // no")]
}

test "blanks and comments may stand around the #" {
  start = each("#define", " \t# \tdefine", "/* a */ # /* b */ define /* c */", "/* a\n*/ #define")
  expect bodies("{start} A 1") == [:value("1")]
}

test "text in a comment, a string or another line of code isn't a #define" {
  expect bodies(
    each(
      "// #define A 1",
      "// so \\\n#define A 1",
      "/*\n#define A 1\n*/",
      "s = \"\\\n#define A 1\";",
      "s = R\"(\n#define A 1\n)\";",
      "#define B \\\n#define A 1",
      "int b; #define A 1",
      "int b; /*\n*/ #define A 1",
      "#\ndefine A 1",
      "#define\nA 1",
      "#defineA 1",
      "#define AB 1\n#define a 1\n#define B A",
      "#ifdef A\n#undef A\n#endif",
    )
  ) == []
}

test "every #define of a name is found, with its line" {
  expect defines_of("A", "#if 0\n#define A 1\n#endif\n#undef A\n#define A 1\n#define A(x)") == [
    Define { line: 1, body: :value("1") },
    Define { line: 4, body: :value("1") },
    Define { line: 5, body: :flawed(:parameters) },
  ]
}

test "a #define with parameters has no value to quote" {
  expect bodies(each("#define A(ms) ((ms) * 250)", "#define A() 1", "#define A(x) \\\n x"))
    == [:flawed(:parameters)]
}

test "an empty #define has no value to quote" {
  expect bodies(each("#define A", "#define A \t// 1", "#define A /* 1\n*/\n2"))
    == [:flawed(:no_value)]
}

test "a #define that goes on to another line has no value to quote" {
  expect bodies(
    each(
      "#define A (1 | \\\n 2)",
      "#define A \\\n 1",
      "#define \\\n A 1",
      "#define A 1\\ \t\n2",
      "#define A 1 \\\n",
      "#define A 1 \\",
      "#define A 1 /* a */ \\\n // b",
      "#define A 1 /* a\n */ + 2",
      "#define A /* a\n */ 1",
      "#define A \"a\\\nb\"",
      "#define A 'a\\\n",
      "#define A R\"(a\nb)\"",
      "#define A 1 \\ // @@begin(r)\n + 2",
    )
  ) == [:flawed(:continued)]
}
