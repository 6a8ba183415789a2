import ./meanings { code_tokens, meaning }
import ./mistakes { Mistake }

test "marks and solutions go, and every other line stays where it was" {
  source = `
    int adc_read(void)
    {
        // @@begin(read)
        ADMUX = 64; // @@callout(mux)
        // @@solution(convert)
        ADCSRA |= 64; // @@callout(start)
        while (ADCSRA & 64) {
        }
        // @@end(convert)
        return ADC; // 10 bits @@callout(result)
        // @@end(read)
    }
    `
  expect make(:c, "{source}\n")
    == "int adc_read(void)\n\{\n\n    ADMUX = 64;\n\n    // Your code here.\n\n\n\n"
      + "    return ADC; // 10 bits\n\n}\n"
}

test "a macro goes on, a string is left alone, and a prompt is indented like the task's code" {
  source = "#define PULSE() do \{ \\\r\n    /* @@begin(r) */ \\\r\n    on(); \\\r\n"
    + "    /* @@end(r) */ \\\r\n} while (0)\r\nvoid f(void) \{\r\n\tputs(\"// @@solution(s)\");\r\n"
    + "\t// @@solution(s)\r\n\r\n\tPULSE(); // twice\r\n\t// @@end(s)\r\n}"
  expect make(:c, source)
    == "#define PULSE() do \{ \\\r\n    \\\r\n    on(); \\\r\n    \\\r\n} while (0)\r\n"
      + "void f(void) \{\r\n\tputs(\"// @@solution(s)\");\r\n\r\n\t// Your code here.\r\n\r\n\r\n}"
}

test "Python has its own prompt, and each line has its own ending" {
  expect make(:python, "\u{feff}# @@solution(s)\r\nif a:\n  b\r\n# @@end(s)")
    == "\u{feff}\r\n# Your code here.\n\r\n"
}

test "a file with no marks is copied as it is" {
  source = each("", "\n", "\u{feff}", "\u{feff}a;\r\n", "a; \n\r\n\t\nb;", "#define A \\\n\n")
  expect make(:c, source) == source
}

test "a macro in a task leaves no backslash" {
  expect make(:c, "// @@solution(s)\n#define A \\\n  /* @@callout(x) */ \\\n  1\n// @@end(s)\nb;\n")
    == "\n// Your code here.\n\n\n\nb;\n"
}

test "a line of a macro that's inside a removed comment gets a lone backslash" {
  expect make(:c, "#define F \\\n  /* @@begin(r)\n  */ f() // @@end(r)\nint n;\n")
    == "#define F \\\n  \\\n  f()\nint n;\n"
}

test "a comment's star never becomes a backslash" {
  expect make(:c, "/* why \\\n * @@callout(a)\n */ f();\n") == "/* why \\\n\n */ f();\n"
}

test "lines of only marks neither end nor extend a macro or a comment" {
  (first, second) = (each("", " \\"), each("", " \\"))
  code = each(
    "#define F \\\n  /* @@begin(a){first}\n*/{second}\nf()\n",
    "#define F \\\n  /* @@begin(a) */{first}\n  /* @@callout(x) */{second}\nf()\n",
    "#define F \\\n  /* why{first}\n   * @@begin(a)\n  */{second}\nf()\n",
    "// why \\\n  @@begin(a){first}\nso{second}\n// @@callout(x)\nf()\n",
  ) + "g(); // @@end(a)\n"
  starter = make(:c, code)
  expect (code, meaning(starter)) == (code, meaning(code))
  expect code_tokens(starter).map(token => token.first_line)
    == code_tokens(code).map(token => token.first_line)
}

test "a source with any mistake has no starter" {
  expect make(
    :c,
    each("a;\n// @@solution(s)\nb;", "a;\n}", "a;\nb;\r", "a;\n// @@soluton(s)"),
  ) fails Mistake { line: 1, .. }
}
