import ./c_tokens
import ./python_tokens

fn texts(all_tokens: [Token]) -> List<Text> {
  find(all_tokens).map(line => line.tokens.map(token => token.text).join(" "))
}

test "a # line has its joined lines and its comments, but not those above or before it" {
  code = "// a\n/* b */ # if A \\\n && B /* c\n*/ // d\n// e\nf();\n#\n#endif"
  expect texts(c_tokens.scan(code)) == ["# if A & & B /* c\n*/ // d", "#", "# endif"]
}

test "a # begins no # line after code, inside another # line, or in Python" {
  expect texts(c_tokens.scan("a; # b\nc; /*\n*/ # d\n#e \\\n#f")) == ["# e # f"]
  expect texts(python_tokens.scan("#\n#define A 1\n")) == []
}

test "a # line's words and its lines of code leave out its comments" {
  all_tokens = c_tokens.scan("\n# /* a */ if \\\n 0 /* b\n*/")
  line = find(all_tokens)[0]
  expect [0, 1, 2, 3].map(index => line.word(index) else "~") == ["#", "if", "0", "~"]
  expect line.words().map(word => word.text) == ["#", "if", "0"]
  expect line.code_lines() == Span(1, 2) and line.lines() == Span(1, 3)
}
