import ./mistakes { Mistake }

fn comments(code: Str) -> List<Text> {
  scan(code).filter(token => token.kind == :comment).map(token => copy token.text)
}

test "both kinds of comment are found" {
  expect comments("a / b; /* one // */ c /*/ two\n*/ // three /* \nd")
    == ["/* one // */", "/*/ two\n*/", "// three /* "]
}

test "no kind of string hides the comment after it, or has one inside it" {
  string = each(
    `"// no"`,
    `"/* no */"`,
    `"\" // no"`,
    `"\\"`,
    `"it's"`,
    `'"'`,
    `'\''`,
    `u8'"'`,
    `16'000`,
    `0xFF'FF'FF'FF`,
    `R"(" // no)"`,
    `u8R"x()" // no)x"`,
    `R"(\)"`,
    `COLOR"(// no"`,
    "R\"(\n// no\n)\"",
    "\"a\\\n// no\"",
    "\"a\\\\\n\" // no\"",
  )
  expect comments("f({string}); // yes") == ["// yes"]
}

test "quotes in a comment don't begin a string" {
  expect comments("// it's \"\n/* \" */ a // b") == ["// it's \"", "/* \" */", "// b"]
}

test "a stray apostrophe ends with its line" {
  expect comments("#error can't\n// yes") == ["// yes"]
}

test "a backslash continues a line comment" { expect comments("// a \\\n b\nc") == ["// a \\\n b"] }

test "tokens know their lines" {
  expect scan("a \\\n b\n/*\n*/ µ d").map(token => (token.first_line, token.starts_line))
    == [(0, true), (1, false), (2, true), (3, true), (3, false)]
}

test "a backslash on the last line doesn't carry a token past the end of the file" {
  expect scan(each("// a\\\n", "\"a\\\n")).map(token => token.last_line) == [0]
}

test "what's never closed is refused where it begins" {
  expect scan("\n/* a\n") fails Mistake { line: 1, message: "this comment is never closed" }
  expect scan("R\"x(a)\"") fails Mistake { line: 0, message: "this string is never closed" }
}
