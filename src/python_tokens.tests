import ./mistakes { Mistake }

fn comments(code: Str) -> List<Text> {
  scan(code).filter(token => token.kind == :comment).map(token => copy token.text)
}

test "no kind of string hides the comment after it, or has one inside it" {
  string = each(
    `"# no"`,
    `'# "no'`,
    `''`,
    `"\" # no"`,
    `r"\" # no"`,
    `b'\\'`,
    `"{"`,
    `"""a " "" # no"""`,
    "'''\n# no\n'''",
    "'a\\\n# no'",
    `f"{pins["# no"]}"`,
    `f"{value:#04x} {value:'>{width}} # no"`,
    `f"{{ # no"`,
    `rf"\{pins["# no"]}"`,
    `f"{f"{ {1: "# no"}[1] }"} # no"`,
    `f"\N{MICRO SIGN} # no"`,
    `1 if"{"else 2`,
  )
  expect comments("f({string}) # yes") == ["# yes"]
}

test "a comment ends with its line, whatever is in it" {
  expect comments("# it's \\\n7 // 2 # \"") == ["# it's \\", "# \""]
}

test "a string that's never closed is refused where it begins" {
  expect scan("\n" + each("'a\n'", "'''a''\n", `f"{a"`, `"a\`)) fails Mistake {
    line: 1,
    message: "this string is never closed",
  }
}
