test "a directive has a place, a word and arguments" {
  expect find("é @@excerpt( my file.c ,a), and@@ref(b)") == [
    Directive { from: 3, to: 27, word: "excerpt", arguments: ["my file.c", "a"] },
    Directive { from: 32, to: 40, word: "ref", arguments: ["b"] },
  ]
}

test "a directive with missing parentheses is still found, to be reported" {
  expect find(each("@@begin setup", "@@begin(setup", "@@begin(a\n)", "@@begin(a(b))"))
    == [Directive { from: 0, to: 7, word: "begin", arguments: none }]
}

test "other uses of @ are left alone" {
  expect find(
    each(
      "@@ -1,2 +1,2 @@",
      "memcpy@@GLIBC",
      "@@NL80211_P2P:",
      "@@@@o@@",
      "@ref(a)",
      `\@@ref(a)`,
      "",
    )
  ) == []
}

test "a name has only letters, digits, - and _" {
  check_name("Pin_13-mode", 0)
  expect check_name(each("", "a b", "a.c"), 4) fails Mistake { line: 4, .. }
}
