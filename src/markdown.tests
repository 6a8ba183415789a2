// In these cases, Y is in the prose, and N is in code or a comment.
fn is_read_rightly(text: Str) -> Bool {
  prose = prose_only(text)
  prose.size == text.size
    and prose.count("\n") == text.count("\n")
    and prose.count("Y") == text.count("Y")
    and not prose.has('N')
}

test "fenced code isn't prose" {
  expect is_read_rightly(
    each(
      "Y\n```c N\nN\n```\nY",
      "~~~\r\nN\r\n```\r\nN\r\n~~~~\r\nY",
      "````\n```\nN\n```\n````\nY",
      "```\n``` N\n    ```\n> ```\nN\n```\nY",
      "1. ```\n   N\n   ```\n2. Y",
      "> ```\n> N\n> ```\nY",
      "```N``` Y",
    )
  )
}

test "a code span isn't prose" {
  expect is_read_rightly(each("Y `Né` Y ``N ` N`` Y", "`N\nN` Y `N`", "`N\\` Y", "`<!--` Y"))
}

test "a stray backtick hides nothing" {
  expect is_read_rightly(
    each("` Y", "\\` Y \\`", "` Y\n\nY `", "- ` Y\n- Y `", "` Y\n@@Y `", "| ` Y\n| Y `")
  )
}

test "a comment isn't prose" {
  expect is_read_rightly(each("Y <!-- N `\n\n```\nN --> Y `", "<!--> Y", "\\<!-- Y"))
}

test "what's never closed is refused" {
  expect prose_only("a\n```\nb\n") fails Mistake {
    line: 1,
    message: "this code block is never closed",
  }

  expect prose_only("a\n\n<!-- b") fails Mistake {
    line: 2,
    message: "this comment is never closed",
  }
}
