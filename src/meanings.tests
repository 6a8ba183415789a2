// Helpers for the tests that C code means the same once its marks are removed.
import ./c_tokens
import ./marks { Stripped }
import ./removals
import ./source_lines { Line }
import ./tokens { Token }

// A token, as far as it matters to the compiler.
pub data Word {
  text: Text,
  starts_line: Bool,
  is_bound: Bool,  // It makes a ++ or a macro's parameters with the one before.
}

pub fn code_tokens(code: Str) -> List<Token> {
  c_tokens.scan(code).filter(token => token.kind != :comment)
}

pub fn meaning(code: Str) -> List<Word> {
  all_tokens = code_tokens(code)
  var found = List<Word>()
  for at, token in all_tokens {
    is_bound = all_tokens.get(at - 1) is some(before)
      and before.end() == token.from
      and (before.text == token.text == "+" or (before.kind == :word and token.text == "("))
    found.push(Word { text: token.text, starts_line: token.starts_line, is_bound })
  }

  found
}

// Unlike sources.parse, this doesn't need the marks to be paired, and doesn't check # lines.
pub fn stripped(code: Str) -> Stripped {
  result = marks.strip(code.lines(), c_tokens.scan(code))
  removals.check_comment_ends(result.shortened, code.lines(), result.lines)
  result
}

pub fn shown_code(lines: [Line]) -> Text {
  lines.filter(line => not line.is_dropped()).map(line => "{line.text}\n").join("")
}

pub fn check_meaning(code: Str) {
  expect (code, meaning(shown_code(stripped(code).lines))) == (code, meaning(code))
}
