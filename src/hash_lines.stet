// Finds the # lines of C and C++, such as a #define or an #if. Python has none, since its # begins
// a comment.
import ./blocks { Span }
import ./tokens { Token }

// It runs from its # to the next line break that isn't joined by a backslash or inside a comment.
pub data HashLine {
  from: Int,        // This is the index of its # among the file's tokens.
  tokens: [Token],  // These include its comments.
}

pub fn HashLine.end(self) -> Int { @from + @tokens.size }

// Returns its tokens of code, of which the # is the first.
pub fn HashLine.words(self) -> List<Token> { @tokens.filter(token => token.kind != :comment) }

// Returns the text of one of those, without making the list.
pub fn HashLine.word(self, index: Int) -> Str? {
  var passed = 0
  for token in @tokens {
    if token.kind == :comment { continue }
    if passed == index { return token.text }
    passed += 1
  }

  none
}

// These include the lines of any comment after its code, which `code_lines` leaves out.
pub fn HashLine.lines(self) -> Span {
  Span(@tokens[0].first_line, @tokens[@tokens.size - 1].last_line)
}

pub fn HashLine.code_lines(self) -> Span {
  last = @tokens.last_where(token => token.kind != :comment) else panic("it has its #")
  Span(@tokens[0].first_line, last.last_line)
}

pub spec fn is_whole_line(all_tokens: [Token], from: Int, to: Int) -> Bool {
  0 <= from < to <= all_tokens.size
    and all_tokens[from].starts_line
    and (to == all_tokens.size or all_tokens[to].starts_line)
    and every at in from + 1..to { not all_tokens[at].starts_line }
}

pub spec fn are_lines_of(found: [HashLine], all_tokens: [Token]) -> Bool {
  every line in found {
    to = line.from + line.tokens.size
    is_whole_line(all_tokens, line.from, to)
      and identical(line.tokens, all_tokens[line.from..to])
      and line.tokens[0].kind == :symbol
      and line.tokens[0].text == "#"
  }
}

pub fn find(all_tokens: [Token]) -> List<HashLine> {
  claim are_lines_of(result, all_tokens)

  var found = List<HashLine>()
  for at, token in all_tokens {
    if not token.starts_line or token.kind != :symbol or token.text != "#" { continue }
    size = all_tokens[at + 1..].find_where(next => next.starts_line) else (all_tokens.size - at - 1)
    found.push(HashLine { from: at, tokens: all_tokens[at..at + 1 + size] })
  }

  found
}
