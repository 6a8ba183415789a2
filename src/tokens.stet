// Splits source code just far enough to tell comments from strings, and to follow its blocks.
// Every function here takes text whose lines end with LF.
import ./mistakes { Mistake }
import ./source_lines { blanks }

pub type Kind = word | symbol | string | comment

pub data Token {
  kind: Kind,
  text: Str,
  from: Int,  // This is its byte offset in the file.
  first_line: Int,
  last_line: Int,
  starts_line: Bool,  // Only comments come between it and a line break that no backslash joins.
}

pub fn Token.end(self) -> Int { @from + @text.size }

// The failure of a token reader that reaches the end of the file.
pub data Unclosed { what: Text }

pub fn is_word_byte(byte: u8) -> Bool {
  byte.is_letter() or byte.is_digit() or byte == '_' or byte == '$' or byte >= 0x80
}

pub fn word_end(code: [u8], from: Int) -> Int {
  var at = from
  while at < code.size and is_word_byte(code[at]) { at += 1 }
  at
}

// If a backslash at `at` joins its line to the next, returns where the next begins. Like gcc, this
// allows blanks after the backslash.
pub fn join_end(code: [u8], at: Int) -> Int? {
  claim if result is some(end) {
    0 <= at < end <= code.size and line_breaks(code[at..end]) == 1
  }

  if code.get(at) != '\\' { return none }
  end = code.skip(at + 1, blanks)
  if code.get(end) == '\n' { end + 1 } else { none }
}

pub spec fn end_of(token: Token) -> Int { token.from + token.text.size }

pub spec fn are_in_order(all_tokens: [Token]) -> Bool {
  every later in 0..all_tokens.size {
    every earlier in 0..later { end_of(all_tokens[earlier]) <= all_tokens[later].from }
  }
}

pub spec fn line_breaks(text: [u8]) -> Int { text.count(byte => byte == '\n') }

// The token is the text at its offset, and knows which line that's on.
pub spec fn is_placed(token: Token, code: [u8]) -> Bool {
  0 <= token.from
    and end_of(token) <= code.size
    and token.text.bytes == code[token.from..end_of(token)]
    and token.first_line == line_breaks(code[..token.from])
}

pub spec fn are_tokens_of(all_tokens: [Token], code: [u8]) -> Bool {
  are_in_order(all_tokens) and every token in all_tokens { is_placed(token, code) }
}

// `read_token` returns the kind and the end of the token that begins at an offset.
pub fn scan(code: Str, read_token: fn(Int) -> (Kind, Int) fails Unclosed) -> List<Token> {
  claim if succeeds { are_tokens_of(result, code) }

  var tokens = List<Token>(), at = 0, line = 0, starts_line = true
  while at < code.size {
    invariant 0 <= at <= code.size and line == line_breaks(code.bytes[..at])
    invariant are_tokens_of(tokens, code) and every token in tokens { end_of(token) <= at }

    if code[at] == '\n' {
      at += 1
      line += 1
      starts_line = true
    } else if code[at].is_space() {
      at += 1
    } else if join_end(code, at) is some(next_line) {
      at = next_line
      line += 1
    } else {
      (kind, end) = read_token(at) catch e { fail Mistake(line, "this {e.what} is never closed") }
      text = code[at..end]

      // A backslash can make a token end with a line break, even the file's last one.
      last_line = line + text.trim_suffix("\n").count("\n")
      tokens.push(Token { kind, text, from: at, first_line: line, last_line, starts_line })
      starts_line = starts_line and kind == :comment
      at = end
      line += text.count("\n")
    }
  }

  tokens
}
