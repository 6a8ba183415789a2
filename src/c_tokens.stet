// The strings and comments of C and C++.
import ./tokens { Kind, Token, Unclosed, is_word_byte, join_end, word_end }

const max_raw_delimiter = 16  // This limit comes from the C++ standard.

pub fn scan(code: Str) -> List<Token> { tokens.scan(code, at => read_token(code, at)) }

fn read_token(code: [u8], at: Int) -> (Kind, Int) {
  if code[at..].starts_with("//") { return (:comment, line_end(code, at)) }
  if code[at..].starts_with("/*") { return (:comment, after("*/", code, at + 2, "comment")) }
  if code[at] is '"' | '\'' { return (:string, quoted_end(code, at)) }
  if code[at].is_digit() { return (:word, number_end(code, at)) }
  if code[at..].starts_with("::") { return (:symbol, at + 2) }
  if not is_word_byte(code[at]) { return (:symbol, at + 1) }

  end = word_end(code, at)
  if raw_string_end(code, code[at..end], end) is some(raw_end) { return (:string, raw_end) }
  (:word, end)
}

// Returns the offset just past the next `closer`.
fn after(closer: [u8], code: [u8], from: Int, what: Str) -> Int {
  distance = code[from..].find_bytes(closer) else fail Unclosed { what }
  from + distance + closer.size
}

// Lines are joined before strings and comments are read, so a join can even split an escape.
fn skip_joins(code: [u8], from: Int) -> Int {
  var at = from
  while join_end(code, at) is some(next_line) { at = next_line }
  at
}

fn line_end(code: [u8], from: Int) -> Int {
  var at = from
  while at < code.size and code[at] != '\n' { at = skip_joins(code, at + 1) }
  at
}

// A quote with no partner runs to the end of its line, as in `#error can't happen`.
fn quoted_end(code: [u8], from: Int) -> Int {
  var at = skip_joins(code, from + 1), is_escaped = false
  while at < code.size and code[at] != '\n' {
    if code[at] == code[from] and not is_escaped { return at + 1 }
    is_escaped = code[at] == '\\' and not is_escaped
    at = skip_joins(code, at + 1)
  }

  at
}

// The apostrophes in 16'000'000 separate digits, and don't begin a character.
fn number_end(code: [u8], from: Int) -> Int {
  var at = word_end(code, from)
  while code.get(at) == '\'' and code.get(at + 1) is some(next) and is_word_byte(next) {
    at = word_end(code, at + 1)
  }

  at
}

// Reads a string such as R"html(...)html", if `prefix` and what's at `quote` begin one.
fn raw_string_end(code: [u8], prefix: [u8], quote: Int) -> Int? {
  if code.get(quote) != '"' or prefix.utf8() is not some("R" | "LR" | "uR" | "UR" | "u8R") {
    return none
  }

  size = try code[quote + 1..].first_items(max_raw_delimiter + 1).find('(')
  delimiter = code[quote + 1..quote + 1 + size]
  if delimiter.any(byte => byte.is_space() or byte is ')' | '\\') { return none }
  after(concat([")", delimiter, "\""]), code, quote + size + 2, "string")
}
