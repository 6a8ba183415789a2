// The strings and comments of Python.
import ./tokens { Kind, Token, Unclosed, is_word_byte, word_end }

// Since Python 3.12, the code in an f-string's field may have strings with the same quotes. So the
// reader keeps a stack of what it's inside.
type Inside =
  | string(Quoting)
  | field(depth: Int)  // This counts the open brackets.
  | format             // This is what follows the colon in {x:#04x}.

data Quoting { quote: u8, size: Int, has_fields: Bool }

pub fn scan(code: Str) -> List<Token> { tokens.scan(code, at => read_token(code, at)) }

fn read_token(code: [u8], at: Int) -> (Kind, Int) {
  if code[at] == '#' { return (:comment, at + code[at..].find_or_end('\n')) }
  if string_start(code, at) is some((quoting, from)) {
    return (:string, string_end(code, quoting, from))
  }

  if is_word_byte(code[at]) { (:word, word_end(code, at)) } else { (:symbol, at + 1) }
}

// If a string begins here, returns how it's quoted and where its text begins.
fn string_start(code: [u8], from: Int) -> (Quoting, Int)? {
  at = code.skip(from, ascii_set("bfrtuBFRTU"))
  quote = try code.get(at)
  if at - from > 2 or quote is not '"' | '\'' { return none }
  size = if code[at..].starts_with([quote, quote, quote]) { 3 } else { 1 }
  has_fields = code[from..at].find_in(ascii_set("ftFT")) is not none
  (Quoting { quote, size, has_fields }, at + size)
}

fn string_end(code: [u8], quoting: Quoting, from: Int) -> Int {
  var stack: List<Inside> = [:string(quoting)], at = from
  while stack.pop() is some(inside) {
    if at >= code.size { fail Unclosed { what: "string" } }
    at = match inside {
      :string(quoted) => step_in_string(code, at, quoted, edit stack)
      :field(depth) => step_in_field(code, at, depth, edit stack)
      :format => step_in_format(code, at, edit stack)
    }
  }

  at
}

// Each step pushes what the reader is inside afterwards, and returns where it has got to.
fn step_in_string(code: [u8], at: Int, quoting: Quoting, edit stack: List<Inside>) -> Int {
  if code.slice(at, at + quoting.size) is some(run) and run.all(byte => byte == quoting.quote) {
    return at + quoting.size
  }

  if code[at] == '\n' and quoting.size == 1 { fail Unclosed { what: "string" } }
  stack.push(:string(quoting))

  // Even in a raw string, a backslash stops the quote after it from ending the string.
  if code[at] == '\\' and code.get(at + 1) != '{' { return at + 2 }
  if quoting.has_fields and code[at] == '{' {
    if code.get(at + 1) == '{' { return at + 2 }
    stack.push(:field(0))
  }

  at + 1
}

fn step_in_field(code: [u8], at: Int, depth: Int, edit stack: List<Inside>) -> Int {
  if string_start(code, at) is some((quoting, from)) {
    stack.push(:field(depth))
    stack.push(:string(quoting))
    return from
  }

  match code[at] {
    '}' if depth == 0 => {}
    ':' if depth == 0 => stack.push(:format)
    '(' | '[' | '{' => stack.push(:field(depth + 1))
    ')' | ']' | '}' => stack.push(:field(depth - 1))
    else => stack.push(:field(depth))
  }

  if code[at] == '#' { at + code[at..].find_or_end('\n') } else { max(word_end(code, at), at + 1) }
}

fn step_in_format(code: [u8], at: Int, edit stack: List<Inside>) -> Int {
  if code[at] != '}' { stack.push(:format) }
  if code[at] == '{' { stack.push(:field(0)) }
  at + 1
}
