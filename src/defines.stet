// Finds the #defines of a C or C++ file, and the values that a handout may quote from them.
part specs/defines

import ./hash_lines { HashLine }
import ./marks { Cut }
import ./source_lines { blanks }
import ./tokens { Token }

// Why a #define can't be quoted.
pub table Flaw | reason: Str {
  parameters   | "has parameters"
  no_value     | "has no value"
  continued    | "goes on to another line"
}

pub type Body = value(Text) | flawed(Flaw)

pub data Define { line: Int, body: Body }

// Returns each name's #defines, in the file's order. No #if is worked out, so they all count.
pub fn find(
  code: Str,
  all_tokens: [Token],
  all_hash_lines: [HashLine],
  cuts: [Cut],
) -> Map<Text, List<Define>> {
  proved require tokens.are_tokens_of(all_tokens, code) and marks.are_in_order(cuts)
  proved require hash_lines.are_lines_of(all_hash_lines, all_tokens)
  claim are_defines_of(result, code, all_tokens, cuts)

  var found = Map<Text, List<Define>>()
  for hash_line in all_hash_lines {
    if read(code, hash_line, cuts) is some((name, define)) {
      found.get_or_insert(name, []).push(define)
    }
  }

  found
}

fn read(code: Str, hash_line: HashLine, cuts: [Cut]) -> (Text, Define)? {
  proved require tokens.are_tokens_of(hash_line.tokens, code) and marks.are_in_order(cuts)
  proved require hash_line.tokens.first() is some(start)
    and start.kind == :symbol
    and start.text == "#"
  claim if result is some((name, define)) { is_read(define, name, code, hash_line.tokens, cuts) }

  words = hash_line.words()
  if words.size < 3 or words[1].text != "define" or words[2].kind != :word { return none }

  (hash, name, last) = (words[0], words[2], words[words.size - 1])
  body: Body = if code.get(name.end()) == '(' {
    :flawed(:parameters)
  } else if code[hash.from..last.end()].has('\n') or ends_with_backslash(code, hash_line, last) {
    :flawed(:continued)
  } else if words.get(3) is some(first) {
    prove tokens.is_placed(hash, code) and hash.from <= first.from <= last.end() <= code.size
    proof on_one_line(code, hash.from, first.from, last.end())

    // A lone apostrophe's token runs to the end of its line, blanks and all.
    :value(marks.cut_part(code[first.from..last.end()].trim_end(), first.from, cuts))
  } else {
    :flawed(:no_value)
  }

  (copy name.text, Define { line: hash.first_line, body })
}

// A backslash that joins two lines is no token, so it's looked for after each one. If a comment
// follows it, it's the `last` token of the code, and would join them once a mark's comment is gone.
fn ends_with_backslash(code: Str, hash_line: HashLine, last: Token) -> Bool {
  last.text == "\\" or hash_line.tokens.any(token => {
    token.from >= last.from and code[token.end()..].trim_start_chars(blanks).starts_with("\\")
  })
}
