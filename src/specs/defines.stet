// What it means for a value to be a file's own. Only claims use this.
part of defines

pub spec fn are_defines_of(
  found: Map<Text, List<Define>>,
  code: [u8],
  all_tokens: [Token],
  cuts: [Cut],
) -> Bool {
  every name, defines in found {
    every define in defines { is_define_of(define, name, code, all_tokens, cuts) }
  }
}

spec fn is_define_of(
  define: Define,
  name: Text,
  code: [u8],
  all_tokens: [Token],
  cuts: [Cut],
) -> Bool {
  any from in 0..all_tokens.size {
    any to in from + 1..=all_tokens.size {
      hash_lines.is_whole_line(all_tokens, from, to)
        and is_read(define, name, code, all_tokens[from..to], cuts)
    }
  }
}

// Comments aside, the line is `# define NAME`, and then any value.
spec fn is_read(define: Define, name: Text, code: [u8], line_tokens: [Token], cuts: [Cut]) -> Bool {
  words = line_tokens.filter(token => token.kind != :comment)
  words.size >= 3
    and words[0].text == "#"
    and words[1].text == "define"
    and words[2].text == name
    and if define.body is :value(value) {
      end = tokens.end_of(words[words.size - 1])
      words.size > 3 and is_copied(value, define.line, code, words[3].from, end, cuts)
    }
}

// The value is the file's bytes in this range, but for its marks and the blanks at its end, and is
// all on its line.
spec fn is_copied(value: [u8], line: Int, code: [u8], from: Int, to: Int, cuts: [Cut]) -> Bool {
  0 <= from <= to <= code.size
    and any end in from..=to {
      marks.is_cut_part(value, code[from..end], from, cuts)
        and every at in end..to { code[at].is_space() }
    }
    and tokens.line_breaks(code[..from]) == line
    and tokens.line_breaks(code[..to]) == line
}

proof fn on_one_line(code: [u8], from: Int, at: Int, to: Int) {
  require 0 <= from <= at <= to <= code.size and not code[from..to].has('\n')
  claim tokens.line_breaks(code[..at]) == tokens.line_breaks(code[..from])
  claim tokens.line_breaks(code[..to]) == tokens.line_breaks(code[..from])
}
