// Finds the directives, such as @@begin(setup), that source comments and handouts share.
import ./mistakes { Mistake }

pub data Directive {
  from: Int,
  to: Int,
  word: Text,
  arguments: List<Text>?,  // This is none if the parentheses are missing.
}

const letters = ascii_set_where(byte => byte.is_letter())
const name_bytes = ascii_set_where(byte => byte.is_letter() or byte.is_digit() or byte is '-' | '_')

// A directive begins at `from`, and its first ) is just before `to`.
pub spec fn is_whole_directive(text: [u8], from: Int, to: Int) -> Bool {
  begins_at(text, from)
    and from + 2 < to <= text.size
    and text[to - 1] == ')'
    and every at in from..to - 1 { text[at] != ')' and text[at] != '\n' }
}

// What an author would take for a directive begins here: @@word(…), with no backslash before it.
pub spec fn begins_at(text: [u8], from: Int) -> Bool {
  0 <= from
    and appears_at(text, "@@", from)
    and (from == 0 or text[from - 1] != '\\')
    and any open in from + 3..text.size {
      text[open] == '('
        and every at in from + 2..open { text[at].is_letter() }
        and any close in open + 1..text.size {
          text[close] == ')' and every at in open + 1..close { text[at] is not '(' | ')' | '\n' }
        }
    }
}

pub spec fn is_in(directive: Directive, text: [u8]) -> Bool {
  0 <= directive.from < directive.to <= text.size
    and (directive.arguments is none or is_whole_directive(text, directive.from, directive.to))
}

pub spec fn are_in_order(found: [Directive]) -> Bool {
  every later in 0..found.size {
    every earlier in 0..later { found[earlier].to <= found[later].from }
  }
}

// Unknown words are found too, so that a misspelled directive is reported and never printed.
pub fn find(text: Str) -> List<Directive> {
  claim are_in_order(result) and every directive in result { is_in(directive, text) }
  claim every from in 0..text.size {
    not begins_at(text, from) or any directive in result { directive.from == from }
  }

  var found = List<Directive>(), at = 0
  while text[at..].find_bytes("@@") is some(distance) {
    invariant every directive in found { is_in(directive, text) and directive.to <= at }
    invariant every from in 0..at {
      not begins_at(text, from) or any directive in found { directive.from == from }
    }

    if read_at(text, at + distance) is some(directive) {
      at = directive.to
      found.push(directive)
    } else {
      at += distance + 1
    }
  }

  found
}

fn read_at(text: Str, from: Int) -> Directive? {
  proved require appears_at(text, "@@", from)
  claim if result is some(directive) { directive.from == from and is_in(directive, text) }
  claim if result is none { not begins_at(text, from) }
  claim if result is some(directive) {
    every inner in from + 1..directive.to { not begins_at(text, inner) }
  }

  previous = text.get(from - 1) else ' '
  word_end = text.bytes.skip(from + 2, letters)
  if word_end == from + 2 or previous == '\\' { return none }

  word = text[from + 2..word_end]
  if text.get(word_end) == '(' {
    end = word_end + 1 + text[word_end + 1..].find_in_or_end(ascii_set("()\n"))
    if text.get(end) == ')' {
      arguments = text[word_end + 1..end].split(',').map(argument => copy argument.trim())
      return Directive { from, to: end + 1, word, arguments }
    }
  } else if name_bytes.has(previous)
      or previous == '@'
      or text.bytes.skip(word_end, name_bytes) > word_end {
    return none  // It's part of something else, such as memcpy@@GLIBC, @@PIN_13 or a drawing.
  }

  Directive { from, to: word_end, word, arguments: none }
}

// Says whether @@word is anywhere in the text, with no backslash before it and no more of a name
// after it. Unlike `find`, it looks inside other directives, and right up to a <!-- or a -->.
pub fn has_word(text: Str, word: Str) -> Bool {
  var at = 0
  while text[at..].find_bytes("@@") is some(distance) {
    from = at + distance
    at = from + 1
    rest = text[from + 2..].strip_prefix(word) else continue
    is_longer = rest.get(0) is some(next) and name_bytes.has(next) and not rest.starts_with("--")
    if not is_longer and text.get(from - 1) != '\\' { return true }
  }

  false
}

// Fails unless `name` could name a region or a callout.
pub fn check_name(name: Str, line: Int) {
  if name.is_empty() or not name.bytes.all(byte => name_bytes.has(byte)) {
    fail Mistake(line, "\"{name}\" isn't a name: use letters, digits, - and _")
  }
}
