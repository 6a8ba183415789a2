// Splits a handout into the prose that's copied and the directives that are filled in.
import unicode
import ./callouts { Mention, MentionKind }
import ./directives { Directive }
import ./markdown { Neighbors }
import ./markdown_lines { margin_bytes }
import ./mistakes { Mistake }

pub data Excerpt {
  line: Int,
  margin: Text,  // It's repeated on each line, to keep the excerpt in its list or quotation.
  file: Text,
  regions: List<Text>,  // If there are none, the whole file is shown.
  // This is false for @@snippet, which leaves out the blocks around the regions.
  has_context: Bool,
}

// An @@value, which quotes a #define.
pub data Quote { line: Int, file: Text, name: Text, beside: Neighbors }

// The line of an @@answer or of its @@end, which is never printed.
pub data Boundary { is_opening: Bool, name: Text, line: Int }

pub type Part =
  | prose(Text)
  | excerpt(Excerpt)
  | mention(Mention)
  | quote(Quote)
  | boundary(Boundary)

// Directives are only looked for in `prose`, which is the text with its code and comments hidden.
pub fn split(text: Str, prose: Str) -> (List<Part>, List<Mistake>) {
  var parts = List<Part>(), mistakes = List<Mistake>(), copied = 0, counted = 0, line = 0
  found = directives.find(prose)
  for at, directive in found {
    line += text[counted..directive.from].count("\n")
    counted = directive.from
    part = read_part(directive, found[at + 1..], text, prose, line) catch mistake {
      mistakes.push(mistake)
      continue
    }

    (from, to) = if part is :boundary(_) {
      line_around(directive, text)
    } else {
      (directive.from, directive.to)
    }

    parts.push(:prose(text[copied..from]))
    parts.push(part)
    copied = to
  }

  parts.push(:prose(text[copied..]))
  (parts, mistakes)
}

// Returns where the directive's line begins, and where the next one does.
fn line_around(directive: Directive, text: Str) -> (Int, Int) {
  from = 1 + (text[..directive.from].find_last('\n') else -1)
  to = if text[directive.to..].find('\n') is some(rest) {
    directive.to + rest + 1
  } else {
    text.size
  }

  (from, to)
}

fn read_part(directive: Directive, later: [Directive], text: Str, prose: Str, line: Int) -> Part {
  if directive.word is "excerpt" | "snippet" {
    return :excerpt(read_excerpt(directive, text, line))
  }

  if directive.word is "answer" | "end" { return :boundary(read_boundary(directive, text, line)) }
  if directive.word == "value" { return :quote(read_quote(directive, text, line)) }

  kind = MentionKind.from_name(directive.word) else {
    known = "@@excerpt, @@snippet, @@explain, @@ref, @@line, @@value, @@answer or @@end"
    fail Mistake(line, "@@{directive.word} isn't a directive: use {known}")
  }

  mention = read_mention(kind, directive, line)
  if kind == :explain and not is_explained(directive, later, prose) {
    fail Mistake(line, "@@explain({mention.name}) needs its explanation after it, on the same line")
  }

  :mention(mention)
}

fn read_mention(kind: MentionKind, directive: Directive, line: Int) -> Mention {
  mention = match directive.arguments {
    some([name]) => Mention { kind, file: none, name, line }
    some([file, name]) => Mention { kind, file, name, line }
    else => fail Mistake(line, "expected @@{kind.name}(NAME) or @@{kind.name}(FILE, NAME)")
  }

  directives.check_name(mention.name, line)
  mention
}

fn read_quote(directive: Directive, text: Str, line: Int) -> Quote {
  if directive.arguments is not some([file, name]) or file.is_empty() or name.is_empty() {
    fail Mistake(line, "expected @@value(FILE, NAME)")
  }

  rest = text[directive.to..]
  beside = Neighbors {
    follows_backtick: text[..directive.from].ends_with("`"),
    precedes_backtick: rest.starts_with("`") or rest.starts_with("@@value("),
  }

  Quote { line, file, name, beside }
}

// Punctuation, comments and other directives explain nothing, and nor do the words of the next
// explanation.
fn is_explained(explain: Directive, later: [Directive], prose: Str) -> Bool {
  var from = explain.to
  for next in later {
    (gap, next_line) = prose[from..next.from].cut('\n')
    if has_words(gap) { return true }
    if next_line is not none or next.word == "explain" { return false }
    from = next.to
  }

  has_words(prose[from..].cut('\n').0)
}

// Backticks stand for code, which counts.
fn has_words(prose: Str) -> Bool {
  prose.chars.any(char => unicode.is_letter(char) or unicode.is_digit(char) or char == '`')
}

fn read_excerpt(directive: Directive, text: Str, line: Int) -> Excerpt {
  if directive.arguments is not some(arguments) or arguments[0].is_empty() {
    fail Mistake(line, "expected @@{directive.word}(FILE, REGION, ...)")
  }

  for region in arguments[1..] { directives.check_name(region, line) }

  margin = margin_of(directive, text, line)
  has_context = directive.word == "excerpt"

  // Markdown drops a space after a >, which mustn't be one of those that line up the rows.
  padded = if margin.ends_with(">") { "{margin} " } else { copy margin }
  Excerpt { line, margin: padded, file: arguments[0], regions: arguments[1..], has_context }
}

fn read_boundary(directive: Directive, text: Str, line: Int) -> Boundary {
  some([name]) = directive.arguments else fail Mistake(line, "expected @@{directive.word}(NAME)")
  directives.check_name(name, line)
  _ = margin_of(directive, text, line)
  Boundary { is_opening: directive.word == "answer", name, line }
}

// Fails unless the margin is all that shares the directive's line.
fn margin_of(directive: Directive, text: Str, line: Int) -> Str {
  (from, to) = line_around(directive, text)
  margin = text[from..directive.from]
  rest = text[directive.to..to]
  if margin.bytes.skip(0, margin_bytes) < margin.size or not rest.trim().is_empty() {
    fail Mistake(line, "@@{directive.word} needs a line of its own")
  }

  margin
}
