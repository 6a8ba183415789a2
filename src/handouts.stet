// Splits a handout into the prose that's copied and the directives that are filled in.
import unicode
import ./callouts { Mention, MentionKind }
import ./directives { Directive }
import ./markdown
import ./mistakes { Mistake }
import ./sources

pub data Excerpt {
  line: Int,
  margin: Text,  // It's repeated on each line, to keep the excerpt in its list or quotation.
  file: Text,
  regions: List<Text>,  // If there are none, the whole file is shown.
  // This is false for @@snippet, which leaves out the blocks around the regions.
  has_context: Bool,
}

pub type Part = prose(Text) | excerpt(Excerpt) | mention(Mention)

pub data Handout { parts: List<Part>, newline: Text, mistakes: List<Mistake> }

// A bad directive is listed in `mistakes`, so that one run reports them all.
pub fn parse(contents: [u8]) -> Handout {
  text = sources.decode(contents).trim_prefix("\u{feff}")
  prose = markdown.prose_only(text)
  var parts = List<Part>(), found_mistakes = List<Mistake>(), copied = 0, line = 0
  found = directives.find(prose)
  for at, directive in found {
    between = text[copied..directive.from]
    line += between.count("\n")
    copied = directive.to
    parts.push(:prose(between))
    parts.push(read_part(directive, found[at + 1..], text, prose, line)) catch mistake {
      found_mistakes.push(mistake)
    }
  }

  parts.push(:prose(text[copied..]))
  newline = if text.cut('\n').0.ends_with("\r") { "\r\n" } else { "\n" }
  Handout { parts, newline, mistakes: found_mistakes }
}

pub spec fn mentions_in(parts: [Part]) -> [Mention] {
  last = parts.last() else return []
  earlier = mentions_in(parts[..parts.size - 1])
  if last is :mention(mention) { earlier + [mention] } else { earlier }
}

pub fn Handout.mentions(self) -> List<Mention> {
  claim result == mentions_in(@parts)

  @parts.filter_map(part => if part is :mention(mention) { copy mention } else { none })
}

fn read_part(directive: Directive, later: [Directive], text: Str, prose: Str, line: Int) -> Part {
  if directive.word is "excerpt" | "snippet" {
    return :excerpt(read_excerpt(directive, text, line))
  }

  kind = MentionKind.from_name(directive.word) else {
    known = "@@excerpt, @@snippet, @@explain, @@ref or @@line"
    fail Mistake(line, "@@{directive.word} isn't a directive: use {known}")
  }

  mention = read_mention(kind, directive, line)
  if kind == :explain and not is_explained(directive, later, prose) {
    fail Mistake(line, "@@explain({mention.name}) needs its explanation after it, on the same line")
  }

  :mention(mention)
}

fn read_mention(kind: MentionKind, directive: Directive, line: Int) -> Mention {
  mention = match directive.arguments {
    some([name]) => Mention { kind, file: none, name, line }
    some([file, name]) => Mention { kind, file, name, line }
    else => fail Mistake(line, "expected @@{kind.name}(NAME) or @@{kind.name}(FILE, NAME)")
  }

  directives.check_name(mention.name, line)
  mention
}

// Punctuation, comments and other directives explain nothing, and nor do the words of the next
// explanation.
fn is_explained(explain: Directive, later: [Directive], prose: Str) -> Bool {
  var from = explain.to
  for next in later {
    (gap, next_line) = prose[from..next.from].cut('\n')
    if has_words(gap) { return true }
    if next_line is not none or next.word == "explain" { return false }
    from = next.to
  }

  has_words(prose[from..].cut('\n').0)
}

// Backticks stand for code, which counts.
fn has_words(prose: Str) -> Bool {
  prose.chars.any(char => unicode.is_letter(char) or unicode.is_digit(char) or char == '`')
}

fn read_excerpt(directive: Directive, text: Str, line: Int) -> Excerpt {
  if directive.arguments is not some(arguments) or arguments[0].is_empty() {
    fail Mistake(line, "expected @@{directive.word}(FILE, REGION, ...)")
  }

  for region in arguments[1..] { directives.check_name(region, line) }

  (first_line, last_line) = text[..directive.from].cut_last('\n')
  margin = last_line else first_line
  rest = text[directive.to..].cut('\n').0
  if margin.bytes.skip(0, markdown.margin_bytes) < margin.size or not rest.trim().is_empty() {
    fail Mistake(line, "@@{directive.word} needs a line of its own")
  }

  has_context = directive.word == "excerpt"

  // Markdown drops a space after a >, which mustn't be one of those that line up the rows.
  padded = if margin.ends_with(">") { "{margin} " } else { copy margin }
  Excerpt { line, margin: padded, file: arguments[0], regions: arguments[1..], has_context }
}
