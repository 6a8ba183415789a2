// Splits a handout into the prose that's copied and the directives that are filled in, and
// takes out its answers for the students.
import unicode
import ./callouts { Mention, MentionKind }
import ./directives { Directive }
import ./markdown { Enclosure, Neighbors }
import ./markdown_lines { margin_bytes }
import ./mistakes { Mistake }
import ./sources
import ./tables

pub data Excerpt {
  line: Int,
  margin: Text,  // It's repeated on each line, to keep the excerpt in its list or quotation.
  file: Text,
  regions: List<Text>,  // If there are none, the whole file is shown.
  // This is false for @@snippet, which leaves out the blocks around the regions.
  has_context: Bool,
}

// An @@value, which quotes a #define.
pub data Quote { line: Int, file: Text, name: Text, beside: Neighbors }

// The line of an @@answer or of its @@end, which is never printed.
pub data Boundary { is_opening: Bool, name: Text, line: Int }

pub type Part =
  | prose(Text)
  | excerpt(Excerpt)
  | mention(Mention)
  | quote(Quote)
  | boundary(Boundary)

pub data Handout { parts: List<Part>, newline: Text, mistakes: List<Mistake> }

// A bad directive is listed in `mistakes`, so that one run reports them all.
pub fn parse(contents: [u8]) -> Handout {
  text = sources.decode(contents).trim_prefix("\u{feff}")
  newline = if text.cut('\n').0.ends_with("\r") { "\r\n" } else { "\n" }
  reading = markdown.read(text)
  (parts, faults) = match reading.prose {
    :found(prose) => read_parts(text, prose)
    :unclosed(mistake) => ([], [mistake])
  }

  // A secret in an earlier fence is listed even with an unclosed one, since it may show which was
  // really left open.
  mistakes = enclosed_secrets(text, reading.enclosures) + faults + check_answers(parts)
  Handout { parts, newline, mistakes: mistakes.sorted_by(mistake => mistake.line) }
}

// Directives are only looked for in `prose`, which is the text with its code and comments hidden.
fn read_parts(text: Str, prose: Str) -> (List<Part>, List<Mistake>) {
  var parts = List<Part>(), mistakes = List<Mistake>(), copied = 0, counted = 0, line = 0
  found = directives.find(prose)
  for at, directive in found {
    line += text[counted..directive.from].count("\n")
    counted = directive.from
    part = read_part(directive, found[at + 1..], text, prose, line) catch mistake {
      mistakes.push(mistake)
      continue
    }

    (from, to) = if part is :boundary(_) {
      line_around(directive, text)
    } else {
      (directive.from, directive.to)
    }

    parts.push(:prose(text[copied..from]))
    parts.push(part)
    copied = to
  }

  parts.push(:prose(text[copied..]))
  (parts, mistakes)
}

// Other directives and marks are left alone in a fence or a comment, but that would give students
// what these open.
table Secret | advice: Str {
  answer     | "put the answer's two lines outside"
  solution   | "use an excerpt or an answer instead of"
}

fn enclosed_secrets(text: Str, enclosures: [Enclosure]) -> List<Mistake> {
  var found = List<Mistake>(), counted = 0, first_line = 0
  for enclosure in enclosures {
    first_line += text[counted..enclosure.from].count("\n")
    counted = enclosure.from
    for at, line in text[enclosure.from..enclosure.to].lines() {
      for secret in Secret.all {
        if not directives.has_word(line, secret.name) { continue }
        advice = "{secret.advice} the fence or comment that opens on line {first_line + 1}"
        found.push(Mistake(first_line + at, "this @@{secret.name} would be ignored: {advice}"))
      }
    }
  }

  found
}

// Returns where the directive's line begins, and where the next one does.
fn line_around(directive: Directive, text: Str) -> (Int, Int) {
  from = 1 + (text[..directive.from].find_last('\n') else -1)
  to = if text[directive.to..].find('\n') is some(rest) {
    directive.to + rest + 1
  } else {
    text.size
  }

  (from, to)
}

// An answer inside another is still paired with its @@end, so that it's only one mistake.
fn check_answers(parts: [Part]) -> List<Mistake> {
  var found = List<Mistake>(), open = List<Boundary>()
  for part in parts {
    :boundary(boundary) = part else continue
    if boundary.is_opening {
      if open.last() is some(outer) {
        since = "which is open since line {outer.line + 1}"
        found.push(Mistake(boundary.line, "this answer is inside answer {outer.name}, {since}"))
      }

      open.push(boundary)
    } else if open.find_last_where(answer => answer.name == boundary.name) is some(at) {
      _ = open.remove(at)
    } else {
      found.push(Mistake(boundary.line, "@@end({boundary.name}) has no @@answer before it"))
    }
  }

  found + open.map(answer => Mistake(answer.line, "@@answer({answer.name}) has no @@end"))
}

// An @@answer is among these parts, with no @@end after it.
spec fn ends_in_answer(parts: [Part]) -> Bool {
  last = parts.last() else return false
  if last is :boundary(boundary) {
    boundary.is_opening
  } else {
    ends_in_answer(parts[..parts.size - 1])
  }
}

pub spec fn outside_answers(parts: [Part]) -> [Part] {
  last = parts.last() else return []
  earlier = outside_answers(parts[..parts.size - 1])
  if last is :boundary(_) or ends_in_answer(parts) { earlier } else { earlier + [last] }
}

pub fn Handout.without_answers(self) -> Handout {
  claim result.parts == outside_answers(@parts) and result.newline == @newline

  var parts = List<Part>(), is_in_answer = false
  for at, part in @parts {
    invariant is_in_answer == ends_in_answer(@parts[..at])

    if part is :boundary(boundary) {
      is_in_answer = boundary.is_opening
    } else if not is_in_answer {
      parts.push(part)
    }
  }

  Handout { parts, newline: @newline, mistakes: @mistakes }
}

pub spec fn mentions_in(parts: [Part]) -> [Mention] {
  last = parts.last() else return []
  earlier = mentions_in(parts[..parts.size - 1])
  if last is :mention(mention) { earlier + [mention] } else { earlier }
}

pub fn Handout.mentions(self) -> List<Mention> {
  claim result == mentions_in(@parts)

  @parts.filter_map(part => if part is :mention(mention) { copy mention } else { none })
}

// Returns the index of each value's part that's in a table. An answer can begin or end a table, so
// ask this of the edition that's being made.
pub fn Handout.quotes_in_tables(self) -> Set<Int> {
  if not @parts.any(part => part is :quote(_)) { return Set() }

  // Each directive is replaced by something that makes the same blocks as what it becomes.
  pieces = @parts.map(part => match part {
    :prose(text) => copy text
    :boundary(_) => ""
    :excerpt(excerpt) => "```\n{excerpt.margin}```"
    :mention(_) | :quote(_) => "x"
  })

  table_lines = tables.lines_in(pieces.join(""))
  var found = Set<Int>(), line = 0
  for at, piece in pieces {
    if @parts[at] is :quote(_) and table_lines.has(line) { found.add(at) }
    line += piece.count("\n")
  }

  found
}

fn read_part(directive: Directive, later: [Directive], text: Str, prose: Str, line: Int) -> Part {
  if directive.word is "excerpt" | "snippet" {
    return :excerpt(read_excerpt(directive, text, line))
  }

  if directive.word is "answer" | "end" { return :boundary(read_boundary(directive, text, line)) }
  if directive.word == "value" { return :quote(read_quote(directive, text, line)) }

  kind = MentionKind.from_name(directive.word) else {
    known = "@@excerpt, @@snippet, @@explain, @@ref, @@line, @@value, @@answer or @@end"
    fail Mistake(line, "@@{directive.word} isn't a directive: use {known}")
  }

  mention = read_mention(kind, directive, line)
  if kind == :explain and not is_explained(directive, later, prose) {
    fail Mistake(line, "@@explain({mention.name}) needs its explanation after it, on the same line")
  }

  :mention(mention)
}

fn read_mention(kind: MentionKind, directive: Directive, line: Int) -> Mention {
  mention = match directive.arguments {
    some([name]) => Mention { kind, file: none, name, line }
    some([file, name]) => Mention { kind, file, name, line }
    else => fail Mistake(line, "expected @@{kind.name}(NAME) or @@{kind.name}(FILE, NAME)")
  }

  directives.check_name(mention.name, line)
  mention
}

fn read_quote(directive: Directive, text: Str, line: Int) -> Quote {
  if directive.arguments is not some([file, name]) or file.is_empty() or name.is_empty() {
    fail Mistake(line, "expected @@value(FILE, NAME)")
  }

  rest = text[directive.to..]
  beside = Neighbors {
    follows_backtick: text[..directive.from].ends_with("`"),
    precedes_backtick: rest.starts_with("`") or rest.starts_with("@@value("),
  }

  Quote { line, file, name, beside }
}

// Punctuation, comments and other directives explain nothing, and nor do the words of the next
// explanation.
fn is_explained(explain: Directive, later: [Directive], prose: Str) -> Bool {
  var from = explain.to
  for next in later {
    (gap, next_line) = prose[from..next.from].cut('\n')
    if has_words(gap) { return true }
    if next_line is not none or next.word == "explain" { return false }
    from = next.to
  }

  has_words(prose[from..].cut('\n').0)
}

// Backticks stand for code, which counts.
fn has_words(prose: Str) -> Bool {
  prose.chars.any(char => unicode.is_letter(char) or unicode.is_digit(char) or char == '`')
}

fn read_excerpt(directive: Directive, text: Str, line: Int) -> Excerpt {
  if directive.arguments is not some(arguments) or arguments[0].is_empty() {
    fail Mistake(line, "expected @@{directive.word}(FILE, REGION, ...)")
  }

  for region in arguments[1..] { directives.check_name(region, line) }

  margin = margin_of(directive, text, line)
  has_context = directive.word == "excerpt"

  // Markdown drops a space after a >, which mustn't be one of those that line up the rows.
  padded = if margin.ends_with(">") { "{margin} " } else { copy margin }
  Excerpt { line, margin: padded, file: arguments[0], regions: arguments[1..], has_context }
}

fn read_boundary(directive: Directive, text: Str, line: Int) -> Boundary {
  some([name]) = directive.arguments else fail Mistake(line, "expected @@{directive.word}(NAME)")
  directives.check_name(name, line)
  _ = margin_of(directive, text, line)
  Boundary { is_opening: directive.word == "answer", name, line }
}

// Fails unless the margin is all that shares the directive's line.
fn margin_of(directive: Directive, text: Str, line: Int) -> Str {
  (from, to) = line_around(directive, text)
  margin = text[from..directive.from]
  rest = text[directive.to..to]
  if margin.bytes.skip(0, margin_bytes) < margin.size or not rest.trim().is_empty() {
    fail Mistake(line, "@@{directive.word} needs a line of its own")
  }

  margin
}
