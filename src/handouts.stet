// Splits a handout into the prose that's copied and the directives that are filled in.
import ./directives { Directive }
import ./markdown
import ./mistakes { Mistake }
import ./sources

pub data Excerpt {
  line: Int,
  margin: Text,  // It's repeated on each line, to keep the excerpt in its list or quotation.
  file: Text,
  regions: List<Text>,  // If there are none, the whole file is shown.
}

pub type Part = prose(Text) | excerpt(Excerpt)

pub data Handout { parts: List<Part>, newline: Text, mistakes: List<Mistake> }

// A bad directive is listed in `mistakes`, so that one run reports them all.
pub fn parse(contents: [u8]) -> Handout {
  text = sources.decode(contents).trim_prefix("\u{feff}")
  prose = markdown.prose_only(text)
  var parts = List<Part>(), found_mistakes = List<Mistake>(), copied = 0, line = 0
  for directive in directives.find(prose) {
    between = text[copied..directive.from]
    line += between.count("\n")
    copied = directive.to
    parts.push(:prose(between))
    parts.push(read_part(directive, text, line)) catch mistake { found_mistakes.push(mistake) }
  }

  parts.push(:prose(text[copied..]))
  newline = if text.cut('\n').0.ends_with("\r") { "\r\n" } else { "\n" }
  Handout { parts, newline, mistakes: found_mistakes }
}

fn read_part(directive: Directive, text: Str, line: Int) -> Part {
  match directive.word[..] {
    "excerpt" => :excerpt(read_excerpt(directive, text, line))
    else => fail Mistake(line, "@@{directive.word} isn't a directive: use @@excerpt")
  }
}

fn read_excerpt(directive: Directive, text: Str, line: Int) -> Excerpt {
  if directive.arguments is not some(arguments) or arguments[0].is_empty() {
    fail Mistake(line, "expected @@{directive.word}(FILE, REGION, ...)")
  }

  for region in arguments[1..] { directives.check_name(region, line) }

  (first_line, last_line) = text[..directive.from].cut_last('\n')
  margin = last_line else first_line
  rest = text[directive.to..].cut('\n').0
  if margin.bytes.skip(0, markdown.margin_bytes) < margin.size or not rest.trim().is_empty() {
    fail Mistake(line, "@@{directive.word} needs a line of its own")
  }

  Excerpt { line, margin, file: arguments[0], regions: arguments[1..] }
}
