// Refuses a C or C++ source whose code would mean something else once its marks are removed. In
// each function, `lines` are the file's without their marks.
import ./hash_lines { HashLine }
import ./marks
import ./mistakes { Mistake }
import ./source_lines { Line, ends_with_backslash }
import ./tokens { Token }

// Each is one operator, or begins a comment, only if its two symbols touch.
const pairs: List<Text> =
  "++ -- -> << >> <= >= == != && || += -= *= /= %= &= |= ^= ## :: .. // /*".words()
    .map(pair => copy pair)

// A backslash that ends a // comment makes the next line part of it. This leaves out a comment that
// goes altogether, so a stray backslash before one is allowed to stay.
pub fn check_comment_ends(shortened: [Token], originals: [Str], lines: [Line]) {
  for comment in shortened {
    if not comment.text.starts_with("//") { continue }
    shown = lines[comment.first_line..comment.last_line + 1].last_where(
      line => not line.is_dropped()
    ) else panic("the line with the // is shown")
    if ends_with_backslash(shown.text) and not ends_with_backslash(originals[comment.last_line]) {
      harm = "without its marks, this comment would end with a backslash and swallow the next line"
      fail Mistake(comment.last_line, "{harm}: put the mark on a line of its own")
    }
  }
}

// A comment that goes altogether can cut a # line short, or run two of its tokens together.
pub fn check_hash_lines(all_hash_lines: [HashLine], lines: [Line]) {
  for hash_line in all_hash_lines { check_hash_line(hash_line, lines) }
}

fn check_hash_line(hash_line: HashLine, lines: [Line]) {
  // These are its latest token of code, and the comments since then that are removed.
  var latest = hash_line.tokens[0], removed = List<Token>()
  for token in hash_line.tokens[1..] {
    if token.kind != :comment {
      check_gap(latest, removed, token, lines)
      latest = token
      removed.clear()
    } else if marks.is_removed(token) {
      removed.push(token)
    }
  }
}

fn check_gap(before: Token, removed: [Token], after: Token, lines: [Line]) {
  first = removed.first() else return
  for comment in removed {
    // If its first line is dropped, the backslash above that carries the # line on.
    if comment.first_line < comment.last_line and not lines[comment.first_line].is_dropped() {
      harm = "removing this comment would cut its # line short"
      fail Mistake(comment.first_line, "{harm}: keep the comment on one line")
    }
  }

  if are_joined(before, after, lines) and must_stay_apart(before, after) {
    harm = "removing this comment would run two lines together"
    fail Mistake(first.first_line, "{harm}: put a space before the \\ above it")
  }
}

// Says whether the tokens are shown with nothing between them but backslashes that join lines.
fn are_joined(before: Token, after: Token, lines: [Line]) -> Bool {
  before.last_line < after.first_line
    and lines[before.last_line].text.trim_end().ends_with("{before.text}\\")
    and lines[after.first_line].text.starts_with(after.text)
    and lines[before.last_line + 1..after.first_line].all(line => {
      line.is_dropped() or line.text.starts_with("\\")
    })
}

// A ( that touches a macro's name gives it parameters, and a word may be a string's prefix or
// suffix.
fn must_stay_apart(before: Token, after: Token) -> Bool {
  match before.kind {
    :word => after.kind != :symbol or after.text == "("
    :string => after.kind == :word
    else => pairs.has("{before.text}{after.text}")
  }
}
