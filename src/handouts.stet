// A whole handout, read into its parts and its mistakes.
import ./answers
import ./callouts { Mention }
import ./handout_parts { Part }
import ./markdown
import ./mistakes { Mistake }
import ./sources

pub data Handout { parts: List<Part>, newline: Text, mistakes: List<Mistake> }

// A bad directive is listed in `mistakes`, so that one run reports them all.
pub fn parse(contents: [u8]) -> Handout {
  text = sources.decode(contents).trim_prefix("\u{feff}")
  newline = if text.cut('\n').0.ends_with("\r") { "\r\n" } else { "\n" }
  reading = markdown.read(text)
  (parts, faults) = match reading.prose {
    :found(prose) => handout_parts.split(text, prose)
    :unclosed(mistake) => ([], [mistake])
  }

  // A secret in an earlier fence is listed even with an unclosed one, since it may show which was
  // really left open.
  mistakes =
    answers.enclosed_secrets(text, reading.enclosures) + faults + answers.check_pairs(parts)
  Handout { parts, newline, mistakes: mistakes.sorted_by(mistake => mistake.line) }
}

pub fn Handout.without_answers(self) -> Handout {
  claim result.parts == answers.outside_answers(@parts) and result.newline == @newline

  Handout { parts: answers.leave_out(@parts), newline: @newline, mistakes: @mistakes }
}

pub spec fn mentions_in(parts: [Part]) -> [Mention] {
  last = parts.last() else return []
  earlier = mentions_in(parts[..parts.size - 1])
  if last is :mention(mention) { earlier + [mention] } else { earlier }
}

pub fn Handout.mentions(self) -> List<Mention> {
  claim result == mentions_in(@parts)

  @parts.filter_map(part => if part is :mention(mention) { copy mention } else { none })
}
