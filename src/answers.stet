// Keeps a handout's answers from the students, and refuses one in which a secret could get past.
import ./directives
import ./handout_parts { Boundary, Part }
import ./markdown { Enclosure }
import ./mistakes { Mistake }

// An answer inside another is still paired with its @@end, so that it's only one mistake.
pub fn check_pairs(parts: [Part]) -> List<Mistake> {
  var found = List<Mistake>(), open = List<Boundary>()
  for part in parts {
    :boundary(boundary) = part else continue
    if boundary.is_opening {
      if open.last() is some(outer) {
        since = "which is open since line {outer.line + 1}"
        found.push(Mistake(boundary.line, "this answer is inside answer {outer.name}, {since}"))
      }

      open.push(boundary)
    } else if open.find_last_where(answer => answer.name == boundary.name) is some(at) {
      _ = open.remove(at)
    } else {
      found.push(Mistake(boundary.line, "@@end({boundary.name}) has no @@answer before it"))
    }
  }

  found + open.map(answer => Mistake(answer.line, "@@answer({answer.name}) has no @@end"))
}

// An @@answer is among these parts, with no @@end after it.
spec fn ends_in_answer(parts: [Part]) -> Bool {
  last = parts.last() else return false
  if last is :boundary(boundary) {
    boundary.is_opening
  } else {
    ends_in_answer(parts[..parts.size - 1])
  }
}

pub spec fn outside_answers(parts: [Part]) -> [Part] {
  last = parts.last() else return []
  earlier = outside_answers(parts[..parts.size - 1])
  if last is :boundary(_) or ends_in_answer(parts) { earlier } else { earlier + [last] }
}

pub fn leave_out(parts: [Part]) -> List<Part> {
  claim result == outside_answers(parts)

  var kept = List<Part>(), is_in_answer = false
  for at, part in parts {
    invariant is_in_answer == ends_in_answer(parts[..at])

    if part is :boundary(boundary) {
      is_in_answer = boundary.is_opening
    } else if not is_in_answer {
      kept.push(part)
    }
  }

  kept
}

// Other directives and marks are left alone in a fence or a comment, but that would give students
// what these open.
table Secret | advice: Str {
  answer     | "put the answer's two lines outside"
  solution   | "use an excerpt or an answer instead of"
}

pub fn enclosed_secrets(text: Str, enclosures: [Enclosure]) -> List<Mistake> {
  var found = List<Mistake>(), counted = 0, first_line = 0
  for enclosure in enclosures {
    first_line += text[counted..enclosure.from].count("\n")
    counted = enclosure.from
    for at, line in text[enclosure.from..enclosure.to].lines() {
      for secret in Secret.all {
        if not directives.has_word(line, secret.name) { continue }
        advice = "{secret.advice} the fence or comment that opens on line {first_line + 1}"
        found.push(Mistake(first_line + at, "this @@{secret.name} would be ignored: {advice}"))
      }
    }
  }

  found
}
