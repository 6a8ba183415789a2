// Helpers for the tests that fill a whole handout, which is always named lab.md.
import ./filling { Filled, Unreadable }

// A file such as a.c or x.py has the text `source`, and `others` has the names and texts of any
// more. Every other file is missing.
pub fn editions(handout: Str, source: Str = "", others: [(Str, Str)] = []) -> Filled {
  filling.fill("lab.md", handout, file => {
    if file.cut('.').0 is "a" | "x" { return copy source.bytes }
    (_, text) = others.first_where(other => other.0 == file)
      else fail Unreadable { reason: "it's missing" }
    copy text.bytes
  })
}

// This is for a handout with no solutions or answers.
pub fn filled(handout: Str, source: Str = "", others: [(Str, Str)] = []) -> Text {
  both = editions(handout, source, others)
  expect both.instructors == both.students
  both.students
}

pub fn problems(handout: Str, source: Str = "", others: [(Str, Str)] = []) -> List<Text> {
  _ = editions(handout, source, others) catch e { return e.problems }
  []
}
