// Helpers for the tests that fill a whole handout, which is always named lab.md.
import ./filling { Filled, Unreadable }

// A file such as a.c or x.py has the text `source`, and `others` has the names and texts of any
// more. Every other file is missing.
pub fn editions(handout: Str, source: Str = "", others: [(Str, Str)] = []) -> Filled {
  filling.fill("lab.md", handout, file => {
    if file.cut('.').0 is "a" | "x" { return copy source.bytes }
    (_, text) = others.first_where(other => other.0 == file)
      else fail Unreadable { reason: "it's missing" }
    copy text.bytes
  })
}

// This is for a handout with no solutions or answers.
pub fn filled(handout: Str, source: Str = "", others: [(Str, Str)] = []) -> Text {
  both = editions(handout, source, others)
  expect both.instructors == both.students
  both.students
}

pub fn problems(handout: Str, source: Str = "", others: [(Str, Str)] = []) -> List<Text> {
  _ = editions(handout, source, others) catch e { return e.problems }
  []
}

// A small lesson for other prose to be put around: its source, its lines, and what they become.
pub const lesson_source = """
  int main(void)
  \{
      // @@begin(r)
      go(); // @@callout(x)
      // @@end(r)
  }
  """

pub const lesson = "@@excerpt(a.c, r)\n\n@@explain(x) Starts it.\n"
pub const filled_lesson = """
  ```c
  a.c
  1 | int main(void)
  2 | \{
  4 |     go();  <-- (1)
  6 | }
  ```

  **(1)** Starts it.

  """
