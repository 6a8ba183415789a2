// Something in a handout or a source file that its author has to mend.
pub data Mistake {
  line: Int,  // This is an index, so the first line is 0.
  message: Text,
}

pub fn Mistake.new(line: Int, take message: Text) -> Mistake { Mistake { line, message } }

// Uses the form that editors can jump to.
pub fn Mistake.describe(self, file: Str) -> Text { "{file}:{@line + 1}: {@message}" }

expect Mistake(0, "oops").describe("lab.md") == "lab.md:1: oops"
