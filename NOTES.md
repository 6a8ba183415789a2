# Notes

## Open questions
SPEC.md is a short brief, so these were decided here. The owner may want them otherwise.
- **Which languages?** C, C++, Arduino sketches and Python (for MicroPython). Any other file, such as
  assembly, is refused, since its strings can't be told from its comments without knowing its syntax.
- **What format is a handout?** Markdown, both going in and coming out.
- **How much surrounding code is enough?** The opening and closing lines of every block around a
  region, and not only of its function, so that code in a loop or a branch doesn't look unconditional.
- **Is a line that held only marks a skipped stretch?** No. It's a removed mark, so the line numbers
  jump over it without a notice.

## Rules that must always hold
1. The code that a student reads is the code in the file, apart from removed marks, callouts and
   common indentation.
2. Every printed line number is that line's real number in its file.
3. No code is left out silently: every skipped stretch is shown.
4. An excerpt has all of the regions that it names, and the lines of the functions around them.
5. Something that looks like a mark inside a string is left alone.
6. Every callout that's shown has a number of its own and exactly one explanation.
7. A handout with a mistake in it is never written, and no input is ever overwritten.
