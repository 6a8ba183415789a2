# Notes

## Rules that must always hold
1. No text from a solution or an answer reaches the students' edition or a starter. This outranks
   every rule that would show it. A fence or a comment never passes a marked solution or answer on
   to the students.
2. The code that a student reads is the code in the file, apart from removed marks, callouts, common
   indentation and tasks.
3. Every printed line number is that line's real number in its file, and in that file's starter.
4. No code is left out silently: every skipped stretch is shown, and every task that's held back.
5. An excerpt has all of the regions that it names, and the lines of the functions around them. For
   students, a task's notice stands for any of those that are secret.
6. Something that looks like a mark inside a string is left alone.
7. Every callout that's shown has a number of its own, which is the same in both editions, and
   exactly one explanation in each edition that shows it.
8. With no solutions or answers, the two editions are the same.
9. A handout with a mistake in either edition is never written, nor is a starter of a source with
   one, and a run never overwrites its own inputs.
10. A quoted value is the one in the source file, character for character, apart from removed marks.
11. Removing marks never changes what a macro means. The one exception is a stray backslash before a
    comment of only marks: `#define A \ // @@begin(r)` is shown as `#define A \`, which takes in the
    next line.

## Other rules
Source files:
- The extension chooses the language: .c .h .cc .cpp .cxx .hh .hpp .ino or .py, in either case. Any
  other file, such as assembly, is refused.
- A file is refused if it isn't UTF-8, has a lone CR, or has an unclosed comment or multi-line
  string, or braces, `#if`s or Python brackets that don't match. A C macro's braces aren't followed.
  Two separate `#if`s that open one block count as an unclosed brace, though `#elif` or `#else` works.
- An unknown `@@word` in a comment is a mistake, as are an empty region, a callout name used twice in
  a file, and a callout that stands alone just before an `@@end` or the end of the file.
- A file reports only its first mistake, and is refused for a value just as it is for an excerpt.
- In Python's indentation, a tab reaches the next multiple of eight columns.

Removing marks:
- A comment has words if it has anything but marks and `/ * ! < # \`. Otherwise it has only marks.
- A line that's left with only a macro's backslash or a long comment's star is dropped too. A line of
  only marks that ends a macro, under a backslash, is shown empty, but counts as only marks in a task.
- The blanks beside a removed mark or comment are tidied, and the tokens on each side stay apart.
- A long comment with only marks cuts a `#` line short if it follows something else on its first
  line, and more of that `#` line's code comes after it. Comments after it don't count as code.

Solutions and starters:
- A solution can't take only some lines of any `#` line that's continued, such as a long `#if`, even
  inside a larger solution that takes all of it. Lines of only marks don't count.
- A blank line between two solutions parts their tasks. One inside a solution counts, even at its end.
- A blank line beside a task's notice is shown only if the instructor's edition shows it.
- Outside a task, a starter's dropped line keeps a backslash that's not in a comment with only marks,
  even outside a macro. To keep a macro whole, a starter may also add a lone `\` that the author didn't
  write, on a line that's inside a long comment with only marks.
- A starter keeps a byte-order mark.
- A starter's `-o` that names its own source exits 2, as does giving a handout too.

Excerpts:
- Blocks include the other branches' headers of an `if` or `try`, a `case` or `public:` label, an
  `#if` with its branches, and the two ends of a long statement, macro, string or comment. A table's
  long item and a loop inside a macro aren't blocks.
- A loop or a condition is shown whole, with or without braces. In C, a statement that stands in
  place of braces is shown by its two ends, even in another branch of the same `if`.
- A C macro call with no semicolon may be a loop, so it's shown as a header of what follows it.
- A block's line that begins or ends a long comment or string is shown with the other end.
- Code after an `#endif` is shown with the label that each branch ended under. An `#if` with no
  `#else` counts as having an empty one, so the label above it is shown too, as is a loop or a
  condition whose whole body was in that `#if`.
- A label is shown with the `#if`, `#elif`, `#else` and `#endif` lines of every `#if` that it's in,
  and a `case` with each label that comes straight before it in some build.
- A gap of only blank lines between shown lines is shown, in place of a notice. A notice's range
  includes any dropped lines that are in it.
- Tabs are kept, and never count as spaces when common indentation is removed.

Values:
- Every `#define` of a name counts, even one that repeats the same value or follows an `#undef`. An
  `#include` isn't followed, and a Python file has no `#define`.
- A comment may stand wherever a blank may. One in the middle of a value is part of it, and so is all
  that follows a lone apostrophe.
- A `#define` has parameters only if a `(` touches its name.
- A `#define` goes on to another line if its code does, or if a backslash follows its value, even
  with only comments or an empty line after that. A comment after the value may go on. A name that a
  backslash splits over two lines counts as a `#define` of its first part.
- A value that has backticks is put between longer runs of them, with a space inside each if it
  begins or ends with one. A space parts a value from a backtick or another value that touches it.
- As on GitHub, a table is a row such as `|-|-|`, a line with as many cells above it, and those below
  it up to a blank line, another block or the end of its quotation.

Callouts:
- Callouts are numbered as they're first shown. One that's shown again keeps its number, and one on a
  function's header counts even if that's only shown as context.
- A name that fits two callouts in the instructor's edition needs its file outside answers too.
- Explaining or referring to a callout that no excerpt shows is a mistake. A mark that the handout
  doesn't use isn't, since several handouts may share a file.
- An explanation has to begin on the line of its `@@explain`, with a letter, a digit or some code
  before any next `@@explain`. Other directives don't count as its words, but HTML does, even
  `&nbsp;<br>`.

Handouts:
- A mistake that both editions have is listed once, and one that only the students' has says so.
  Callouts and secret values are only checked once every directive and excerpt is sound.
- A file is named from the sources folder, with no `.` or `..` part, commas or parentheses.
- An excerpt keeps the spaces and `>` before it, so it can be in a list or a quotation. So indenting
  a directive doesn't hide it, as a fence does. A space is added after a last `>` that has none.
- `@@answer` and `@@end` may have spaces and `>` before them, which go with their line. Answers may
  share a name, and may be empty.
- A backslash just before `@@` hides the directive, even after another backslash. `@ref(x)` is prose.
- The handout's line endings are kept, and a byte-order mark is dropped.

Fences and comments in a handout:
- In either, `@@answer` and `@@solution` are mistakes with or without their `(NAME)`, even on the
  fence's opening line. A longer word, such as `@@solutions` or `@@answer_key`, isn't.
- When one is never closed, the only other mistakes that are listed are any `@@answer`s and
  `@@solution`s in the fences and comments above it.
- A fence in a quotation has to close in it. A fence also counts as never closed if a directive, even
  one that's misspelled or in backticks, is in it on or after a line whose text begins to its left.
  There a `>` counts as indentation, and a tab reaches the next multiple of four columns.
- A `<!--` after other text in a heading or a table's row has to close on that line. One that begins
  its line, after any indentation, `>` or list marker, may hide several paragraphs.
- A comment's paragraph ends at a blank line, a heading, a rule, a fence, a new list item or quotation,
  a row with a `|` at each end, or a line that begins with `<!--`, `@@excerpt` or `@@snippet`. It
  doesn't end at other HTML, or at a line that's indented four columns or more past its text, unless
  that line has only an `@@answer` or an `@@end`, which ends it at any indentation.
