# excerpts

Fills a Markdown lab handout with marked regions of real C, C++, Arduino and Python files. Each
excerpt has the file's real line numbers, the function and blocks around it, a notice for all that
it skips, and numbered callouts that the prose has to explain. The prose can also quote a constant's
value. The same handout and sources make the students' edition, the instructor's edition, and starter
files without the solutions.

Build it with `stet release -o out/excerpts`, and then:

    out/excerpts example/lab2.md example/code                         # prints the filled handout
    out/excerpts example/lab2.md example/code -o out/lab2.md          # saves it
    out/excerpts example/lab2.md example/code -o out/lab2.md --check  # fails if that's out of date
    out/excerpts example/lab2.md example/code --solutions             # prints the instructor's edition
    out/excerpts --starter button.c example/code                      # prints a starter file

The last operand is the folder of source files. `-o` and `--check` work for both editions and for
starters. Mistakes are listed as `FILE:LINE: message`, and then nothing is written. The exit code is
1 for mistakes or an out-of-date file, and 3 if the output can't be written. It's 2 for a wrong
command line, an unreadable handout, or a starter's source that's unreadable or of another kind.

## Marking a source file

| In a comment | What it does |
|-|-|
| `@@begin(NAME)`, `@@end(NAME)` | Marks a region. Regions may overlap, and a name may be used again for a scattered one. A mark beside code includes that line. |
| `@@solution(NAME)`, `@@end(NAME)` | Marks a region whose lines are secret. It can't take only some lines of a string, a macro, or a comment that has words. |
| `@@callout(NAME)` | Marks a point of interest: its own line, or the next one if it stands alone. |

Names have letters, digits, `-` and `_`. A comment with only marks is removed, and any other just
loses its marks. Strings are never touched. If that would leave a `//` comment ending with a
backslash, as in `// SCK __/--\ @@begin(r)`, it's a mistake: put the mark on a line of its own.
It's also a mistake if removing a comment of only marks would cut a macro or another `#` line short,
even where no excerpt shows it: keep that comment on one line.

## Writing a handout

| In the prose | What it becomes |
|-|-|
| `@@excerpt(FILE, REGION, ...)`, on a line of its own | The regions, with the opening and closing lines of the blocks around them. With no region, the whole file. |
| `@@snippet(FILE, REGION, ...)` | The same, without the blocks around them. |
| `@@explain(NAME) Some words` | `**(1)** Some words`. Each callout that's shown needs exactly one. |
| `@@ref(NAME)` | `(1)`, with a space before it if it comes just after a `]`, so that Markdown doesn't make a link. |
| `@@line(NAME)` | The callout's line number. |
| `@@value(FILE, NAME)` | The value of that file's `#define NAME`, as code: `` `30` ``. No excerpt has to show it. |
| `@@answer(NAME)`, `@@end(NAME)`, each on a line of its own | Nothing. The lines between them, which may hold directives, are only for instructors. Answers don't nest. |

A value is what follows the name, without the blanks and comments at its ends, and isn't worked out.
It loses its marks just as its line does in an excerpt. It's a mistake if the file has no such
`#define`, or more than one, even under `#if`. So is quoting one that has parameters, has no value or
goes on to another line.

In a table, a value's `|` is written `\|`, which GitHub's Markdown shows as `|`. Tables are found in
each edition's own text, so the two editions may write a value differently. A table in a list item
ends at a line that begins to the left of that item's text. These limits remain, and none gives a
warning:
- A renderer that reads tables differently from GitHub may show that backslash, or cut the value
  short.
- HTML other than a comment is taken for ordinary text, so a line such as `</details>` doesn't end a
  table or a list. Leave a blank line on each side of it. Inside an HTML block, or indented code, a
  value isn't shown as code at all.
- A line under a table counts as a row however far it's indented, and a list item with nothing in it
  goes on past a blank line.
- If a header has fewer cells than the `|-|-|` under it, a value's `|` may make up the difference.
- An unpaired backtick earlier in the paragraph pairs with a value's, so write it `` \` ``.

If two files show callouts with one name, say which, as in `@@explain(button.c, period)`. Directives
in backticks, fenced code and `<!-- comments -->` are left alone, as is one written `\@@`.

The exceptions are `@@answer` and `@@solution`. **In fenced code or a comment, each is a mistake,**
wherever it stands on its line, even in backticks there or inside a real answer. Put an answer's two
lines outside the fence or comment: an answer may hold whole ones. In place of a pasted solution, use
an excerpt or an answer. To show the syntax in a handout, write `\@@answer` or `\@@solution`, which
is left as written everywhere, or put it in backticks in ordinary prose.

A fence or a comment that's never closed is a mistake. So is a directive in a fence once a line has
begun to the left of that fence, and a `<!--` after other text that doesn't close in its paragraph.
Two limits remain, and neither gives a warning:
- A directive other than those two is left alone inside a fence, or a comment that begins its line,
  which was closed later than its author meant.
- Code in backticks may be wrapped over several lines. So two stray backticks in one paragraph hide
  any directive between them, unless one begins a line there. If that's an `@@answer` or a
  `@@solution`, as in `x(); // @@answer(q)`, **students get its text.** Give each `@@answer` a line
  of its own.

[example/lab2.md](example/lab2.md) and [button.c](example/code/button.c) make
[lab2.filled.md](example/lab2.filled.md), where `@@excerpt(button.c, toggle)` has become:

```c
button.c
   : ... lines 1-21 skipped ...
22 | int main(void)
23 | {
   : ... lines 24-36 skipped ...
37 |     for (;;) {
   : ... lines 38-39 skipped ...
40 |         if (is_pressed && !was_pressed) {
42 |             PINB = _BV(PB5);  <-- (3)
43 |         }
   : ... lines 44-45 skipped ...
46 |     }
47 | }
```

Line 41 held only the callout's mark. [NOTES.md](NOTES.md) has the finer rules.

## Keeping solutions from students

A *task* is a whole run of secret lines. Lines of only marks don't break it, or count at its ends.

- **The students' edition** is the default. It leaves out the answers. If an excerpt would show any
  line of a task, the whole task becomes a notice: `: ... lines 6-8 are yours to write ...`. A
  `#define` in a task can be quoted only inside an answer.
- **The instructor's edition,** with `--solutions`, keeps the answers and shows solutions like any region.
- **A starter** is one source without its marks, in which every line keeps its number and its ending.
  A task becomes `// Your code here.` (`#` in Python) and empty lines, so it may not compile.

Callouts that students see are numbered first, and keep their numbers in the instructor's edition.
Explain those outside the answers, and explain and mention any other only inside them. A mistake in
either edition refuses both.

## What's proved, and what's tested

The proofs begin once a source has been split into comments, strings, words and `#` lines, and a
handout into prose and directives. That splitting is only tested, and every rule here relies on it.

**Proved,** for every input on which the program doesn't crash:
- **Removing marks.** A file is read in the language that its name gives, and keeps its count of
  lines. Every well-formed mark in a comment is removed. A line loses nothing but its marks and any
  comment that has only marks, and only the blanks beside those change. So a string is never touched.
  What's left keeps its line's indentation. A line is *dropped* only if it's left with nothing, a
  backslash or a star.
- **Regions and callouts.** A mark counts on the line that it's really on. A region has just the
  lines from each `@@begin` or `@@solution` to its `@@end`. A callout is on the first line, from its
  mark on, that has something on it. No two callouts in a file have the same name.
- **Excerpts.** An excerpt shows every line of its regions, and the opening and closing lines of each
  block that was found around them, with the labels and `#if` lines that were found for it. The
  exceptions are dropped lines and, for students, tasks. Any other line that it shows is blank. Lines
  are in order, and each one that wasn't dropped is either shown or covered by a notice.
- **Solutions.** Leaving aside lines of only marks, the tasks have just the lines from each
  `@@solution` to its `@@end`. The students' edition shows no line of a task, and no callout on one.
  Where an excerpt would show such a line, it has a notice for that whole task.
- **Printing.** A line is printed with its real number and its text, less indentation that the whole
  excerpt shares. A blank line may be shown empty. A notice is printed with its real range.
- **Callouts.** Every callout on a shown line has a number of its own, which is the same in both
  editions. It's printed on that line, and wherever the prose explains it or refers to it. A handout
  is filled only if, in both editions, each callout has exactly one `@@explain` and each name in the
  prose fits one callout. That check refuses nothing else.
- **Values.** A quoted value is what follows `#define NAME`, copied from one line of the file. It
  loses its marks and any comment that has only marks, and only the blanks beside those change. It's
  quoted only if just one such `#define` was found, and never to students if that line is in a task.
  It's printed whole, between backticks. The only change is that `|` becomes `\|` on a line that was
  taken for a table's row in that edition. **That guess can be wrong,** and the reader then sees a
  stray backslash or only part of the value.
- **The whole handout.** The output is the handout's prose, with each directive replaced by its own
  excerpt, number or value. An `@@ref`'s number gets a space before it just when it follows a `]`.
  There's no output if a directive was found faulty. Only the edition that was asked for is passed on
  to be saved or printed, and `--check` writes no file.
- **Answers.** The students' edition leaves out everything from each `@@answer` to the next `@@end`.
  With no tasks or answers, the two editions are the same.
- **Starters.** Line endings aside, a starter has a line for each of its source's. A task leaves only
  the "Your code here" comment, on its first line, and a dropped line leaves at most a backslash.
  Every other line is as an excerpt shows it, with its indentation.

**Only tested,** which is where the proofs stop. [REVIEWS.md](REVIEWS.md) has the known bugs in these:
- splitting a source into comments, strings, words and `#` lines, and so where a value begins and ends
- reading a directive's word and names
- that a comment with only marks goes altogether, and that removing one never runs two words or a
  macro's lines together
- refusing a `//` comment that would be left ending with a backslash, and a comment whose removal
  would change a macro
- refusing a solution that takes part of a string, a macro or a comment, and which lines of only
  marks are in a task
- finding the blocks, so that an excerpt's function, loops, conditions and labels are among them
- splitting a handout into prose and directives, and noticing a fence or a comment that was left
  open, an explanation with no words, or answers that are nested or aren't paired
- refusing an `@@answer` or a `@@solution` in a fence or a comment, so that students don't get it
- finding every `#define`, and refusing one with parameters or a backslash after its value
- noticing whether a value is in a table or touches other code, and so how Markdown will show it
- a starter's line endings, how far its prompts are indented, and which lines keep a backslash
- reading the file that an excerpt or a value names, and which extension means which language
- that a sound handout is accepted, and what each mistake says
- that callouts are numbered in the order shown, that all of the common indentation is removed, that
  a blank gap is shown, and that the numbers line up
- writing the output unchanged, and all or nothing, and noticing that a saved one is out of date

The tests compare both editions, and starters, with an independent model. Each handout has several
excerpts of two generated C or Python files, with branches, loops with and without braces, `#if`,
every style of comment, tabs and CR LF, and quotes their `#define`s. They also check the blocks
around each line of 18,000 small programs and the labels in every build of generated switches, try
Markdown's blocks in any order and its fences and comments in lists and quotations, open and close
them anywhere around secrets, feed in jumbled files, fill 500 excerpts from a 100,000-line file,
quote 100,000 values, and show a switch with 30,000 `#ifdef`s. They check that drawn `#` lines mean
the same without their marks, and that each edition's tables depend only on its own text.

**Checked on every run:** the output isn't the handout or a source that it names, and no source is
read from outside the sources folder.
