# excerpts

Fills a Markdown lab handout with marked regions of real C, C++, Arduino and Python files. Each
excerpt has the file's real line numbers, the function and blocks around it, a notice for all that
it skips, and numbered callouts that the prose has to explain.

Build it with `stet release -o out/excerpts`, and then:

    out/excerpts example/lab2.md example/code                         # prints the filled handout
    out/excerpts example/lab2.md example/code -o out/lab2.md          # saves it
    out/excerpts example/lab2.md example/code -o out/lab2.md --check  # fails if that's out of date

The second operand is the folder of source files. Mistakes are listed as `FILE:LINE: message`, and
then nothing is written. The exit code is 1 for mistakes or an out-of-date file, 2 for a wrong
command line or an unreadable handout, and 3 if the output can't be written.

## Marking a source file

| In a comment | What it does |
|-|-|
| `@@begin(NAME)`, `@@end(NAME)` | Marks a region. Regions may overlap, and a name may be used again for a scattered one. A mark beside code includes that line. |
| `@@callout(NAME)` | Marks a point of interest: its own line, or the next one if it stands alone. |

Names have letters, digits, `-` and `_`. A comment with only marks is removed, and any other just
loses its marks. Strings are never touched. If that would leave a `//` comment ending with a
backslash, as in `// SCK __/--\ @@begin(r)`, it's a mistake: put the mark on a line of its own.

## Writing a handout

| In the prose | What it becomes |
|-|-|
| `@@excerpt(FILE, REGION, ...)`, on a line of its own | The regions, with the opening and closing lines of the blocks around them. With no region, the whole file. |
| `@@snippet(FILE, REGION, ...)` | The same, without the blocks around them. |
| `@@explain(NAME) Some words` | `**(1)** Some words`. Each callout that's shown needs exactly one. |
| `@@ref(NAME)` | `(1)`, with a space before it if it comes just after a `]`, so that Markdown doesn't make a link. |
| `@@line(NAME)` | The callout's line number. |

If two files show callouts with one name, say which, as in `@@explain(button.c, period)`. Directives
in backticks, fenced code and `<!-- comments -->` are left alone, as is one written `\@@`.

A fence or a comment that's never closed is a mistake. So is a directive in a fence once a line has
begun to the left of that fence, and a `<!--` after other text that doesn't close in its paragraph.
One limit remains: a directive is still left alone, with no warning, inside a fence, or a comment
that begins its line, which was closed later than its author meant.

[example/lab2.md](example/lab2.md) and [button.c](example/code/button.c) make
[lab2.filled.md](example/lab2.filled.md), where `@@excerpt(button.c, toggle)` has become:

```c
button.c
   : ... lines 1-21 skipped ...
22 | int main(void)
23 | {
   : ... lines 24-36 skipped ...
37 |     for (;;) {
   : ... lines 38-39 skipped ...
40 |         if (is_pressed && !was_pressed) {
42 |             PINB = _BV(PB5);  <-- (3)
43 |         }
   : ... lines 44-45 skipped ...
46 |     }
47 | }
```

Line 41 held only the callout's mark. [NOTES.md](NOTES.md) has the finer rules.

## What's proved, and what's tested

**Proved,** for every input on which the program doesn't crash:
- **Removing marks.** A file is read in the language that its name gives, and keeps its count of
  lines. Given which of its text is comments, every well-formed mark in a comment is removed, and a
  line that has no mark, and no part of a comment with only marks, keeps its bytes. Any other line
  loses only those, and changes only the blanks beside them, so a string is never touched. A line is
  dropped only if it's left with nothing, a backslash or a star.
- **Regions and callouts.** A mark counts on the line that it's really on. A region has just the
  lines from each `@@begin` to its `@@end`. A callout is on the first line, from its mark on, that
  has something on it, and no other in its file has its name.
- **Excerpts.** An excerpt shows every line of the regions that it names, and the opening and closing
  lines of each block that was found around them, apart from dropped lines. Anything else that it
  shows is blank. Rows are in order, and every line that wasn't dropped is shown or is inside a skip
  notice.
- **Printing.** A row is printed with its line's real number and its text, less one shared run of
  spaces and tabs, though a blank line may be shown empty. A notice is printed with its real range.
- **Callouts.** Every callout on a shown line has a number of its own, which is printed on that row
  and wherever the prose explains it or refers to it. A handout is filled only if each has exactly
  one `@@explain` and each name in the prose fits one callout, and that check refuses nothing else.
- **The whole handout.** Given the prose and the directives that were found in it, the output is
  that prose, with each directive replaced by its own excerpt or number. An `@@ref`'s number gets a
  space before it just when it follows a `]`. There's no output if a directive was found faulty.
  Only that output is passed on to be saved or printed, and `--check` writes no file.

**Only tested,** which is where the proofs stop:
- telling comments from strings, and reading a directive's word and names
- that a comment with only marks goes altogether, and that removing one never runs two words or a
  macro's lines together
- refusing a `//` comment that would be left ending with a backslash
- finding the blocks, so that an excerpt's function, loops, conditions and labels are among them
- splitting a handout into prose and directives, and noticing a fence or a comment that was left
  open, or an explanation with no words
- reading the file that an excerpt names, and which extension means which language
- that a sound handout is accepted, and what each mistake says
- that callouts are numbered in the order shown, that all of the common indentation is removed, that
  a blank gap is shown, and that the numbers line up
- writing the output unchanged, and all or nothing, and noticing that a saved one is out of date

The tests compare whole handouts with an independent model. Each has several excerpts of two
generated C or Python files, with branches, loops with and without braces, `#if`, every style of
comment, tabs and CR LF. They also check the blocks around each line of 16,000 small programs and
the labels of generated switches, try Markdown's blocks in any order and its fences and comments in
lists and quotations, feed in jumbled files, and fill 500 excerpts from a 100,000-line file.

**Checked on every run:** the output isn't the handout or a source that it names, and no source is
read from outside the sources folder.
