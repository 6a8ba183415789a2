# excerpts

Fills a Markdown lab handout with marked regions of real C, C++, Arduino and Python files. Each
excerpt has the file's real line numbers, the function and blocks around it, a notice for all that
it skips, and numbered callouts that the prose has to explain.

Build it with `stet release -o out/excerpts`, and then:

    out/excerpts example/lab2.md example/code                         # prints the filled handout
    out/excerpts example/lab2.md example/code -o out/lab2.md          # saves it
    out/excerpts example/lab2.md example/code -o out/lab2.md --check  # fails if that's out of date

The second operand is the folder of source files. Mistakes are listed as `FILE:LINE: message`, and
then nothing is written. The exit code is 1 for mistakes or an out-of-date file, 2 for a wrong
command line or an unreadable handout, and 3 if the output can't be written.

## Marking a source file

| In a comment | What it does |
|-|-|
| `@@begin(NAME)`, `@@end(NAME)` | Marks a region. Regions may overlap, and a name may be used again for a scattered one. A mark beside code includes that line. |
| `@@callout(NAME)` | Marks a point of interest: its own line, or the next one if it stands alone. |

Names have letters, digits, `-` and `_`. A comment with only marks is removed, and any other just
loses its marks. Strings are never touched.

## Writing a handout

| In the prose | What it becomes |
|-|-|
| `@@excerpt(FILE, REGION, ...)`, on a line of its own | The regions, with the opening and closing lines of the blocks around them. With no region, the whole file. |
| `@@snippet(FILE, REGION, ...)` | The same, without the blocks around them. |
| `@@explain(NAME) Some words` | `**(1)** Some words`. Each callout that's shown needs exactly one. |
| `@@ref(NAME)` | `(1)` |
| `@@line(NAME)` | The callout's line number. |

If two files show callouts with one name, say which, as in `@@explain(button.c, period)`. Directives
in backticks, fenced code and `<!-- comments -->` are left alone, as is one written `\@@`.

[example/lab2.md](example/lab2.md) and [button.c](example/code/button.c) make
[lab2.filled.md](example/lab2.filled.md), where `@@excerpt(button.c, toggle)` has become:

```c
button.c
   : ... lines 1-21 skipped ...
22 | int main(void)
23 | {
   : ... lines 24-36 skipped ...
37 |     for (;;) {
   : ... lines 38-39 skipped ...
40 |         if (is_pressed && !was_pressed) {
42 |             PINB = _BV(PB5);  <-- (3)
43 |         }
   : ... lines 44-45 skipped ...
46 |     }
47 | }
```

Line 41 held only the callout's mark. [NOTES.md](NOTES.md) has the finer rules.

## What's proved, and what's tested

**Proved,** for every input on which the program doesn't crash:
- Given a file's lines with their marks removed, each row of an excerpt is the line that its number
  says, less one shared run of spaces and tabs, though a blank line may be shown empty. Rows are in
  order, and every line that held more than marks is either shown or inside a skip notice.
- The lines chosen are those of the regions, the opening and closing lines of each block that was
  found around them, and otherwise only blank lines or lines that held only marks.
- Among the callouts and directives that were found, no callout has two numbers, and the check of
  the prose passes exactly when each callout has one explanation and each name fits one callout.
- Only the text from a successful fill is written, and `--check` writes no file.

**Only tested:** telling comments from strings, removing marks, finding regions, blocks and
directives, passing each step's answer to the next, printing the rows and numbers, and saving the
output all or nothing. The tests compare whole excerpts with an independent model on generated C and
Python, feed in jumbled files, and fill 500 excerpts from a 100,000-line file.

**Checked on every run:** the output isn't the handout or a source that it names, and no source is
read from outside the sources folder.
