# excerpts

This command keeps a lab handout in step with a course's example programs. You mark regions in the
comments of your C, C++, Arduino or Python files, and name them in a Markdown handout. The command
fills the handout with that code, under its real line numbers and with numbered callouts that the
prose has to explain. From the same files, it makes an edition for students, an edition for
instructors, and starter code without the solutions.

## A first example

The source file [example/code/blink.c](example/code/blink.c) marks a region named `blink` and a
callout named `toggle`:

```c
#include "board.h"
#define PAUSE_MS 500

int main(void)
{
    led_init();
    for (;;) {
        // @@begin(blink)
        led_toggle();  // @@callout(toggle)
        delay_ms(PAUSE_MS);
        // @@end(blink)
    }
}
```

The handout [example/lab1.md](example/lab1.md) asks for that region, explains the callout and quotes
a constant:

```markdown
The main loop blinks the LED.

@@excerpt(blink.c, blink)

@@explain(toggle) This flips the LED, every @@value(blink.c, PAUSE_MS) ms.
```

From the top of this project, build the command, and give it the handout and the folder of sources:

    stet release -o out/excerpts
    out/excerpts example/lab1.md example/code

It prints the filled handout:

````markdown
The main loop blinks the LED.

```c
blink.c
   : ... lines 1-3 skipped ...
 4 | int main(void)
 5 | {
   : ... line 6 skipped ...
 7 |     for (;;) {
 9 |         led_toggle();  <-- (1)
10 |         delay_ms(PAUSE_MS);
12 |     }
13 | }
```

**(1)** This flips the LED, every `500` ms.
````

The function and the loop around the region are shown too, and each stretch that's skipped gets a
notice. Lines 8 and 11 held only marks, so they're *dropped*, with no notice. For a longer example,
see [example/lab2.md](example/lab2.md), which becomes [lab2.filled.md](example/lab2.filled.md).

## Keeping solutions from students

A region that opens with `@@solution` is secret, as in [example/code/adc.c](example/code/adc.c):

```c
int adc_read(void)
{
    // @@solution(convert)
    adc_start();
    while (adc_is_busy()) {}
    // @@end(convert)
    return adc_result();
}
```

So is an `@@answer` in the prose, as in [example/lab3.md](example/lab3.md):

```markdown
Finish this function. Why does it have to wait?

@@excerpt(adc.c)
@@answer(why)

The result isn't ready until the conversion ends.
@@end(why)
```

**The students' edition** is the default, so `out/excerpts example/lab3.md example/code` prints:

````markdown
Finish this function. Why does it have to wait?

```c
adc.c
1 | int adc_read(void)
2 | {
  : ... lines 4-5 are yours to write ...
7 |     return adc_result();
8 | }
```
````

**The instructor's edition** keeps the answers, and shows a solution like any other region.
`out/excerpts example/lab3.md example/code --solutions` prints:

````markdown
Finish this function. Why does it have to wait?

```c
adc.c
1 | int adc_read(void)
2 | {
4 |     adc_start();
5 |     while (adc_is_busy()) {}
7 |     return adc_result();
8 | }
```

The result isn't ready until the conversion ends.
````

**A starter** is one source without its marks or solutions, in which every line keeps its number and
its ending. `out/excerpts --starter adc.c example/code` prints:

```c
int adc_read(void)
{

    // Your code here.


    return adc_result();
}
```

A *task* is a whole run of secret lines. Lines of only marks don't break it, or count at its ends.
If an excerpt would show students any line of a task, the whole task becomes one notice. In a
starter, a task becomes that comment (with `#` in Python) and empty lines, so it may not compile.

Callouts that students see are numbered first, and keep their numbers in the instructor's edition.
Explain those outside the answers, and explain and mention any other only inside them. A `#define`
in a task can also be quoted only inside an answer. A mistake in either edition refuses both.

## Saving and checking

Add `-o FILE` to save either edition or a starter, in place of printing it. Add `--check` as well to
write nothing, and fail if that file is out of date:

    out/excerpts example/lab1.md example/code -o out/lab1.md
    out/excerpts example/lab1.md example/code -o out/lab1.md --check

Mistakes are listed as `FILE:LINE: message`, and then nothing is written. The exit code is 1 for
mistakes or an out-of-date file, and 3 if the output can't be written. It's 2 for a wrong command
line, an unreadable handout, or a starter's source that's unreadable or of another kind.

## Marking a source file

| In a comment | What it does |
|-|-|
| `@@begin(NAME)`, `@@end(NAME)` | These mark a region. Regions may overlap, and a name may be used again for a scattered one. A mark beside code includes that line. |
| `@@solution(NAME)`, `@@end(NAME)` | These mark a region whose lines are secret. It can't take only some lines of a string, a macro, or a comment that has words. |
| `@@callout(NAME)` | This marks a point of interest, on its own line, or on the next one if it stands alone. |

Names have letters, digits, `-` and `_`. A comment with only marks is removed, and any other just
loses its marks. Strings are never touched.

In three cases, removing marks would change the code, so the source is refused, even where no excerpt
shows that part:
- A `//` comment can't be left ending with a backslash, as in `// SCK __/--\ @@begin(r)`. Put the
  mark on a line of its own.
- A comment of only marks can't cut a macro or another `#` line short. Keep that comment on one line.
- Such a comment can't be all that parts two tokens of a `#` line which a backslash would then run
  together. Put a space before that backslash.

## Writing a handout

| In the prose | What it becomes |
|-|-|
| `@@excerpt(FILE, REGION, ...)`, on a line of its own | It shows the regions, with the opening and closing lines of the blocks around them. With no region, it shows the whole file. |
| `@@snippet(FILE, REGION, ...)` | It shows the same, without the blocks around them. |
| `@@explain(NAME) Some words` | It becomes `**(1)** Some words`. Each callout that's shown needs exactly one. |
| `@@ref(NAME)` | It becomes `(1)`, with a space before it if it comes just after a `]`, so that Markdown doesn't make a link. |
| `@@line(NAME)` | It becomes the callout's line number. |
| `@@value(FILE, NAME)` | It becomes the value of that file's `#define NAME`, as code. No excerpt has to show it. |
| `@@answer(NAME)`, `@@end(NAME)`, each on a line of its own | These two lines go. The lines between them, which may hold directives, are only for instructors. Answers don't nest. |

If two files show callouts with one name, say which, as in `@@explain(button.c, period)`.

A value is what follows the name, without the blanks and comments at its ends, and isn't worked out.
It loses its marks just as its line does in an excerpt. It's a mistake if the file has no such
`#define`, or more than one, even under `#if`. So is quoting one that has parameters, has no value or
goes on to another line.

In a table, a value's `|` is written `\|`, which GitHub's Markdown shows as `|`. Tables are found in
each edition's own text, so the two editions may write a value differently. A table in a list item
ends at a line that begins to the left of that item's text.

Directives in backticks, fenced code and `<!-- comments -->` are left alone, as is one written `\@@`.
The exceptions are `@@answer` and `@@solution`. **In fenced code or a comment, each is a mistake,**
wherever it stands on its line, even in backticks there or inside a real answer. Put an answer's two
lines outside the fence or comment, since an answer may hold whole ones. In place of a pasted
solution, use an excerpt or an answer. To show the syntax in a handout, write `\@@answer` or
`\@@solution`, which is left as written everywhere, or put it in backticks in ordinary prose.

A fence or a comment that's never closed is a mistake. So is a directive in a fence once a line has
begun to the left of that fence, and a `<!--` after other text that doesn't close in its paragraph.

[NOTES.md](NOTES.md) has the finer rules.

## Limits

The command gives no warning for any of these.

**Students can get a secret.**
- They get it if both of its marks are mistyped, as in `@@answer1`, `@answer(q)` or `@@ solution(s)`.
- They get it if both of its marks follow a lone apostrophe, as in `Don't // @@solution(s)`, or are
  in a Python `"""` string. No mark in those places is in a comment, so it's printed as it stands.
- Code in backticks may be wrapped over several lines. So two stray backticks in one paragraph hide
  any directive between them, unless one begins a line there. If that's an `@@answer` or a
  `@@solution`, as in `x(); // @@answer(q)`, students get its text. Give each `@@answer` a line of
  its own.

**A file can be lost.** `-o` can overwrite a source that the run doesn't read.

**An excerpt can show the wrong code.**
- A C variable named `private`, in a statement with `? :`, can hide the `case` above it. So can
  `if (x) MACRO(…)` with no semicolon.
- Code under `#if 0` loses a function or a loop that closes after the `#endif`.
- `#define A \ // @@begin(r)` is shown as `#define A \`, which takes in the next line. A starter has
  it that way too.

**A directive can be left unfilled.**
- A directive other than `@@answer` and `@@solution` is left alone inside a fence, or a comment that
  begins its line, which was closed later than its author meant.
- A `@@value` between two table cells that each hold one backtick is left as it's written.

**A value can be wrong.**
- A `#define` under `#if 0` is quoted like any other.
- An unpaired backtick earlier in the paragraph pairs with a value's, so write it `` \` ``.
- Inside an HTML block, or indented code, a value isn't shown as code at all.
- A renderer that reads tables differently from GitHub may show the backslash of a `\|`, or cut the
  value short.
- A line under a table counts as a row however far it's indented, and a list item with nothing in it
  goes on past a blank line.
- If a header has fewer cells than the `|-|-|` under it, a value's `|` may make up the difference.

**Markdown can misread the result.**
- HTML other than a comment is taken for ordinary text, so a line such as `</details>` doesn't end a
  table or a list. Leave a blank line on each side of it. An excerpt also needs a blank line after
  HTML, or it's read as more of that.
- `@@explain(NAME)` needs a space after it, or the stars around its number are shown.

## What's proved, and what's tested

A rule that's proved holds for every input on which the program doesn't crash. A rule that's only
tested has held for the inputs that were tried. `stet prove --thorough` checks the proofs, and
`stet test --thorough --scripts` runs the tests.

### Proved

The proofs begin once a source has been split into comments, strings, words and `#` lines, and a
handout into prose and directives. That splitting is only tested, and every rule here relies on it.

- **Removing marks.** A file is read in the language that its name gives, and keeps its count of
  lines. Every well-formed mark in a comment is removed. A line loses nothing but its marks and any
  comment that has only marks, and only the blanks beside those change. So a string is never touched.
  What's left keeps its line's indentation. A line is dropped only if it's left with nothing, a
  backslash or a star.
- **Regions and callouts.** A mark counts on the line that it's really on. A region has just the
  lines from each `@@begin` or `@@solution` to its `@@end`. A callout is on the first line, from its
  mark on, that has something on it. No two callouts in a file have the same name.
- **Excerpts.** An excerpt shows every line of its regions, and the opening and closing lines of each
  block that was found around them, with the labels and `#if` lines that were found for it. The
  exceptions are dropped lines and, for students, tasks. Any other line that it shows is blank. Lines
  are in order, and each one that wasn't dropped is either shown or covered by a notice.
- **Solutions.** Leaving aside lines of only marks, the tasks have just the lines from each
  `@@solution` to its `@@end`. The students' edition shows no line of a task, and no callout on one.
  Where an excerpt would show such a line, it has a notice for that whole task.
- **Printing.** A line is printed with its real number and its text, less indentation that the whole
  excerpt shares. A blank line may be shown empty. A notice is printed with its real range.
- **Callouts.** Every callout on a shown line has a number of its own, which is the same in both
  editions. It's printed on that line, and wherever the prose explains it or refers to it. A handout
  is filled only if, in both editions, each callout has exactly one `@@explain` and each name in the
  prose fits one callout. That check refuses nothing else.
- **Values.** A quoted value is what follows `#define NAME`, copied from one line of the file. It
  loses its marks and any comment that has only marks, and only the blanks beside those change. It's
  quoted only if just one such `#define` was found, and never to students if that line is in a task.
  It's printed whole, between backticks. The only change is that `|` becomes `\|` on a line that was
  taken for a table's row in that edition. **That guess can be wrong,** and the reader then sees a
  stray backslash or only part of the value.
- **The whole handout.** The output is the handout's prose, with each directive replaced by its own
  excerpt, number or value. An `@@ref`'s number gets a space before it just when it follows a `]`.
  There's no output if a directive was found faulty. Only the edition that was asked for is passed on
  to be saved or printed, and `--check` writes no file.
- **Answers.** The students' edition leaves out everything from each `@@answer` to the next `@@end`.
  With no tasks or answers, the two editions are the same.
- **Starters.** Line endings aside, a starter has a line for each of its source's. A task leaves only
  the "Your code here" comment, on its first line, and a dropped line leaves at most a backslash.
  Every other line is as an excerpt shows it, with its indentation.

### Only tested

- **Reading a source.** Tests check the splitting into comments, strings, words and `#` lines, the
  reading of a mark's word and name, and which extension means which language.
- **Removing marks.** Tests check that a comment with only marks goes altogether, and that removing
  one never runs two words or a macro's lines together. They also check that a source is refused if
  a `//` comment would be left ending with a backslash, or a macro would change.
- **Finding the blocks.** Tests check that an excerpt's function, loops, conditions and labels are
  among the blocks that are found.
- **Solutions and starters.** Tests check that a solution can't take part of a string, a macro or a
  comment, and which lines of only marks are in a task. They also check a starter's line endings,
  how far its prompts are indented, and which lines keep a backslash.
- **Reading a handout.** Tests check the splitting into prose and directives, and the reading of a
  directive's word and names. They check that the command notices a fence or a comment that was left
  open, an explanation with no words, and answers that are nested or aren't paired.
- **Secrets in a fence or a comment.** Tests check that an `@@answer` or a `@@solution` there is
  refused, so that students don't get it.
- **Values.** Tests check that every `#define` is found, where its value begins and ends, and that
  one with parameters or a backslash after its value is refused. They also check whether a value is
  in a table or touches other code, which decides how Markdown will show it.
- **Layout.** Tests check that callouts are numbered in the order shown, that all of the common
  indentation is removed, that a blank gap is shown, and that the numbers line up.
- **The command.** Tests check that a sound handout is accepted, what each mistake says, and that the
  file that's read is the one that was named. They check that the output is written unchanged, and
  all or nothing, and that a saved one is noticed when it's out of date.

The tests compare both editions, and starters, with an independent model. Each handout has several
excerpts of two generated C or Python files, with branches, loops with and without braces, `#if`,
every style of comment, tabs and CR LF, and quotes their `#define`s.

Other tests check the blocks around each line of 18,000 small programs, the labels in every build of
generated switches, and that generated `#` lines mean the same without their marks. They try
Markdown's blocks in any order, open and close fences and comments anywhere around secrets, check
that each edition's tables depend only on its own text, and feed in jumbled files.

Scripts run the built command on this page's examples. They also fill 500 excerpts from a
100,000-line file, quote 100,000 values, and show a switch with 30,000 `#ifdef`s.

### Checked on every run

The command checks that the output isn't the handout or a source that it names, and that no source is
read from outside the sources folder.
