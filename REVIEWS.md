# Reviews

Of the bugs below, **3, 5 and 6 are still open,** and 1, 2 and 4 have been fixed. Two of the gaps have
been closed too: a solution that's pasted into a fence is refused, and a value loses its marks.

## 2027-01-09, of c342323

### What was tried
All of it ran through the built tool. Markdown was rendered by rustdoc, and not by GitHub itself.
- **Values:** 28,607 from 838 system headers agreed with gcc. Each header's starter was the header.
- **Python:** in 494 files of its library, marked statements were shown under the functions, classes,
  loops and conditions that Python's own parser gives, and each starter parsed as its source did.
- **Handouts:** 2,000 drawn from lists, quotations, tables, fences, comments and answers leaked no
  answer and left no directive unfilled. Without values, they filled as they did before the ticket.
  About 30, all with blocks that touch, rendered a value wrongly. The shortest were read, and were
  the handout's own fault or rustdoc's way with tables.
- **Odd sources:** 8,000 jumbled files caused no panic. Empty files, byte-order marks and CR LF work.
- **Files:** links out of the sources folder, and an `-o` that's an input by another name, are refused.
- **Size:** 50,000 values, 5,000 callouts, 20,000 `else if`s and a 200,000-line table each took under
  a second.

### Bugs, worst first
In each of these, the program exits 0 with no warning.

#### 1. A value with a `|` is misquoted just after a table, or after an answer in one
x.c has `#define MASK (A | B)`. The right answer is that the reader sees `(A | B)`, since "a quoted
value is the one in the source file, character for character" (the ticket, and rule 10 in NOTES.md).

**After a table in an answer,** students get ``The mask is `(A \| B)`.`` Their edition has no table,
so they see the backslash.

    Which bits are set?
    @@answer(q)
    | Bit | Why |
    |-|-|
    | 4 | LED |
    @@end(q)
    The mask is @@value(x.c, MASK).

**After an answer that has a blank line,** students get the row ``| PORTB | `(A | B)` |``. In their
edition that's still the table, so the cell ends at the `|`, and the rest of the value is lost.

    | Register | Value |
    |-|-|
    @@answer(q)
    | DDRB | 0 |

    It resets to 0.
    @@end(q)
    | PORTB | @@value(x.c, MASK) |

**After a table in a list,** both editions get `(A \| B)`. The last line is a paragraph outside the
list, so the backslash shows.

    1. Fill in:

       | a | b |
       |-|-|
    The mask is @@value(x.c, MASK).

#### 2. A two-line comment of only marks cuts a macro short

    #define BLINK() do { /* @@begin(r)
           @@callout(a) */ \
        toggle(); \
    } while (0) /* @@end(r) */

gcc accepts this file, and it has no task, so its starter should compile and define the same macro.
Its excerpt should read as that macro too. In both, line 1 is `#define BLINK() do {` with no backslash,
so the macro ends there, and gcc refuses the starter.

With the two lines `#define A 1 /* @@callout(a)` and ` */ + 2`, the starter likewise has `#define A 1`,
and `+ 2` on a line of its own.

#### 3. In C, a variable named `private` can put code under the wrong `case`
This is rare. The handout is `@@excerpt(x.c, r)`.

    void f(struct dev *private, int s) {
      switch (s) {
      case 1:
        a(); // @@begin(r) @@end(r)
        break;
      case 2:
        private->on = s ? 1 : 0;
        c(); // @@begin(r) @@end(r)
      }
    }

`c();` should be shown under `case 2:`, as NOTES.md says, and as it is if the variable is named `p`.
The excerpt skips `case 2:` and shows line 7 in its place, so `c();` seems to be part of `case 1:`.

### For the owner to decide
README.md, NOTES.md or the ticket allows each of these. Each was tried, and none gives a warning.

**Students can get a secret:**
- Two stray backticks in a paragraph hide an `x(); // @@answer(q)` and its `@@end` between them, so
  the answer is printed. The ticket keeps this as a rule.
- Marks that follow a lone apostrophe aren't marks. With `Don't // @@solution(s)` and
  `that's all // @@end(s)`, as in notes under `#if 0`, the solution is printed.
- If both ends are mistyped, the secret is printed as ordinary text. That happens with `@@answer1` and
  `@@end1`, with `@answer(q)` and `@end(q)`, and with `// @@ solution(s)` and `// @@ end(s)`.

**A reader can get a wrong or missing value, and `--check` won't notice:**
- An unpaired backtick earlier in the paragraph garbles a value. In
  ``Press ` and wait @@value(x.c, P) ms.``, the value `(2*N*3)` is rendered as `(2N3)`, with the N in
  italics. NOTES.md gives this limit, but README.md doesn't.
- Backticks mean nothing in an HTML block, such as a `<td>`, or `<details>` with no blank line after
  it. So `(1<<PB5)` goes into the page unescaped there, where `<PB5)` begins a tag.
- A value is left as `@@value(…)` between two table cells that each hold one backtick, and after a
  fence that was left open until a later one closed it.
- A `#define N 20` under `#if 0` is quoted as `20`, though the program now has `const int N = 30;`.
- A mark inside a value is printed, as in `(1 /* @@callout(a) */ + 2)`.

The other two open questions in NOTES.md, on values in solutions and on tables, also still stand.

## 2027-01-09, of b459489
This is a second look at the same code, so the three bugs above still stand.

### What was tried
All of it ran through the built tool. Markdown was rendered by Go's rsc.io/markdown, and not by GitHub.
- **C and C++ blocks:** 172,835 lines from 6,090 real files were each excerpted, and compared with
  the blocks that their indentation suggests. Ten blocks seemed to be missing, but each was odd
  indentation or an `if` in a macro's arguments. The bugs below came from cases written by hand.
- **Removing marks:** 1,468 real files got up to 200 callouts each, in code, comments and macros.
  Blanks aside, gcc read each starter as it read its source.
- **Real Markdown:** 273 documents came through unchanged, but for six that were refused for a word
  such as `@@toStringTag`. Of 110,224 values put in them, leaving aside lines with HTML, link labels,
  images or indented code, nine weren't rendered as code. Those looked at were after a stray backtick,
  in a `<style>`, or on a fence's opening line.
- **Secrets:** 5,300 answers put anywhere in those documents were each removed exactly, or refused.
  A small handout and source, cut short at every byte, leaked nothing.
- **The command:** piping it into itself, `>>` onto the handout, a full disk, a named pipe as a source,
  links within the sources folder, and saving over a private file all did as they should.
- **Size:** 3,000 `#ifdef`s in one switch, table or `else` chain, a 5 MB line, a 20 MB image, and
  50,000 answers or solutions each took under a second.

### Bugs, worst first
All three show code with the wrong lines around it, and none loses data or gives away a secret. In
each, the handout is `@@excerpt(FILE, r)`, and the program exits 0 with no warning.

#### 4. A label in an `#ifdef` with no `#else` replaces the label above it

    class Led {
    private:
    #ifdef UNIT_TEST
    public:
    #endif
      int pin; // @@begin(r) @@end(r)
    };

`pin` is private in an ordinary build, so `private:` should be shown too. NOTES.md says that code
after an `#endif` is shown with each branch's label, and both are shown if an empty `#else` is added.
The excerpt skips `private:` and the `#ifdef`, so students read that `pin` is public:

    1 | class Led {
      : ... lines 2-3 skipped ...
    4 | public:
      : ... line 5 skipped ...
    6 |   int pin;
    7 | };

A switch does the same. Here `reboot();` is shown under `case 2:` alone, which an ordinary build
doesn't have:

    void f(int s) {
      switch (s) {
      case 1:
        save();
    #ifdef LEGACY
      case 2:
    #endif
        reboot(); // @@begin(r) @@end(r)
      }
    }

#### 5. A `case` is missed after an `if` whose body is a macro with no semicolon
This is rare.

    #define LOG(x) puts(x);
    void f(int s, int verbose) {
      switch (s) {
      case 1:
        if (verbose) LOG("one")
      case 2:
        a();
        b(); // @@begin(r) @@end(r)
      }
    }

`b();` should be shown under `case 2:`, as it is without the `if (verbose)`. The excerpt shows it
under `case 1:`, and skips lines 5-7.

#### 6. Code under `#if 0` loses a function or a loop that closes after the `#endif`
This is rare too.

    #if 0
    void wait(void) {
      poll(); // @@begin(r) @@end(r)
    #else
    void wait(int ms) {
      nap(ms);
    #endif
    }

Lines 2 and 8 should be shown, by rule 5 in NOTES.md, as they are with `#ifdef POLL` on line 1. The
excerpt has only `#if 0`, `poll();`, `#else` and `#endif`, with no function. A `while (!ready()) {`
that's opened in the same way is skipped too.

### For the owner to decide
The spec, README.md or NOTES.md allows each of these. Each was tried, and none gives a warning.
- **Students get a solution that's pasted into a handout's fence,** between its `// @@solution(s)`
  and `// @@end(s)`. An `@@answer` there is refused, so an author may expect this to be.
- **Students get a Python solution that's been turned off with `"""`,** since its marks are then in a
  string. It's in the starter, marks and all.
- `--starter a.c code -o code/b.c` overwrites b.c and its solutions. Only the run's own inputs are safe.
- A value in indented code shows its backticks, as in ``screen /dev/ttyACM0 `9600` ``, which a shell
  would run as a command. In a fence it's left alone, so a command in a code block can't quote one.
- An excerpt just under `<details><summary>Hint</summary>`, with no blank line between, is read as
  HTML, where `<avr/io.h>` is a tag.
- `@@explain(a)Starts it.`, with no space, is rendered as `**(1)**Starts it.`, stars and all.
