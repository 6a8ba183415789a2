# Reviews

## 2027-01-09, of c342323

### What was tried
All of it ran through the built tool. Markdown was rendered by rustdoc, and not by GitHub itself.
- **Values:** 28,607 from 838 system headers agreed with gcc. Each header's starter was the header.
- **Python:** in 494 files of its library, marked statements were shown under the functions, classes,
  loops and conditions that Python's own parser gives, and each starter parsed as its source did.
- **Handouts:** 2,000 drawn from lists, quotations, tables, fences, comments and answers leaked no
  answer and left no directive unfilled. Without values, they filled as they did before the ticket.
  About 30, all with blocks that touch, rendered a value wrongly. The shortest were read, and were
  the handout's own fault or rustdoc's way with tables.
- **Odd sources:** 8,000 jumbled files caused no panic. Empty files, byte-order marks and CR LF work.
- **Files:** links out of the sources folder, and an `-o` that's an input by another name, are refused.
- **Size:** 50,000 values, 5,000 callouts, 20,000 `else if`s and a 200,000-line table each took under
  a second.

### Bugs, worst first
In each of these, the program exits 0 with no warning.

#### 1. A value with a `|` is misquoted just after a table, or after an answer in one
x.c has `#define MASK (A | B)`. The right answer is that the reader sees `(A | B)`, since "a quoted
value is the one in the source file, character for character" (the ticket, and rule 10 in NOTES.md).

**After a table in an answer,** students get ``The mask is `(A \| B)`.`` Their edition has no table,
so they see the backslash.

    Which bits are set?
    @@answer(q)
    | Bit | Why |
    |-|-|
    | 4 | LED |
    @@end(q)
    The mask is @@value(x.c, MASK).

**After an answer that has a blank line,** students get the row ``| PORTB | `(A | B)` |``. In their
edition that's still the table, so the cell ends at the `|`, and the rest of the value is lost.

    | Register | Value |
    |-|-|
    @@answer(q)
    | DDRB | 0 |

    It resets to 0.
    @@end(q)
    | PORTB | @@value(x.c, MASK) |

**After a table in a list,** both editions get `(A \| B)`. The last line is a paragraph outside the
list, so the backslash shows.

    1. Fill in:

       | a | b |
       |-|-|
    The mask is @@value(x.c, MASK).

#### 2. A two-line comment of only marks cuts a macro short

    #define BLINK() do { /* @@begin(r)
           @@callout(a) */ \
        toggle(); \
    } while (0) /* @@end(r) */

gcc accepts this file, and it has no task, so its starter should compile and define the same macro.
Its excerpt should read as that macro too. In both, line 1 is `#define BLINK() do {` with no backslash,
so the macro ends there, and gcc refuses the starter.

With the two lines `#define A 1 /* @@callout(a)` and ` */ + 2`, the starter likewise has `#define A 1`,
and `+ 2` on a line of its own.

#### 3. In C, a variable named `private` can put code under the wrong `case`
This is rare. The handout is `@@excerpt(x.c, r)`.

    void f(struct dev *private, int s) {
      switch (s) {
      case 1:
        a(); // @@begin(r) @@end(r)
        break;
      case 2:
        private->on = s ? 1 : 0;
        c(); // @@begin(r) @@end(r)
      }
    }

`c();` should be shown under `case 2:`, as NOTES.md says, and as it is if the variable is named `p`.
The excerpt skips `case 2:` and shows line 7 in its place, so `c();` seems to be part of `case 1:`.

### For the owner to decide
README.md, NOTES.md or the ticket allows each of these. Each was tried, and none gives a warning.

**Students can get a secret:**
- Two stray backticks in a paragraph hide an `x(); // @@answer(q)` and its `@@end` between them, so
  the answer is printed. The ticket keeps this as a rule.
- Marks that follow a lone apostrophe aren't marks. With `Don't // @@solution(s)` and
  `that's all // @@end(s)`, as in notes under `#if 0`, the solution is printed.
- If both ends are mistyped, the secret is printed as ordinary text. That happens with `@@answer1` and
  `@@end1`, with `@answer(q)` and `@end(q)`, and with `// @@ solution(s)` and `// @@ end(s)`.

**A reader can get a wrong or missing value, and `--check` won't notice:**
- An unpaired backtick earlier in the paragraph garbles a value. In
  ``Press ` and wait @@value(x.c, P) ms.``, the value `(2*N*3)` is rendered as `(2N3)`, with the N in
  italics. NOTES.md gives this limit, but README.md doesn't.
- Backticks mean nothing in an HTML block, such as a `<td>`, or `<details>` with no blank line after
  it. So `(1<<PB5)` goes into the page unescaped there, where `<PB5)` begins a tag.
- A value is left as `@@value(…)` between two table cells that each hold one backtick, and after a
  fence that was left open until a later one closed it.
- A `#define N 20` under `#if 0` is quoted as `20`, though the program now has `const int N = 30;`.
- A mark inside a value is printed, as in `(1 /* @@callout(a) */ + 2)`.

The other two open questions in NOTES.md, on values in solutions and on tables, also still stand.
