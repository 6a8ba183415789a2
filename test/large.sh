#!/bin/sh
# Runs the built program on inputs far larger than any course has: both editions and a starter of a
# 100,000-line file, 5,000 refused answers, 100,000 values in a table, and 30,000 optional cases.
set -eu

# 500 excerpts of the file show 5,000 callouts.
awk 'BEGIN {
  for (f = 0; f < 5000; f++) {
    printf "void f%d(void) {\n", f
    for (i = 0; i < 15; i++) printf "  puts(\"// @@end(r%d)\");\n", f % 500
    printf "  // @@begin(r%d)\n  step(%d); // @@callout(c%d)\n  // @@end(r%d)\n}\n", f % 500, f, f, f % 500
  }
}' > big.c
awk 'BEGIN {
  for (r = 0; r < 500; r++) printf "@@excerpt(big.c, r%d)\n\n", r
  for (f = 0; f < 5000; f++) printf "- @@explain(c%d) On line @@line(c%d).\n", f, f
}' > lab.md

"$PROGRAM" lab.md . --out filled.md
test "$(grep -c -- '<-- (' filled.md)" = 5000
test "$(grep -c '| void f' filled.md)" = 5000
grep -qxF ' 99998 |   step(4999);  <-- (5000)' filled.md
grep -qxF -- '- **(5000)** On line 99998.' filled.md

# Each step becomes a solution, and each explanation an answer.
sed 's/@@begin/@@solution/' big.c > solved.c
awk '/@@explain/ { print "@@answer(a)"; print; print "@@end(a)"; next } 1' lab.md |
  sed 's/big\.c/solved.c/' > key.md

"$PROGRAM" key.md . --solutions | sed 's/^solved\.c$/big.c/' | cmp - filled.md
"$PROGRAM" key.md . --out students.md
test "$(grep -c 'is yours to write' students.md)" = 5000
test "$(grep -c -e 'step(' -e 'On line' students.md)" = 0

# Each answer is commented out, and each is reported.
sed 's/^@@answer/<!-- &/; s/^@@end.*/& -->/' key.md > hidden.md
code=0
"$PROGRAM" hidden.md . --out leaked.md 2> errors || code=$?
test "$code" = 1
test ! -e leaked.md
test "$(grep -c 'outside the fence or comment' errors)" = 5000
grep -q '^hidden.md:15998: ' errors

"$PROGRAM" --starter solved.c . --out starter.c
test "$(wc -l < starter.c)" -eq 100000
test "$(grep -c 'step(' starter.c)" = 0
test "$(sed -n 99998p starter.c)" = '  // Your code here.'

# A table quotes each of 100,000 values.
awk 'BEGIN { for (v = 0; v < 100000; v++) printf "#define V%d (%d | 1) // why\n", v, v }' > pins.h
awk 'BEGIN {
  print "| Value |"
  print "|-|"
  for (v = 0; v < 100000; v++) printf "| @@value(pins.h, V%d) |\n", v
}' > table.md

"$PROGRAM" table.md . --out values.md
test "$(grep -c '^| `([0-9]* \\| 1)` |$' values.md)" = 100000
test "$(tail -n 1 values.md)" = '| `(99999 \| 1)` |'

# So it does if each has a mark in it.
sed 's/ | 1)/ \/* @@begin(r) @@end(r) *\/&/' pins.h > marked.h
sed 's/pins\.h/marked.h/' table.md > marked.md
"$PROGRAM" marked.md . | cmp - values.md

# Each of 30,000 cases is in an #ifdef of its own, so the code below them is under them all.
awk 'BEGIN {
  print "switch (error) {"
  for (e = 0; e < 30000; e++) printf "#ifdef E%d\ncase E%d: count++;\n#endif\n", e, e
  print "report(); // @@begin(r) @@end(r)\n}"
}' > errors.c
echo '@@excerpt(errors.c, r)' > errors.md

"$PROGRAM" errors.md . --out cases.md
test "$(grep -c ' | ' cases.md)" = 90003
