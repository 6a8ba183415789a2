#!/bin/sh
# Tests the output and exit codes of the built program, $PROGRAM. It runs in an empty folder.
set -eu

# Runs a command, saves what it prints in the files out and err, and checks its exit code.
expect_exit() {
  expected_code=$1
  shift
  code=0
  "$@" > out 2> err || code=$?
  if [ "$code" != "$expected_code" ]; then
    echo "$*: expected exit code $expected_code, but got $code: $(cat err)"
    exit 1
  fi
}

expect_text() {
  grep -qF -- "$2" "$1" || { echo "expected '$2' in $1, but got: $(cat "$1")"; exit 1; }
}

mkdir code
printf 'int a;\nint b; // @@begin(b) @@end(b)\n' > code/a.c
echo '@@excerpt(a.c, b)' > lab.md
expect_exit 0 "$PROGRAM" lab.md code
expect_text out '2 | int b;'

# A link can't lead a handout out of the sources folder.
echo 'int key;' > secret.c
ln -s ../secret.c code/link.c
echo '@@excerpt(link.c)' > link.md
expect_exit 1 "$PROGRAM" link.md code
expect_text err "link.md:1: can't read link.c"
test ! -s out

expect_exit 2 "$PROGRAM" --starter link.c code
test ! -s out

expect_exit 2 "$PROGRAM" missing.md code
expect_text err 'no such file or folder'

expect_exit 0 "$PROGRAM" lab.md code --out filled.md
expect_exit 0 "$PROGRAM" lab.md code --out filled.md --check
expect_exit 3 "$PROGRAM" lab.md code --out no-folder/filled.md

# An input isn't overwritten under another name.
ln -s lab.md alias.md
expect_exit 2 "$PROGRAM" lab.md code --out alias.md
expect_text lab.md '@@excerpt'
ln -s code/a.c alias.c
expect_exit 2 "$PROGRAM" --starter a.c code --out alias.c
expect_text code/a.c '@@begin'
