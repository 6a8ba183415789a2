#!/bin/sh
# The filled handout in example/, and the examples in README.md, have to be what the program makes
# today.
set -eu
top=$(dirname "$0")/..
example=$top/example
"$PROGRAM" "$example/lab2.md" "$example/code" --out "$example/lab2.filled.md" --check

# Runs a command, and looks for all that it prints in README.md, just above the end of a fence.
expect_shown() {
  printed=$("$@")
  case $(cat "$top/README.md") in
    *"$printed
\`\`\`"*) test -n "$printed" ;;
    *) echo "README.md doesn't show what this prints: $*"; exit 1 ;;
  esac
}

for file in code/blink.c lab1.md code/adc.c lab3.md; do expect_shown cat "$example/$file"; done
expect_shown "$PROGRAM" "$example/lab1.md" "$example/code"
expect_shown "$PROGRAM" "$example/lab3.md" "$example/code"
expect_shown "$PROGRAM" "$example/lab3.md" "$example/code" --solutions
expect_shown "$PROGRAM" --starter adc.c "$example/code"
