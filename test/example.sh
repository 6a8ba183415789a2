#!/bin/sh
# The filled handout in example/ has to be what the program makes today.
set -eu
example=$(dirname "$0")/../example
"$PROGRAM" "$example/lab2.md" "$example/code" --out "$example/lab2.filled.md" --check
