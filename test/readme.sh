#!/bin/sh
# Runs README.md's example, and checks that each command prints just what's shown.
set -eu

project=$(dirname "$0")/..
cp "$project"/example/*.csv .
topup() { "$PROGRAM" "$@"; }

# The example is all the indented lines from a command to the next line of prose.
awk '/^    \$ / { in_example = 1 }
  /^[^ ]/ { in_example = 0; gap = "" }
  in_example && $0 == "" { gap = gap "\n" }
  in_example && $0 != "" { print gap substr($0, 5); gap = "" }' "$project/README.md" > shown

grep '^\$ ' shown > commands
while read -r prompt command; do
  echo "$prompt $command"
  eval "$command"
done < commands > printed

diff shown printed
