#!/bin/sh
# Runs each command that README.md shows after a "$", and expects just what's shown below it.
set -eu

top=$(dirname "$0")/..
mkdir tmp
ln -s "$PROGRAM" tmp/main
ln -s "$top/examples" examples

# Copies out those indented blocks, with the blank lines that are inside them.
awk '
  /^$/ { blanks = blanks "\n"; next }
  /^    \$ / { in_block = 1; blanks = "" }
  !/^    / { in_block = 0 }
  in_block { print blanks substr($0, 5) }
  { blanks = "" }
' "$top/README.md" > shown
test -s shown

sed -n 's/^\$ //p' shown | while read -r command; do
  echo "\$ $command"
  sh -c "$command" < /dev/null
done > printed

diff shown printed
