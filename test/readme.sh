#!/bin/sh
# Runs the commands in README.md's samples with the built program, $PROGRAM. Each has to print just
# what's shown below it.
set -eu

project=$(dirname "$0")/..
cp -R "$project/examples" .

# A sample is an indented block that begins with a command. It may have blank lines inside it.
awk '
  /^    \$ / { is_sample = 1; blanks = "" }
  /^[^ ]/ { is_sample = 0 }
  /^$/ { blanks = blanks "\n"; next }
  is_sample { print blanks substr($0, 5); blanks = "" }
' "$project/README.md" > shown
grep -q '^\$ tmp/main ' shown

# An impossible drawing exits with 1.
sed -n 's/^\$ //p' shown | while read -r command; do
  echo "\$ $command"
  sh -c "$(echo "$command" | sed 's|^tmp/main|"$PROGRAM"|')" 2>&1 || [ $? = 1 ]
done > printed

diff shown printed
