#!/bin/sh
# Plays each night in test/nights/, and compares what's printed, byte for byte.
#
# A night's first line is its command. Each line that begins with ">" is typed, and stands under the
# prompt that reads it, or at the end if dawn comes first. The other lines are what's printed.
# A typed line may have printf's escapes: \r, \0033 for Escape, and \c to end with no newline.
set -e

for night in "$(dirname "$0")"/nights/*.txt; do
  options=$(sed -n '1s/^\$ barn //p' "$night")
  sed -n 's/^> \{0,1\}//p' "$night" | while IFS= read -r line; do printf '%b\n' "$line"; done > typed
  "$PROGRAM" $options < typed > played
  sed '1d; /^>/d' "$night" | diff -u - played || { echo "$night differs" >&2; exit 1; }
done
