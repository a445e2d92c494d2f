#!/bin/sh
# Plays the built program: whole nights, the longest night, and one with its real pauses.
set -e

echoes() { sed -n 's/^ *\(\. *\)\{1,\}  \([A-Z].*\)$/\2/p' "$1"; }
check() { "$@" || { echo "seed $seed: failed: $*" >&2; exit 1; }; }

for seed in $(seq 1 40); do
  yes '' | "$PROGRAM" --quick --seed "$seed" > night
  # Two echoes at dusk, two from each of seven things, and one at dawn. Three things leave two blanks.
  check test "$(echoes night | wc -l)" -eq 17
  check test "$(grep -c '  __*\.$' night)" -eq 6

  # Going round and round uses up the night's hours.
  yes 'n ne e se s sw w nw up down' | tr ' ' '\n' | "$PROGRAM" --quick --seed "$seed" > long
  check test "$(grep -c ' off$' long)" -eq 40
  check test -z "$(echoes long | sort | uniq -d)"
  check test -z "$(awk 'length > 79 || /[{}]/' long)"

  # The same things are in the same places, at the same distances, however she goes round.
  check test "$(grep ' off$' night | sort -u)" = "$(grep ' off$' long | sort -u)"
done

# Every word is tried after each round of the barn, and then she's told all that she can be.
words=$(sed -n 's/^missing *//p' "$(dirname "$0")"/../verse/things/*.txt)
for seed in $(seq 1 40); do
  for round in 1 2 3 4; do
    printf '%s\n' n ne e se s sw w nw up down hint "$words" tell tell tell map
  done | "$PROGRAM" --quick --seed "$seed" > told
  check test "$(grep -c '^You tell her about' told)" -eq 3
  check test "$(grep -c ' off$' told)" -eq 37
  check test "$(echoes told | tail -1)" = You.
  check test -z "$(echoes told | sort | uniq -d)"
done

seed=1
head -c 20000000 /dev/zero | tr '\0' x | "$PROGRAM" --quick --seed 1 > babble
check grep -q 'She begs your pardon' babble

# The pauses take real time, and change nothing that's printed.
start=$(date +%s)
echo down | "$PROGRAM" --seed 1 > slow
check test $(($(date +%s) - start)) -ge 5
echo down | "$PROGRAM" --seed 1 --quick | cmp - slow
