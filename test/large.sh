#!/bin/sh
# Draws large and deeply nested lists. The program fails unless each picture passes its inspection.
set -eu
. "$(dirname "$0")/helpers.sh"

# Prints a Turk's head, which is a braid of $1 ropes woven $2 times around and joined up.
turks_head() {
  awk -v ropes="$1" -v turns="$2" '
    function strand(column, count) {
      return column "." count % (column == 1 || column == ropes ? turns : 2 * turns)
    }
    BEGIN {
      for (turn = 0; turn < turns; turn++) {
        for (left = 1; left < ropes; left++) {
          a = passed[left]++
          b = passed[left + 1]++
          printf (left % 2 ? "%s* %s %s %s\n" : "%s %s* %s %s\n"),
            strand(left, a), strand(left + 1, b), strand(left + 1, b + 1), strand(left, a + 1)
        }
      }
    }'
}

expect_caption() {
  turks_head "$1" "$2" > list
  "$PROGRAM" list -o out.svg
  grep -qF "$3" out.svg || { echo "$1 ropes, $2 turns: expected '$3'"; exit 1; }
}

expect_caption 11 50 'As given: 500 crossings'
expect_caption 31 3 'As given: 90 crossings'

# One turn makes a spiral, which unwinds from both ends.
expect_caption 21 1 'Step 10: 0 crossings'

# Prints a braid of $1 copies of the word $2, and then $3 copies of the word $4.
braid() {
  awk -v n="$1" -v a="$2" -v m="${3-0}" -v b="${4-}" '
    BEGIN { printf "braid:"; for (i = 0; i < n + m; i++) printf " %s", (i < n ? a : b); print "" }'
}

# The largest code has 999,999 numbers, and reads back. One more ring is refused.
{ braid 499999 1; echo 'ring: y'; } > list
"$PROGRAM" list --pd -o code
grep -qF 'Loop[999999]]' code
"$PROGRAM" code --pd --show given | cmp - code
{ cat list; echo 'ring: z'; } | expect_exit 1 "$PROGRAM" --pd
cmp /dev/null out
mv err pd_err

# --bare refuses that list in the same way, and prints the largest code that has no loop.
{ cat list; echo 'ring: z'; } | expect_exit 1 "$PROGRAM" --bare
cmp /dev/null out
cmp pd_err err
braid 499999 1 | "$PROGRAM" --bare -o bare
sed 's/^pd: PD//; s/, Loop\[999999\]//' code | tr -d 'X ' | cmp - bare

# This takes 2,500 steps to undo.
[ "$(braid 5000 1 5000 -1 | "$PROGRAM" --pd)" = 'pd: PD[Loop[1], Loop[2]]' ]

# A nest that's too deep to draw can still be printed.
awk 'BEGIN { printf "braid:"; for (i = 1; i <= 99; i++) printf " %d %d", i, i; print "" }' > list
"$PROGRAM" list --pd | grep -qF ',396,'
