#!/bin/sh
# Draws large and deeply nested lists. The program fails unless each picture passes its inspection.
set -eu

# Prints a Turk's head, which is a braid of $1 ropes woven $2 times around and joined up.
turks_head() {
  awk -v ropes="$1" -v turns="$2" '
    function strand(column, count) {
      return column "." count % (column == 1 || column == ropes ? turns : 2 * turns)
    }
    BEGIN {
      for (turn = 0; turn < turns; turn++) {
        for (left = 1; left < ropes; left++) {
          a = passed[left]++
          b = passed[left + 1]++
          printf (left % 2 ? "%s* %s %s %s\n" : "%s %s* %s %s\n"),
            strand(left, a), strand(left + 1, b), strand(left + 1, b + 1), strand(left, a + 1)
        }
      }
    }'
}

expect_caption() {
  turks_head "$1" "$2" > list
  "$PROGRAM" list -o out.svg
  grep -qF "$3" out.svg || { echo "$1 ropes, $2 turns: expected '$3'"; exit 1; }
}

expect_caption 11 50 'As given: 500 crossings'
expect_caption 31 3 'As given: 90 crossings'

# One turn makes a spiral, which unwinds from both ends.
expect_caption 21 1 'Step 10: 0 crossings'
