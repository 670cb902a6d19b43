#!/bin/sh
# Runs the built program, $PROGRAM, on millions of scores, and checks what it prints.
set -eu

# Checks that every row's last column, the truth, is within the bounds on that row.
check_bounds() {
  tr -d , < "$1" | awk -F '  +' '
    $2 ~ /^[0-9]+$/ { bounds = $3 }
    $2 ~ /^top / { bounds = $4 }
    $2 ~ /^([0-9]+$|top )/ {
      ends = split(bounds, end, " to ")
      if ($5 + 0 < end[1] + 0 || $5 + 0 > end[ends] + 0) { print "out of bounds:" $0; failed = 1 }
      rows++
    }
    END { exit failed || rows < 7 }'
}

"$PROGRAM" > sound
grep -q '^Answer from servers 0-63$' sound
grep -q 'Covers servers 0-63: 2,000,000 players' sound
check_bounds sound

"$PROGRAM" --servers 1000 --ranges 100 --crash 0-498 > outage
grep -q '^Answer from servers 499-999$' outage
grep -q 'Covers servers 499-999: 1,002,000 players' outage
check_bounds outage

"$PROGRAM" --servers 100 --crashes 20 --loss 45 --duplicates 20 --delay 150ms --tries 2 > stormy
grep -q 'Leaves out' stormy
check_bounds stormy
