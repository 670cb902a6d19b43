#!/bin/sh
# Runs the built program, $PROGRAM, on millions of scores, and checks what it prints.
set -eu

# Checks that every row's last column, the truth, is within the bounds on that row.
check_bounds() {
  tr -d , < "$1" | awk -F '  +' '
    $2 ~ /^[0-9]+$/ { bounds = $3 }
    $2 ~ /^top / { bounds = $4 }
    $2 ~ /^([0-9]+$|top )/ {
      ends = split(bounds, end, " to ")
      if ($5 + 0 < end[1] + 0 || $5 + 0 > end[ends] + 0) { print "out of bounds:" $0; failed = 1 }
      rows++
    }
    END { exit failed || rows < 7 }'
}

# Checks that each answer fits the limit on ranges, $2, and that each percentile's bounds hold the
# true one and are at most $3 points apart.
check_percentiles() {
  tr -d , < "$1" | awk -F '  +' -v limit="$2" -v widest="$3" '
    $2 ~ /^Covers / {
      split(substr($2, index($2, ":") + 1), word, " ")
      players = word[1]
      if (word[4] > limit + 0) { print "too many ranges:" $0; failed = 1 }
    }
    $2 ~ /^[0-9]+$/ {
      ends = split($4, end, " to ")
      truth = 100 * (players + 1 - $5) / players
      if (truth < end[1] || truth > end[ends]) { print "wrong percentile:" $0; failed = 1 }
      if (end[ends] - end[1] > widest + 0) { print "too wide:" $0; failed = 1 }
      rows++
    }
    END { exit failed || rows < 4 }'
}

"$PROGRAM" > sound
grep -q '^Answer from servers 0-63$' sound
grep -q 'Covers servers 0-63: 2,000,000 players' sound
check_bounds sound
check_percentiles sound 2000 0.75  # README.md promises about half a percent.

"$PROGRAM" --servers 1000 --ranges 100 --crash 0-498 > outage
grep -q '^Answer from servers 499-999$' outage
grep -q 'Covers servers 499-999: 1,002,000 players' outage
check_bounds outage
check_percentiles outage 100 80.02

"$PROGRAM" --servers 100 --crashes 20 --loss 45 --duplicates 20 --delay 150ms --tries 2 > stormy
grep -q 'Leaves out' stormy
check_bounds stormy
check_percentiles stormy 2000 4.02

# A report that couldn't be written isn't a success.
if [ -c /dev/full ]; then
  code=0
  "$PROGRAM" --players 100 > /dev/full 2> complaint || code=$?
  [ "$code" = 3 ]
  grep -q 'output was lost' complaint
fi
