#!/bin/sh
# Runs the built program at each of its limits. That takes a few minutes and about 7 GB, so run it
# by hand: PROGRAM=tmp/main slow/limits.sh
set -eu

# Checks that $1 servers, with $2 players, $3 ranges and any further options, all get an answer that
# covers everyone.
check_run() {
  report=$("$PROGRAM" --servers "$1" --players "$(echo "$2" | tr -d ,)" --ranges "$3" ${4-})
  echo "$report" | grep -x "Answer from servers 0-$(($1 - 1))"
  echo "$report" | grep "Covers servers 0-$(($1 - 1)): $2 players"
}

# The same with $4 leaders, who must all be on the board.
check_board() {
  check_run "$1" "$2" "$3" "--leaders $4 --board $4"
  [ "$(echo "$report" | grep -c '^ *[0-9]')" = "$4" ]
}

# Checks that with those four sizes, the only survivor gets every other server back from backup.
check_restore() {
  report=$("$PROGRAM" --servers "$1" --players "$(echo "$2" | tr -d ,)" --ranges "$3" \
    --leaders "$4" --crash "1-$(($1 - 1))" --restore)
  echo "$report" | grep "Covers servers 0-$(($1 - 1)): $2 players"
  echo "$report" | grep -x "  From backup: servers 1-$(($1 - 1))"
}

check_run 64 200,000,000 64000
check_run 2048 2,000,000 2000
check_run 4096 1,000 9223372036854775807
check_run 4096 200,000,000 1000
check_board 2 200,000,000 1 2047999
check_board 64 200,000,000 2000 62000
check_board 4096 2,000,000 1 999
check_restore 4096 200,000,000 500 500
