#!/bin/sh
# Runs the built program, $PROGRAM, with long tables of scores and prizes.
set -eu

percents() { seq -f '--prize %g%%' "$@"; }
scores() { seq -f '--score %.0f' "$@"; }

# Prints how many seconds a run takes. It's CPU time, since other scripts share the machine.
seconds() {
  ("$PROGRAM" "$@" > report && times > used) || return
  awk -F '[ms ]+' 'NR == 2 { print 60 * ($1 + $3) + $2 + $4 }' used
}

# Checks that a run with the options $1 takes at most about twice as long with the questions $2 as
# it does with one score.
check_time() {
  one=$(seconds $1 --score 5)
  all=$(seconds $1 $2)
  echo "$1: $one s with one question, and $all s with the table"
  awk -v one="$one" -v all="$all" 'BEGIN { exit all > 2 * one + 0.5 }'
}

# Checks that the report for the other arguments has the checksum and size $1.
check_report() {
  expected=$1
  shift
  "$PROGRAM" "$@" > report
  [ "$(cksum < report)" = "$expected" ] || { cat report; exit 1; }
}

check_time "--servers 4 --ranges 1000000" "$(percents 100)"
check_time "--servers 4 --ranges 1000000" "$(scores 1000 1000 999000)"
check_time "--servers 512 --delay 2s" "$(percents 100)"
check_time "--servers 1024 --loss 100 --tries 1" ""

# No part of a row may be slow, whether there's one large answer, many that each cover many servers,
# or many that each cover a few.
for fleet in "--servers 4 --players 400000 --ranges 400000" "--servers 256 --delay 2s" \
  "--servers 128 --loss 100 --tries 1"; do
  for extra in "--leaders 1000" "--crashes 2 --restore"; do
    check_time "$fleet $extra" "$(percents 0.25 0.25 100) $(scores 0 2500 999999)"
  done
done

check_report "1922093702 4920" --servers 2 --players 400000 --ranges 400000 $(percents 100)
check_report "3421379427 37867" --servers 2 --players 400000 --ranges 400000 \
  $(scores 0 1250 998750) --score 999999
check_report "3323302278 4535" --servers 3 --players 600000 --ranges 100000 --crash 1 --restore \
  --leaders 100 --board 3 --prize 100 --prize 101 --prize 600001 $(percents 60) \
  $(scores 0 100000 900000) --score 999999
check_report "3193406179 5928" --servers 3 --players 300000 --ranges 100000 --loss 100 --tries 1 \
  $(percents 40)
