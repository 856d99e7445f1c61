#!/bin/sh
# Runs the built program for a week of hours, on a library far larger than a small station's.
# Once a day, two confirmations race and one is killed. The deck's file then makes up for it.
set -eu

rotation() { "$PROGRAM" station "$@"; }

rotation init 2> /dev/null
rotation add hits $(seq -f 'hit-%g' 20)
rotation add gold $(seq -f 'gold-%g' 10000)
clock='hits gold gold hits gold gold hits gold gold hits gold gold hits gold gold'

: > deck
for hour in $(seq 168); do
  # The last three songs of each hour never air.
  rotation schedule $clock > playlist
  head -n 12 playlist > aired
  cat aired >> deck
  if [ $((hour % 24)) = 0 ]; then
    # Only one hit and one gold song are confirmed here, so their order doesn't matter.
    "$PROGRAM" station confirm $(sed -n 1p aired) > /dev/null &
    killed=$!
    "$PROGRAM" station confirm $(sed -n 2p aired) > /dev/null &
    survivor=$!
    sleep "0.00$((hour / 24))"
    kill -9 "$killed" 2> /dev/null || true
    wait "$killed" 2> /dev/null || true
    wait "$survivor"
  fi
  rotation replay deck > /dev/null
done

# No song was passed over: each category aired in its own order, round and round.
grep -o 'gold-.*' deck > got
seq -f 'gold-%g' 1344 | diff - got
grep -o 'hit-.*' deck > got
seq 0 671 | awk '{ print "hit-" $1 % 20 + 1 }' | diff - got

rotation end-hour
rotation show gold | awk 'NR > 1 { print $2 }' > got
{ seq -f 'gold-%g' 1345 10000; seq -f 'gold-%g' 1344; } | diff - got
test "$(rotation replay deck)" = '0 confirmed, 2016 already confirmed, 0 refused'
