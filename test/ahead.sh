#!/bin/sh
# Runs the built program with a week of hours queued, and nearly all of 10,000 songs waiting.
set -eu

# Each command takes a tenth of a second at most, so this leaves room for a slow machine.
rotation() { timeout 5 "$PROGRAM" station "$@"; }

rotation init 2> /dev/null
rotation add gold $(seq -f 'gold-%g' 10000)
clock=$(yes gold | head -n 59)

for hour in $(seq 168); do rotation queue $clock; done > playlists
seq 9912 | awk '{ print int(($1 - 1) / 59) + 1, "gold-" $1 }' | diff - playlists
test "$(rotation hour | grep -c '^hour')" = 168
test "$(rotation show | grep -c '(scheduled)')" = 9912
rotation why gold-9911 | grep -q 'picked for slot 58 of hour 168: it was number 9911 in gold'
rotation why gold-60 | grep -q 'already scheduled for hour 2'

# Hour 100 is cancelled, a song is pulled from hour 1, and the deck drops one from hour 2.
rotation add gold new
rotation move new 9913
rotation end-hour 100
rotation retire gold-1
grep -v -e '^100 ' -e ' gold-1$' -e ' gold-60$' playlists > deck
test "$(rotation replay deck)" = '9851 confirmed, 0 already confirmed, 0 refused'

# Those that never aired are first in line, in the order in which they were scheduled.
rotation queue $clock gold gold | awk '{ print $2 }' > got
{ echo gold-60; seq -f 'gold-%g' 5842 5900; echo new; } | diff - got

# As many songs again go in near the front: behind hour 169's, even once it's cancelled.
rotation end-hour 169
rotation add --soon gold $(seq -f 'soon-%g' 10000)
rotation show gold | awk 'NR > 1 { print $2 }' > order
head -n 10062 order > got
{ echo gold-60; seq -f 'gold-%g' 5842 5900; echo new; seq -f 'soon-%g' 10000; echo gold-9913; } |
  diff - got
test "$(wc -l < order)" = 20000

# A move to the front ends the priority of all the returned songs.
rotation move soon-10000 1
rotation add --soon gold first
test "$(rotation show gold | sed -n 2p)" = '  1. first'

# As many songs as that week had are queued and given up, and then all of its plays are reported late.
rotation queue $(yes gold | head -n 9912) > deck
rotation schedule gold > /dev/null
test "$(tail -n +2 deck | rotation replay -)" = '9911 confirmed, 0 already confirmed, 0 refused'
rotation show gold | tail -n 9911 | awk '{ print "170", $2 }' > got
tail -n +2 deck | diff - got
test "$(rotation hour)" = "$(printf 'hour 171\n  1. first (scheduled)')"
