#!/bin/sh
# The demo has to play the game that it played before it remembered positions, when it tried
# 2,464,353 moves, and to try fewer.
set -e
stet build demo/main.stet -o tmp/demo
tmp/demo > tmp/demo-printed
sed '$d' tmp/demo-printed | diff test/demo-game.txt -
tried=$(sed -n '$s/^B wins, after a search of \(.*\) moves\.$/\1/p' tmp/demo-printed | tr -d ,)
test "$tried" -lt 2464353
