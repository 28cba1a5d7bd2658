#!/bin/sh
# A race that forgets regularly has to stay below 20 MB through ten million turns.
set -e
stet build tests/long_run.stet -o tmp/long-run
tmp/long-run
