#!/bin/sh
# Runs the optimized package against the plain version, with AVX-512 if the processor has it.
set -e
stet build tests/soak.stet -o tmp/soak
tmp/soak
