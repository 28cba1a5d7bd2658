#!/bin/sh
# Runs the optimized package against the plain version, without AVX-512.
set -e
stet build tests/soak.stet --no-avx512 -o tmp/soak-avx2
tmp/soak-avx2
