#!/bin/sh
# Runs the optimized package against the plain version, with and without AVX-512.
set -e
for flag in "" --no-avx512; do
  stet build tests/soak.stet $flag -o tmp/soak
  tmp/soak
done
