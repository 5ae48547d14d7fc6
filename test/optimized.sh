#!/bin/sh
# Checks the real vector instructions, with and without AVX-512. The benchmark is run for its checks:
# it panics unless all eight million of its positions come back.
set -e

for flags in "" --no-avx512; do
  for program in tests/soak.stet bench/main.stet; do
    stet build "$program" $flags -o tmp/optimized
    tmp/optimized
  done
done
