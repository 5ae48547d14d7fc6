#!/bin/sh
# Checks the real vector instructions, with and without AVX-512. The benchmarks are run for their
# checks: bench/main.stet panics unless all eight million of its positions come back, and the
# engine's counts and checksums have to be those that the package's first version gave with a Map.
set -e

expected="1988395 9ae11320f49ab27a
1999558 76d070d649836d9b
1717484 b649d2cd3a4f273e
184125 93d83ed8aaea26be"

for flags in "" --no-avx512; do
  for program in tests/soak.stet bench/main.stet; do
    stet build "$program" $flags -o tmp/optimized
    tmp/optimized
  done

  stet build bench/engine.stet $flags -o tmp/optimized
  tmp/optimized > tmp/engine.txt
  cat tmp/engine.txt
  [ "$(awk 'NR >= 2 && NR <= 5 { print $5, $6 }' tmp/engine.txt)" = "$expected" ]
done
