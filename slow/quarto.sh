#!/bin/sh
# Five million Quarto positions are added, loaded and carried over in ten seconds each, with and
# without AVX-512. Run this from the project's top, on a quiet machine.
set -e

for flags in "" --no-avx512; do
  stet build bench/quarto.stet $flags -o tmp/quarto
  tmp/quarto > tmp/quarto.txt
  cat tmp/quarto.txt
  awk '$(NF - 1) > 10 { exit 1 }' tmp/quarto.txt
done
