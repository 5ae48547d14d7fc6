#!/bin/sh
# Times counting in made-up games whose transforms tie, with and without AVX-512.
set -e

for flags in "" --no-avx512; do
  stet build tests/tie_costs.stet $flags -o tmp/tie_costs
  tmp/tie_costs
done
