#!/bin/sh
# An answer that's kept holds memory in proportion to its plays and twins.
set -e

stet build tests/answer_memory.stet -o tmp/answer_memory

# A Move takes about 40 bytes.
for way in lookups entries; do
  bytes=$(tmp/answer_memory $way)
  echo "$way hold $bytes bytes for each play or twin"
  [ "$bytes" -le 100 ]
done

mirror=$(tmp/answer_memory mirror)
renamed=$(tmp/answer_memory renamed)
echo "$mirror bytes with only the mirror, and $renamed with 120 orders of unused kinds"
[ "$renamed" -le $((2 * mirror)) ]
