#!/bin/sh
# An answer that's kept holds memory in proportion to its plays and twins.
set -e

stet build tests/answer_memory.stet -o tmp/answer_memory
mirror=$(tmp/answer_memory mirror)
renamed=$(tmp/answer_memory renamed)
echo "$mirror bytes with only the mirror, and $renamed with 120 orders of unused kinds"
[ "$renamed" -le $((2 * mirror)) ]
