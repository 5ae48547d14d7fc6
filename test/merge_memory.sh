#!/bin/sh
# A merge's memory is in proportion to the two books and their boards.
set -e

stet build tests/merge_memory.stet -o tmp/merge_memory
tmp/merge_memory accepted 50000
tmp/merge_memory refused 50000
tmp/merge_memory drawn 3000
