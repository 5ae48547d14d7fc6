#!/bin/sh
# Merges five million positions from a book with 384 transforms that mine lacks, in under 2.5 GB.
# Run this from the project's top.
set -e

stet build tests/merge_memory.stet -o tmp/merge_memory
tmp/merge_memory accepted 5000000
