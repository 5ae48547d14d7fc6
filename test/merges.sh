#!/bin/sh
# Compares merges between different symmetries with a plain counting book's.
set -e

stet build tests/merge_soak.stet -o tmp/merge_soak
tmp/merge_soak
