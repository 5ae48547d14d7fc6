#!/bin/sh
# Takes a counting book of five million chess positions through every job. The benchmark panics on
# a wrong answer. Each job takes a few seconds, so half a minute means that one has become slow.
set -e

stet build bench/counting.stet -o tmp/counting
tmp/counting chess > tmp/counting.txt
cat tmp/counting.txt
awk '$NF == "s" && $(NF - 1) > 30 { exit 1 }' tmp/counting.txt
