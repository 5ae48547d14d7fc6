#!/bin/sh
# Runs README.md's example of carrying a book over, and checks that it prints what its comments say.
set -e

mkdir -p tmp
sed -n '/^## Carrying a book over/,/^```$/p' README.md | sed '1,/^```stet$/d; $d; s|games/||' \
  > tmp/carry_over.stet
printed=$(stet run tmp/carry_over.stet)
echo "$printed"
[ "$printed" = "$(sed -n 's|.*Console.print.*  // ||p' tmp/carry_over.stet)" ]
