#!/bin/sh
# Runs each program in README.md, and checks that it prints the block of text that follows it.
set -e

# Prints the inside of a fenced block, given its language and its number among those.
block() {
  awk -v fence="\`\`\`$1" -v wanted="$2" '
    $0 == "```" { inside = 0 }
    inside { print }
    $0 == fence { inside = ++seen == wanted }
  ' README.md
}

mkdir -p tmp
programs=$(grep -c '^```stet$' README.md)
for number in $(seq "$programs"); do
  block stet "$number" | sed 's|games/||' > tmp/readme.stet
  printed=$(stet run tmp/readme.stet)
  echo "$printed"
  [ "$printed" = "$(block text "$number")" ]
done
