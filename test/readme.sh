#!/bin/sh
# The site at the top of README.md has to give the report that's shown under it.
set -eu

# Prints the block that's fenced as this language.
block() {
  awk -v opening="\`\`\`$1" '/^```/ { inside = ($0 == opening); next } inside' "$(dirname "$0")/../README.md"
}

block json > site.json
"$PROGRAM" site.json maps.html > out
block text | diff - out
