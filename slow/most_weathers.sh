#!/bin/sh
# Runs 100 weathers of the largest grid through the built program, $PROGRAM. It can take over a
# minute, so the gate leaves it out.
set -eu
. "$(dirname "$0")/../test/largest_grid.sh"

PROGRAM=$(realpath "$(command -v "$PROGRAM")")
folder=$(mktemp -d)
trap 'rm -r "$folder"' EXIT
cd "$folder"

site_with_weathers 100 > site.json
check 5
grep -qF 'in 100 weathers (seeds 18446744073709551615 to 98)' out
