#!/bin/sh
# Runs the largest grid through the built program, with invented dunes and with the tallest cliff.
set -eu
. "$(dirname "$0")/largest_grid.sh"

site '{"invented": 1}' 12 > site.json
check

# Far more places than the map has room to number.
wells=$(awk 'BEGIN {
  for (at = 0; at < 4096; at++)
    printf "{\"name\": \"Well %d\", \"from\": [%d, %d]},\n", at, at % 64 * 4, int(at / 64) * 4
}')
site '{"invented": 1}' 1 "$wells" > site.json
check
test "$(grep -c 'class="mark"' maps.html)" = $((4 * 4098))

# Several weathers give the plan a third map. slow/most_weathers.sh runs 100.
site_with_weathers 3 > site.json
check 5
grep -qF 'in 3 weathers (seeds 18446744073709551615 to 1)' out

# With no brush, and the most that can be fetched, a wall of over a thousand cells is in reach.
cat > site.json <<END
{"columns": 256, "rows": 256, "terrain": {"invented": 1}, "seed": 1, "seasons": 1,
 "brush": 0, "extra_brush": 18446744073709551615, "places": [],
 "fields": [{"name": "Millet", "from": [60, 150], "to": [120, 200]}],
 "plans": [{"name": "Walls", "fences": [
   {"from": [0, 0], "to": [255, 0]}, {"from": [0, 50], "to": [255, 50]},
   {"from": [0, 100], "to": [255, 100]}, {"from": [0, 145], "to": [255, 145]}]}]}
END
check
kept_off=$(awk '$1 == "Walls" { print $NF; exit }' out)
fetch="Fetch 1024 more cells of brush and build Walls, to keep $kept_off m³ more off the fields"
grep -qxF "$fetch than no fences." out
grep -qF "<p>$fetch than no fences.</p>" maps.html

cliff=$(awk 'BEGIN {
  for (x = 0; x < 256; x++) row = row (x ? "," : "") (x < 128 ? 0 : 400)
  for (y = 0; y < 256; y++) printf "%s[%s]", (y ? "," : ""), row
}')
site "{\"surveyed\": [$cliff]}" 1 > site.json
check
