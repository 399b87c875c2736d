#!/bin/sh
# Runs 100 weathers of the largest grid through the built program, $PROGRAM. It can take over a
# minute, so the gate leaves it out.
set -eu

folder=$(mktemp -d)
trap 'rm -r "$folder"' EXIT

cat > "$folder/site.json" <<END
{"columns": 256, "rows": 256, "terrain": {"invented": 1}, "seed": 18446744073709551615,
 "weathers": 100, "seasons": 1, "brush": 511,
 "fields": [{"name": "Millet", "from": [60, 150], "to": [120, 200]}],
 "places": [{"name": "Well", "from": [0, 255]}],
 "plans": [{"name": "Slant", "fences": [{"from": [0, 0], "to": [255, 255]}]}]}
END

# Both models have to agree, and the sand has to add up for the plan and for no fences.
"$PROGRAM" "$folder/site.json" "$folder/maps.html" > "$folder/out"
grep -qF 'in 100 weathers (seeds 18446744073709551615 to 98)' "$folder/out"
tail -n 2 "$folder/out" | awk '$(NF-3) + $(NF-2) - $(NF-1) == $NF { good++ } END { exit good != 2 }'
test "$(grep -c '<figure>' "$folder/maps.html")" = 5
