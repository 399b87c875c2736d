# The site and the check that test/largest.sh and slow/most_weathers.sh share. Both read this file.

# Prints a site with this terrain, for this many seasons, and with any more places.
site() {
  cat <<END
{"columns": 256, "rows": 256, "terrain": $1, "seed": 18446744073709551615, "seasons": $2,
 "brush": 511, "fields": [{"name": "Millet", "from": [60, 150], "to": [120, 200]}],
 "places": [${3:-}{"name": "Well", "from": [0, 255]}],
 "plans": [{"name": "Slant", "fences": [{"from": [0, 0], "to": [255, 255]}]}]}
END
}

# Prints a site with one season of this many weathers.
site_with_weathers() {
  site '{"invented": 1}' 1 | sed "s/\"seasons\"/\"weathers\": $1, &/"
}

# Runs site.json, and leaves the report in the file out. Both models have to agree, and the sand has
# to add up for the plan and for no fences. There are four maps, or as many as given.
check() {
  "$PROGRAM" site.json maps.html > out
  tail -n 2 out | awk '$(NF-3) + $(NF-2) - $(NF-1) == $NF { good++ } END { exit good != 2 }'
  test "$(grep -c '<figure>' maps.html)" = "${1:-4}"
}
