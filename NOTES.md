# Notes

## Open questions
None.

## Rules that must always hold
1. Sand never appears or vanishes, apart from what's counted crossing the edge of the map.
2. The two models agree in every cell after every season of every weather. If they don't, I get no
   ranking, and I'm shown the first season and place where they parted.
3. I'm never told to build a plan that buries a well or another marked place, that buries
   another field after any season, in any of the weathers, or that puts a fence on a marked place.
4. The recommended plan keeps the most sand off the fields, on average over the weathers, of those
   that are safe and that we have the brush for.
5. A wind that makes no sense never moves any sand in the new model.
6. The same site file always gives the same answer. Every plan faces the same weathers and luck, and
   each weather gives exactly the sand that its seed gives alone.
7. A run never changes a file unless I gave its name for the maps, and that name ends in .html or
   .htm. If the name is a link, nothing is written through it, however late it appeared.
8. All that `extra_brush` can change in the report or the page is the "Fetch" line. The brush that
   I'm told to fetch is exactly what the plan lacks, and never more than `extra_brush`.
9. Every number in a table is shown under its own heading.

## Other rules
These are the ones that neither SPEC.md nor README.md gives.

**The site and the sand**
- A site needs a field and a plan, and no plan can be called "No fences". A name in the JSON that
  the format doesn't have is an error.
- A slanting fence is a staircase of cells that share sides, and each takes one unit of brush. Fences
  of one plan that cross share their cell. A fence may stand on a field, or beside a marked place.
- A fence that has sunk rises again with the sand at its foot, as far as where it was built.
- Sand doesn't slump over the edge of the map.

**The ranking**
- The sand that a plan is ranked by includes any that was on the fields at first. A tie goes to the
  plan that needs less brush, and then to the one that's first in the file.
- A plan that's ruled out is still run, drawn and listed, after the others.
- A plan's reasons come in this order: buried places, buried fields, places with a fence on any of
  their cells, brush. Within a kind, each place or field gets one line, in the file's order.
- A buried place rules a plan out even if it's buried with no fences too. Its line says when that's
  so, and only then.

**When there's no ranking**
- Within a season and a weather, no fences is run first, and then the plans in the file's order.
  Impossible wind stops the run at its turn, and with several weathers its message gives the seed.
- A run that gives no ranking, for any reason, prints no report and leaves any older maps as they were.

**The tables, for two or more weathers**
- An average has one decimal, with halves away from zero, and is never -0.0.
- "Burials" counts a weather once, however much it buries. No fences has a count too.
- The table of all the sand has sums over the weathers, so each row still adds up.

**The maps**
- They go in the folder that their name leads to when the run ends. A folder that's there but can't
  be written to is only found out then.
- No name is cut off or written over another, and no number hides an outline or a fence.
- With two or more weathers, a map of one has its seed in the caption, and marks what's buried in
  that weather alone. The Before map is the same in every weather, so it has no seed.
