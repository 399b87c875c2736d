# Notes

## Open questions
None.

## Rules that must always hold
1. Sand never appears or vanishes, apart from what's counted crossing the edge of the map.
2. The two models agree in every cell after every season of every weather. If they don't, I get no
   ranking, and I'm shown the first season and place where they parted.
3. I'm never told to build a plan that buries a well or another marked place, that buries
   another field after any season, in any of the weathers, or that puts a fence on a marked place.
4. The recommended plan keeps the most sand off the fields, on average over the weathers, of those
   that are safe and that we have the brush for.
5. A wind that makes no sense never moves any sand in the new model.
6. The same site file always gives the same answer, and every plan faces the same weathers and luck.
7. A run never changes a file unless I gave its name for the maps, and that name ends in .html or
   .htm. If the name is a link, nothing is written through it, however late it appeared.
8. Each weather gives exactly the sand that its seed gives alone.
9. The brush that I'm told to fetch is exactly what the plan lacks, and never more than
   `extra_brush`.
10. Giving `extra_brush` changes nothing in the report or the page but the "Fetch" line.
11. Every number in a table is shown under its own heading.

## Other rules
- A plan's score is all of the sand lying on the fields after the last season, including any that
  was there at first. It's the exact average over the weathers, and not the rounded one in the table.
- A tie goes to the plan that needs less brush, and then to the one that's first in the file.
- A plan that's ruled out is still run, drawn and listed, after the others and with no rank.
- A plan's reasons come in this order: buried places, buried fields, places with a fence on them,
  brush. Within a kind they keep the file's order.
- A plan that does no better than no fences, on average, isn't recommended.
- The "Fetch" line comes just after the line about the recommendation. Of the safe plans that lack
  from 1 to `extra_brush` cells, it names the one with the best score, and ties go as above. There's
  no line unless that plan beats the recommended one, or no fences if none is recommended.
- A marked place counts as buried if it was after any storm, even if the wind later uncovered it.
- No plan is recommended while a marked place is buried under it, even if it's buried with no fences
  too. The report says when that's so.
- Every field is protected, by its average and not cell by cell. A plan buries a field if, after any
  season, it holds 5 cm or more above what it holds with no fences after that same season of that
  same weather.
- A buried field gets one line, for the greatest excess. A tie goes to the earlier weather, and then
  to the earlier season.
- A slanting fence is a staircase of cells that share sides, and each takes one unit of brush. Fences
  of one plan that cross share their cell. A fence may stand on a field, or beside a marked place.
- A plan with a fence on any cell of a marked place is ruled out, with one line for each such place.
- In both models, a fence sinks with the sand at its foot, and rises again with it as far as where it
  was built. It's buried once its cell holds six slabs more than at first.
- Sand doesn't slump over the edge of the map.
- Different counts of sand crossing the edge are a mismatch too, even if the heights agree.
- If several cells differ in the first bad season, the one shown is the first row by row from the
  north-west, in the first run that differs. The weathers are run in order, and in each, no fences is
  run first, then the plans in file order. Impossible wind stops the run at its turn in that order.
- A run that gives no ranking prints no report, and leaves any older maps file as it was.
- The maps go in the folder that their name leads to when the run ends, by any links on the way. A
  folder that's there but can't be written to is only found out then.
- On every map, it's clear which outline has which name. No name is cut off or written over another,
  and no number hides an outline or a fence.
- A site needs a field and a plan. A name in the JSON that the format doesn't have is an error.
- No plan can be called "No fences".

## Other rules, for two or more weathers
- A message about a mismatch or impossible wind gives that weather's seed.
- A buried place gets one line, with how many weathers bury it and the first one's seed. It also says
  in how many of those it's buried with no fences, unless that's none.
- A buried field's line says how many weathers bury it, and gives the worst one's seed.
- Each average is rounded by itself to one decimal, with halves away from zero, and is never -0.0.
- The "Fetch" line rounds the difference of the exact averages in the same way, even to 0.0, and ends
  with ", on average."
- "Burials" counts a weather once, however much it buries. No fences has a count too.
- The table of all the sand has sums over the weathers, so each row still adds up.
- Every After map is of the first weather. Each plan has a third map, of the end of its worst
  weather, even if that's the first. No fences has none.
- A plan's worst weather is the first that buries a place or a field. If none does, it's the one in
  which the plan kept off least, and the earlier on a tie.
- A map of a weather has its seed in the caption, and marks what's buried in that weather alone. The
  Before map is the same in every weather, so it has no seed.
