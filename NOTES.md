# Notes

## Open questions
- **What if a marked place is buried with no fences too?** The spec only forbids a plan that does
  the burying. Telling that apart from a plan that buries it sooner, or deeper, takes a judgment
  that belongs to the managers, so the safer reading is used: no plan is recommended while a marked
  place is buried under it, whatever the cause. The report says when it's buried with no fences too.
- **Is a neighbor's field "another marked place"?** It's taken to be one. Fields get sand whatever
  is done, so a plan buries a field if it leaves 5 cm more on it, on average, than no fences would.
- **Should a field be judged cell by cell, and all through the run, as a well is?** Only its average
  after the last season counts. So a plan can be recommended that puts a drift of 1 to 2 m on part of
  a large field, or that would be ruled out if the run ended two seasons sooner. A stricter rule would
  rule out more plans, since a fence on or beside a field tends to gather a drift there.
- **Should a plan have to spare the wells under several seeds?** Only the file's seed is run. With
  seeds 0 to 99, the example recommends Close hook or Long slant 44 times, and both bury the well
  under its own seed. Running several would be safer, and would take that many times as long.
- **Should a fence be allowed on a well or a school?** It is, and the plan is only ruled out if the
  sand then buries the place. The alternative is to refuse such a plan.

## Rules that must always hold
1. Sand never appears or vanishes, apart from what's counted crossing the edge of the map.
2. The two models agree in every cell after every season. If they don't, I get no ranking, and I'm
   shown the first season and place where they parted.
3. I'm never told to build a plan that buries a well, another marked place or another field.
4. The recommended plan keeps the most sand off the fields, of those that are safe and that we have
   the brush for.
5. A wind that makes no sense never moves any sand in the new model.
6. The same site file always gives the same answer, and every plan faces the same weather and luck.
7. A run never changes a file unless I gave its name for the maps, and that name ends in .html or
   .htm.

## Other rules
- A plan's score is all of the sand lying on the fields after the last season, including any that
  was there at first.
- A tie goes to the plan that needs less brush, and then to the one that's first in the file.
- A plan that's ruled out is still run, drawn and listed, after the others and with no rank.
- A plan that does no better than no fences isn't recommended.
- A marked place counts as buried if it was after any storm, even if the wind later uncovered it.
- A slanting fence is a staircase of cells that share sides, and each takes one unit of brush. Fences
  of one plan that cross share their cell. A fence may run over a field or a marked place.
- A fence that has sunk rises again with the sand at its foot, as far as where it was built. It's
  buried once its cell holds six slabs more than at first.
- Sand doesn't slump over the edge of the map.
- Different counts of sand crossing the edge are a mismatch too, even if the heights agree.
- If several cells differ in the first bad season, the one shown is the first row by row from the
  north-west, in the first run that differs. No fences is run first, then the plans in file order.
- A run that gives no ranking prints no report, and leaves any older maps file as it was.
- A site needs a field and a plan. A name in the JSON that the format doesn't have is an error.
- Two plans can't have names that differ only in case, extra or unusual spaces, or invisible
  characters, and nor can two of the fields and places. No plan can be called "No fences".
