# Notes

## Open questions
- **What if a marked place is buried with no fences too?** The spec only forbids a plan that does
  the burying. Telling that apart from a plan that buries it sooner, or deeper, takes a judgment
  that belongs to the managers, so the safer reading is used: no plan is recommended while a marked
  place is buried under it, whatever the cause. The report says when it's buried with no fences too.
- **Is a neighbor's field "another marked place"?** It's taken to be one. Fields get sand whatever
  is done, so a plan buries a field if it leaves 5 cm more on it, on average, than no fences would.

## Rules that must always hold
1. Sand never appears or vanishes, apart from what's counted crossing the edge of the map.
2. The two models agree in every cell after every season. If they don't, I get no ranking, and I'm
   shown the first season and place where they parted.
3. I'm never told to build a plan that buries a well, another marked place or another field.
4. The recommended plan keeps the most sand off the fields, of those that are safe and that we have
   the brush for.
5. A wind that makes no sense never moves any sand in the new model.
6. The same site file always gives the same answer, and every plan faces the same weather and luck.
