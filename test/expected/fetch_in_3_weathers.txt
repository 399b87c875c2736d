The Stet and Rust models agreed in every cell, each season for 4 seasons, in 3 weathers (seeds 28 to 30).

Sand on the fields at the end, averaged over 3 weathers, in cubic meters:
Plan          Rank  Brush  Amina's millet  Issa's millet  In all  Kept off  At least  Burials
Middle wall      1      9            19.7           80.0    99.7      55.3        50        0
Longest wall     -     12            18.3           68.0    86.3      68.7        64        0
No fences               0            68.0           87.0   155.0       0.0         0        2
At least: the least kept off in any weather. Burials: weathers that bury a place or a field.

Recommended: Middle wall.
Fetch 3 more cells of brush and build Longest wall, to keep 13.3 m³ more off the fields than Middle wall, on average.
Ruled out: Longest wall needs 12 cells of brush, and there's enough for 9.

All of the sand, added up over 3 weathers, in cubic meters:
Plan          At first  Blown in  Blown out  At the end
Middle wall        672       893        334        1231
Longest wall       672       893        326        1239
No fences          672       893        327        1238
