The Stet and Rust models agreed in every cell, each season for 8 seasons, in 6 weathers (seeds 4 to 9).

Sand on the fields at the end, averaged over 6 weathers, in cubic meters:
Plan       Rank  Brush  Amina's millet  Issa's millet  In all  Kept off  At least  Burials
Between       -      9            96.0          118.0   214.0      43.3        31        3
No fences            0           140.5          116.8   257.3       0.0         0        0
At least: the least kept off in any weather. Burials: weathers that bury a place or a field.

No plan is recommended, as every one is ruled out.
Ruled out: Between leaves the well buried in 2 of 6 weathers, first with seed 4.
Ruled out: Between buries Issa's millet in 3 of 6 weathers, at worst with 7 m³ more than no fences after season 5 with seed 9.
Ruled out: Between runs a fence over the shrine.
Ruled out: Between needs 9 cells of brush, and there's enough for 8.

All of the sand, added up over 6 weathers, in cubic meters:
Plan       At first  Blown in  Blown out  At the end
Between        1344      3822       1933        3233
No fences      1344      3822       2047        3119
