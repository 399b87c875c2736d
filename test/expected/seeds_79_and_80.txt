The Stet and Rust models agreed in every cell, each season for 12 seasons, in 2 weathers (seeds 79 to 80).

Sand on the fields at the end, averaged over 2 weathers, in cubic meters:
Plan          Rank  Brush  Amina's millet  Issa's millet  In all  Kept off  At least  Burials
Great wall       -     44             6.0           10.0    16.0      94.0        81        0
Close hook       -     34             8.0           22.0    30.0      80.0        72        1
Long slant       -     36            14.0           25.5    39.5      70.5        68        1
North wall       -     23            11.0           30.5    41.5      68.5        57        0
Field's edge     -     15            78.0           25.0   103.0       7.0         1        1
No fences               0            77.0           33.0   110.0       0.0         0        0
At least: the least kept off in any weather. Burials: weathers that bury a place or a field.

No plan is recommended, as every one is ruled out.
Ruled out: Great wall needs 44 cells of brush, and there's enough for 15.
Ruled out: Close hook leaves the well buried in 1 of 2 weathers, first with seed 79.
Ruled out: Close hook needs 34 cells of brush, and there's enough for 15.
Ruled out: Long slant leaves the well buried in 1 of 2 weathers, first with seed 79.
Ruled out: Long slant needs 36 cells of brush, and there's enough for 15.
Ruled out: North wall needs 23 cells of brush, and there's enough for 15.
Ruled out: Field's edge leaves the school buried in 1 of 2 weathers, first with seed 80.

All of the sand, added up over 2 weathers, in cubic meters:
Plan          At first  Blown in  Blown out  At the end
Great wall        2384      4446       1743        5087
Close hook        2384      4446       1844        4986
Long slant        2384      4446       1822        5008
North wall        2384      4446       1876        4954
Field's edge      2384      4446       1916        4914
No fences         2384      4446       1973        4857
