The Stet and Rust models agreed in every cell, each season for 12 seasons.

Sand on the fields at the end, in cubic meters:
Plan          Rank  Brush  Amina's millet  Issa's millet  In all  Kept off
Field's edge     1     15              91             30     121         1
Great wall       -     44               6              9      15       107
Close hook       -     34               9             25      34        88
North wall       -     23               8             34      42        80
Long slant       -     36              22             27      49        73
No fences               0              87             35     122         0

Recommended: Field's edge.
Ruled out: Great wall needs 44 cells of brush, and there's enough for 15.
Ruled out: Close hook buries the well.
Ruled out: Close hook needs 34 cells of brush, and there's enough for 15.
Ruled out: North wall needs 23 cells of brush, and there's enough for 15.
Ruled out: Long slant buries the well.
Ruled out: Long slant needs 36 cells of brush, and there's enough for 15.
Warning: only one weather was tried, and another may bury a place or a field. Before you build, set "weathers" to 20 or more.

All of the sand, in cubic meters:
Plan          At first  Blown in  Blown out  At the end
Field's edge      1192      2378        998        2572
Great wall        1192      2378        914        2656
Close hook        1192      2378        972        2598
North wall        1192      2378        991        2579
Long slant        1192      2378        963        2607
No fences         1192      2378       1027        2543
