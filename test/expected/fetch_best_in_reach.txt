The Stet and Rust models agreed in every cell, each season for 4 seasons.

Sand on the fields at the end, in cubic meters:
Plan          Rank  Brush  Amina's millet  Issa's millet  In all  Kept off
Short wall       1      7              25             74      99        53
Longest wall     -     12              19             64      83        69
Long wall        -     10              18             71      89        63
Middle wall      -      9              20             72      92        60
No fences               0              74             78     152         0

Recommended: Short wall.
Fetch 3 more cells of brush and build Long wall, to keep 10 m³ more off the fields than Short wall.
Ruled out: Longest wall needs 12 cells of brush, and there's enough for 7.
Ruled out: Long wall needs 10 cells of brush, and there's enough for 7.
Ruled out: Middle wall needs 9 cells of brush, and there's enough for 7.
Warning: only one weather was tried, and another may bury a place or a field. Before you build, set "weathers" to 20 or more.

All of the sand, in cubic meters:
Plan          At first  Blown in  Blown out  At the end
Short wall         224       303        117         410
Longest wall       224       303        115         412
Long wall          224       303        118         409
Middle wall        224       303        121         406
No fences          224       303        112         415
