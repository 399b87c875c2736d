The Stet and Rust models agreed in every cell, each season for 4 seasons.

Sand on the fields at the end, in cubic meters:
Plan         Rank  Brush  Amina's millet  Issa's millet  In all  Kept off
Short wall      1      7              25             74      99        53
Musa's wall     -     12              19             64      83        69
Hawa's wall     -     12              19             64      83        69
Wide wall       -     14              19             64      83        69
No fences              0              74             78     152         0

Recommended: Short wall.
Fetch 5 more cells of brush and build Musa's wall, to keep 16 m³ more off the fields than Short wall.
Ruled out: Musa's wall needs 12 cells of brush, and there's enough for 7.
Ruled out: Hawa's wall needs 12 cells of brush, and there's enough for 7.
Ruled out: Wide wall needs 14 cells of brush, and there's enough for 7.
Warning: only one weather was tried, and another may bury a place or a field. Before you build, set "weathers" to 20 or more.

All of the sand, in cubic meters:
Plan         At first  Blown in  Blown out  At the end
Short wall        224       303        117         410
Musa's wall       224       303        115         412
Hawa's wall       224       303        115         412
Wide wall         224       303        113         414
No fences         224       303        112         415
