The Stet and Rust models agreed in every cell, each season for 4 seasons.

Sand on the fields at the end, in cubic meters:
Plan        Rank  Brush  Amina's millet  Issa's millet  In all  Kept off
Back fence     1      4              76             78     154        -2
Short wall     -      7              25             74      99        53
No fences             0              74             78     152         0

No plan is recommended, as none that's allowed does better than no fences.
Fetch 1 more cell of brush and build Short wall, to keep 53 m³ more off the fields than no fences.
Ruled out: Short wall needs 7 cells of brush, and there's enough for 6.
Warning: only one weather was tried, and another may bury a place or a field. Before you build, set "weathers" to 20 or more.

All of the sand, in cubic meters:
Plan        At first  Blown in  Blown out  At the end
Back fence       224       303        110         417
Short wall       224       303        117         410
No fences        224       303        112         415
