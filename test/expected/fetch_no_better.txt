The Stet and Rust models agreed in every cell, each season for 4 seasons.

Sand on the fields at the end, in cubic meters:
Plan        Rank  Brush  Amina's millet  Issa's millet  In all  Kept off
Short wall     1      7              25             74      99        53
Wider wall     -      9              25             74      99        53
No fences             0              74             78     152         0

Recommended: Short wall.
Ruled out: Wider wall needs 9 cells of brush, and there's enough for 7.
Warning: only one weather was tried, and another may bury a place or a field. Before you build, set "weathers" to 20 or more.

All of the sand, in cubic meters:
Plan        At first  Blown in  Blown out  At the end
Short wall       224       303        117         410
Wider wall       224       303        110         417
No fences        224       303        112         415
