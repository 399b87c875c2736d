The Stet and Rust models agreed in every cell, each season for 8 seasons.

Sand on the fields at the end, in cubic meters:
Plan        Rank  Brush  Amina's millet  Issa's millet  In all  Kept off
Short wall     1      4             129            121     250         4
Between        -      9              99            126     225        29
No fences             0             133            121     254         0

Recommended: Short wall.
Ruled out: Between buries Issa's millet, with 5 m³ more than no fences after season 7.
Warning: only one weather was tried, and another may bury a place or a field. Before you build, set "weathers" to 20 or more.

All of the sand, in cubic meters:
Plan        At first  Blown in  Blown out  At the end
Short wall       224       651        339         536
Between          224       651        333         542
No fences        224       651        358         517
